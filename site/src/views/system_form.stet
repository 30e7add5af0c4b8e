import unicode
import ../rules/names { name_problem }
import ../rules/team { Limit, System, SystemId, unsaved_id }
import ../state/store
import ./form_dialog { FormDialog }
import ./words

// Edits a system, or adds one if `system` is none.
pub view SystemForm(system: System?, on.close) {
  var name: Text = system?.name else ""
  var usual_limit: Limit? = system?.usual_limit
  var month_end_limit: Limit? = system?.month_end_limit
  var holiday_limit: Limit? = system?.holiday_limit
  var problem: Text? = none

  fn save() {
    id = system?.id else SystemId(unsaved_id)
    others = store.current.systems.filter(other => other.id != id)
    @problem = name_problem(@name, others.map(other => other.name))
    if @problem is not none { return }
    limit = @usual_limit else {
      @problem = "Enter the limit for a usual night."
      return
    }

    entered = System {
      id,
      name: unicode.trim(@name),
      usual_limit: limit,
      month_end_limit: @month_end_limit,
      holiday_limit: @holiday_limit,
    }

    seen = copy system
    store.change(roster => roster.save_system(entered, seen)) catch _ {
      @problem = "{words.outdated(seen?.name else entered.name)} Cancel, and edit again."
      return
    }

    on.close()
  }

  <FormDialog
    title={if system is none { "New system" } else { "Edit system" }}
    problem={@problem}
    on.save={save()}
    on.close={on.close()}
  >
    <label>"Name" <input autocomplete="off" value={edit @name}/></label>
    <p class="muted">
      "How many minutes can it wait for an expert? With 0, the first call has to be one."
    </p>
    <div class="fields">
      <label>"Usual night" <input inputmode="numeric" value={edit @usual_limit}/></label>
      <label>
        "Month-end night"
        <input inputmode="numeric" placeholder="As usual" value={edit @month_end_limit}/>
      </label>
      <label>
        "Holiday night"
        <input inputmode="numeric" placeholder="As usual" value={edit @holiday_limit}/>
      </label>
    </div>
  </FormDialog>
}
