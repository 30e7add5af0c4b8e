import unicode
import ../rules/names { name_problem }
import ../rules/team { Limit, System, SystemId, unsaved_id }
import ../state/store
import ./form_dialog { FormDialog }
import ./words

// Edits a system, or adds one if `system` is none.
pub view SystemForm(system: System?, on.close) {
  var name: Text = system?.name else ""

  // A field that's tied to a Limit would refuse -1 without giving the range.
  var usual_limit: Int? = system?.usual_limit
  var month_end_limit: Int? = system?.month_end_limit
  var holiday_limit: Int? = system?.holiday_limit
  var problem: Text? = none

  fn save() {
    id = system?.id else SystemId(unsaved_id)
    others = store.current.systems.filter(other => other.id != id)
    @problem = name_problem(@name, others.map(other => other.name))
    if @problem is not none { return }
    limit = @usual_limit else {
      @problem = "Enter the limit for a usual night."
      return
    }

    limits = [limit, @month_end_limit else limit, @holiday_limit else limit]
    if limits.any(minutes => Limit.of(minutes) is none) {
      @problem = "Each limit must be from 0 to 1440 minutes."
      return
    }

    entered = System {
      id,
      name: unicode.trim(@name),
      usual_limit: Limit(limit),
      month_end_limit: @month_end_limit.map(minutes => Limit(minutes)),
      holiday_limit: @holiday_limit.map(minutes => Limit(minutes)),
    }

    seen = copy system
    store.change(roster => roster.save_system(entered, seen)) catch _ {
      @problem = "{words.outdated(seen?.name else entered.name)} Cancel, and edit again."
      return
    }

    on.close()
  }

  <FormDialog
    title={if system is none { "New system" } else { "Edit system" }}
    problem={@problem}
    on.save={save()}
    on.close={on.close()}
  >
    <label>"Name" <input autocomplete="off" value={edit @name}/></label>
    <p class="muted">
      "How many minutes can it wait for an expert? With 0, the first call has to be one."
    </p>
    <div class="fields">
      <label>"Usual night" <input inputmode="numeric" value={edit @usual_limit}/></label>
      <label>
        "Month-end night"
        <input inputmode="numeric" placeholder="As usual" value={edit @month_end_limit}/>
      </label>
      <label>
        "Holiday night"
        <input inputmode="numeric" placeholder="As usual" value={edit @holiday_limit}/>
      </label>
    </div>
  </FormDialog>
}
