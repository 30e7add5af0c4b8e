import ../rules/team { Limit, System, SystemId, minutes_in_a_day, tightest_limit, unsaved_id }
import ../state/store
import ./form_dialog { FormDialog }
import ./forms { Problem, checked_name, save_edit }

fn checked_limit(minutes: Int) -> Limit {
  Limit.of(minutes) else fail Problem {
    message: "Each limit must be from {tightest_limit} to {minutes_in_a_day} minutes.",
  }
}

fn checked_usual_limit(entry: Int?) -> Limit {
  checked_limit(entry else fail Problem { message: "Enter the limit for a usual night." })
}

// Edits a system, or adds one if `system` is none.
pub view SystemForm(system: System?, on.close) {
  var name: Text = system?.name else ""

  // A field that's tied to a Limit would refuse -1 without giving the range.
  var usual_limit: Int? = system?.usual_limit
  var month_end_limit: Int? = system?.month_end_limit
  var holiday_limit: Int? = system?.holiday_limit
  var problem: Text? = none

  fn check_and_save() {
    seen = copy system
    id = seen?.id else SystemId(unsaved_id)
    others = store.current.systems.filter(other => other.id != id)
    entered = System {
      id,
      name: checked_name(@name, others.map(other => other.name)),
      usual_limit: checked_usual_limit(@usual_limit),
      month_end_limit: @month_end_limit.map(minutes => checked_limit(minutes)),
      holiday_limit: @holiday_limit.map(minutes => checked_limit(minutes)),
    }

    save_edit(seen?.name else entered.name, roster => roster.save_system(entered, seen))
    on.close()
  }

  <FormDialog
    title={if system is none { "New system" } else { "Edit system" }}
    problem={@problem}
    on.save={check_and_save() catch found { @problem = found.message }}
    on.close={on.close()}
  >
    <label>"Name" <input autocomplete="off" value={edit @name}/></label>
    <p class="muted">
      "How many minutes can it wait for an expert? With 0, the first call has to be one."
    </p>
    <div class="fields">
      <label>"Usual night" <input inputmode="numeric" value={edit @usual_limit}/></label>
      <label>
        "Month-end night"
        <input inputmode="numeric" placeholder="As usual" value={edit @month_end_limit}/>
      </label>
      <label>
        "Holiday night"
        <input inputmode="numeric" placeholder="As usual" value={edit @holiday_limit}/>
      </label>
    </div>
  </FormDialog>
}
