import icons { Icon }
import text_search
import time { Date }
import unicode
import widgets/combobox { MultiSelect, Option }
import ../rules/team {
  Leave, Person, PersonId, System, SystemId, Wait, minutes_in_a_day, shortest_wait, unsaved_id,
}
import ../state/store
import ./form_dialog { FormDialog }
import ./forms { Problem, checked_name, save_edit }

// A leave as it's being typed, which may still lack a date.
type LeaveEntry { first: Date? = none, last: Date? = none }

fn checked_leave(entry: LeaveEntry) -> Leave {
  if entry.first is some(first) and entry.last is some(last) and first <= last {
    return Leave { first, last }
  }

  fail Problem { message: "Time away needs a first night, and a last night that isn't before it." }
}

fn checked_wait(entry: Int?) -> Wait {
  minutes = entry else fail Problem { message: "Enter how long to wait for them." }
  Wait.of(minutes) else fail Problem {
    message: "The wait must be from {shortest_wait} to {minutes_in_a_day} minutes.",
  }
}

// Edits a person, or adds one if `person` is none.
pub view PersonForm(person: Person?, on.close) {
  var name: Text = person?.name else ""
  var phone: Text = person?.phone else ""

  // A field that's tied to a Wait would refuse -1 without giving the range.
  var wait: Int? = person?.wait else 10
  var is_shadowing = person?.is_shadowing else false
  var knows: List<SystemId> = person?.knows else []
  var entries = (person?.leaves else []).map(it => LeaveEntry { first: it.first, last: it.last })
  var problem: Text? = none

  fn check_and_save() {
    seen = copy person
    id = seen?.id else PersonId(unsaved_id)
    others = store.current.people.filter(other => other.id != id)
    entered = Person {
      id,
      name: checked_name(@name, others.map(other => other.name)),
      phone: unicode.trim(@phone),
      wait: checked_wait(@wait),
      knows: @knows,
      is_shadowing: @is_shadowing,
      leaves: @entries.map(entry => checked_leave(entry)),
    }

    save_edit(seen?.name else entered.name, roster => roster.save_person(entered, seen))
    on.close()
  }

  <FormDialog
    title={if person is none { "New person" } else { "Edit person" }}
    problem={@problem}
    on.save={check_and_save() catch found { @problem = found.message }}
    on.close={on.close()}
  >
    <div class="fields">
      <label>"Name" <input autocomplete="off" value={edit @name}/></label>
      <label>"Phone" <input type="tel" autocomplete="off" value={edit @phone}/></label>
    </div>
    <label>
      "Minutes to wait before calling the next person"
      <input id="wait" inputmode="numeric" value={edit @wait}/>
    </label>
    <KnownSystems knows={edit @knows}/>
    <label>
      <input type="checkbox" checked={edit @is_shadowing}/>"Is a trainee who's shadowing"
    </label>
    <Leaves entries={edit @entries}/>
  </FormDialog>
}

fn option_for(system: System) -> Option { Option { value: "{Int(system.id)}", label: system.name } }

view KnownSystems(edit knows: List<SystemId>) {
  var search = ""
  live systems = store.current.systems

  <div class="knows">
    <label for="knows">"Knows"</label>
    <MultiSelect
      id="knows"
      on.search={@search = value}
      chosen={@systems.filter(system => @knows.has(system.id)).map(option_for)}
      options={@systems.filter(it => text_search.contains(it.name, @search)).map(option_for)}
      on.change={@knows = @systems.filter(it => value.has(option_for(it))).map(it => it.id)}
    />
  </div>
}

view Leaves(edit entries: List<LeaveEntry>) {
  for at in 0..@entries.size {
    <div class="leave">
      <label>"First night away" <input type="date" value={edit @entries[at].first}/></label>
      <label>"Last night away" <input type="date" value={edit @entries[at].last}/></label>
      // The second half of a double click would remove the next row too.
      <button
        type="button"
        class="icon ghost"
        aria-label="Remove this time away"
        on.click={if event.click_count <= 1 { _ = @entries.remove(at) }}
      >
        <Icon name={icons.x}/>
      </button>
      if @entries[at].last is some(last) and last < store.tonight {
        <small class="warning" role="status">"This time away is already over."</small>
      }
    </div>
  }
  <div>
    <button type="button" class="small" on.click={@entries.push(LeaveEntry {})}>
      <Icon name={icons.plus}/>"Add time away"
    </button>
  </div>
}
