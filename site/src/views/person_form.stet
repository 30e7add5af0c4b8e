import icons { Icon }
import text_search
import time { Date }
import unicode
import widgets/combobox { MultiSelect, Option }
import ../rules/names { name_problem }
import ../rules/team { Leave, Person, PersonId, System, SystemId, Wait, unsaved_id }
import ../state/store
import ./form_dialog { FormDialog }
import ./words

// A leave as it's being typed, which may still lack a date.
type LeaveEntry { first: Date? = none, last: Date? = none }

fn LeaveEntry.leave(self) -> Leave? {
  (first, last) = (try @first, try @last)
  if first <= last { Leave { first, last } } else { none }
}

// Edits a person, or adds one if `person` is none.
pub view PersonForm(person: Person?, on.close) {
  var name: Text = person?.name else ""
  var phone: Text = person?.phone else ""

  // A field that's tied to a Wait would refuse -1 without giving the range.
  var wait: Int? = person?.wait else 10
  var is_shadowing = person?.is_shadowing else false
  var knows: List<SystemId> = person?.knows else []
  var entries = (person?.leaves else []).map(it => LeaveEntry { first: it.first, last: it.last })
  var problem: Text? = none

  live id = person?.id else PersonId(unsaved_id)

  fn first_problem() -> Text? {
    others = store.current.people.filter(other => other.id != @id)
    if name_problem(@name, others.map(other => other.name)) is some(message) { return message }
    minutes = @wait else return "Enter how long to wait for them."
    if Wait.of(minutes) is none { return "The wait must be from 1 to 1440 minutes." }
    if @entries.all(entry => entry.leave() is not none) { return none }
    "Time away needs a first night, and a last night that isn't before it."
  }

  fn save() {
    @problem = first_problem()
    if @problem is not none { return }
    entered = Person {
      id: @id,
      name: unicode.trim(@name),
      phone: unicode.trim(@phone),
      wait: Wait(@wait else panic("the wait has been checked")),
      knows: @knows,
      is_shadowing: @is_shadowing,
      leaves: @entries.filter_map(entry => entry.leave()),
    }

    seen = copy person
    store.change(roster => roster.save_person(entered, seen)) catch _ {
      @problem = "{words.outdated(seen?.name else entered.name)} Cancel, and edit again."
      return
    }

    on.close()
  }

  <FormDialog
    title={if person is none { "New person" } else { "Edit person" }}
    problem={@problem}
    on.save={save()}
    on.close={on.close()}
  >
    <div class="fields">
      <label>"Name" <input autocomplete="off" value={edit @name}/></label>
      <label>"Phone" <input type="tel" autocomplete="off" value={edit @phone}/></label>
    </div>
    <label>
      "Minutes to wait before calling the next person"
      <input id="wait" inputmode="numeric" value={edit @wait}/>
    </label>
    <KnownSystems knows={edit @knows}/>
    <label>
      <input type="checkbox" checked={edit @is_shadowing}/>"Is a trainee who's shadowing"
    </label>
    <Leaves entries={edit @entries}/>
  </FormDialog>
}

fn option_for(system: System) -> Option { Option { value: "{Int(system.id)}", label: system.name } }

view KnownSystems(edit knows: List<SystemId>) {
  var search = ""
  live systems = store.current.systems

  <div class="knows">
    <label for="knows">"Knows"</label>
    <MultiSelect
      id="knows"
      on.search={@search = value}
      chosen={@systems.filter(system => @knows.has(system.id)).map(option_for)}
      options={@systems.filter(it => text_search.contains(it.name, @search)).map(option_for)}
      on.change={@knows = @systems.filter(it => value.has(option_for(it))).map(it => it.id)}
    />
  </div>
}

view Leaves(edit entries: List<LeaveEntry>) {
  for at in 0..@entries.size {
    <div class="leave">
      <label>"First night away" <input type="date" value={edit @entries[at].first}/></label>
      <label>"Last night away" <input type="date" value={edit @entries[at].last}/></label>
      // The second half of a double click would remove the next row too.
      <button
        type="button"
        class="icon ghost"
        aria-label="Remove this time away"
        on.click={if event.click_count <= 1 { _ = @entries.remove(at) }}
      >
        <Icon name={icons.x}/>
      </button>
      if @entries[at].last is some(last) and last < store.tonight {
        <small class="warning" role="status">"This time away is already over."</small>
      }
    </div>
  }
  <div>
    <button type="button" class="small" on.click={@entries.push(LeaveEntry {})}>
      <Icon name={icons.plus}/>"Add time away"
    </button>
  </div>
}
