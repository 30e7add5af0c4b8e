// The people, and which systems each of them knows.
import avatar { Avatar }
import icons { Icon }
import extra/data_table { Column }
import widgets/dialog
import widgets/toasts
import ../rules/team { Person, RunLimit, System, SystemId }
import ../state/store
import ../state/timed_edits
import ./person_form { PersonForm }
import ./tables { RowButtons, every_row }
import ./words

// A system's column has its id as its field.
fn columns_for(systems: [System]) -> List<Column> {
  [data_table.column("name", "Person"), data_table.column("wait", "Wait")]
    + systems.map(system => data_table.column("{Int(system.id)}", system.name, has_data: false))
    + [
      data_table.column("away", "Away", has_data: false),
      data_table.actions_column("Actions", width: 96),
    ]
}

pub view TeamScreen() {
  var query = every_row
  var is_form_open = false
  var editing: Person? = none

  live table = data_table.table(
    store.current.people,
    person => "{Int(person.id)}",
    columns_for(store.current.systems),
    @query,
    on.query: @query = value,
  )

  fn open_form(person: Person?) { (@is_form_open, @editing) = (true, person) }

  <header class="screen-heading">
    <h2>"Who knows which systems"</h2>
    <button class="primary end" on.click={open_form(none)}>
      <Icon name={icons.plus}/>"Add a person"
    </button>
  </header>
  <p class="lede">
    "A person's whole wait passes before the next one is called. "
    "A trainee who's shadowing never counts as an expert, whatever they know."
  </p>
  <data_table.Table
    table={@table}
    label="List of people"
    empty="There's nobody on the team yet."
    class="listing pin-first"
  >
    view cell(person, field) {
      match field {
        "name" => <Profile person={person}/>
        "wait" => "{person.wait} min"
        "away" => <TimeAway person={person}/>
        "actions" => <RowButtons
          name={person.name}
          on.open={open_form(copy person)}
          on.remove={remove(person)}
        />
        else => if field.to_int() is some(id)
            and store.current.system(SystemId(id)) is some(system) {
          <Knows person={person} system={system}/>
        }
      }
    }
  </data_table.Table>
  <RunLimitField/>
  if @is_form_open {
    <PersonForm key={@editing?.id} person={@editing} on.close={@is_form_open = false}/>
  }
}

action remove(person: Person) {
  skip if running

  detail = "This empties their places from tonight on. Nights that are over keep them, and are still tallied."
  if await dialog.confirm("Remove {person.name}?", detail, accept: "Remove", is_destructive: true) {
    timed_edits.remove_person(person) catch _ {
      toasts.show("{words.outdated(person.name)} Nothing was removed.", kind: :warning)
    }
  }
}

view RunLimitField() {
  // The field holds text, so that a blank or a word is refused in the same way as 15.
  fn set(entry: Str) {
    if entry.trim().to_int() is some(number) and RunLimit.of(number) is some(limit) {
      store.change(roster => roster.run_limit = limit)
    } else {
      toasts.show("Most nights in a row must be a whole number from 1 to 14.", kind: :warning)
    }
  }

  <label class="run-limit">
    "Most nights in a row"
    <input inputmode="numeric" value="{store.current.run_limit}" on.change={set(value)}/>
  </label>
  <p class="lede">
    "Filling and exchanges keep everyone within this. You can go over it by hand, with a warning."
  </p>
}

view Profile(person: Person) {
  <div class="profile">
    <Avatar name={person.name}/>
    <div class="listing-name"><b>{person.name}</b><small class="muted">{person.phone}</small></div>
    if person.is_shadowing { <span class="badge">"Shadowing"</span> }
  </div>
}

view TimeAway(person: Person) {
  for at, leave in person.leaves.filter(it => it.last >= store.tonight) key at {
    first = words.day_seen_from(leave.first, store.tonight)
    last = words.day_seen_from(leave.last, store.tonight)
    <div>"{first} to {last}"</div>
  }
}

view Knows(person: Person, system: System) {
  fn set(knows: Bool) {
    (who, what) = (person.id, system.id)
    store.change(roster => roster.set_knows(who, what, knows))
  }

  <input
    type="checkbox"
    class.learning={person.is_shadowing}
    aria-label="{person.name} knows {system.name}"
    checked={person.knows.has(system.id)}
    on.change={set(checked)}
  />
}
