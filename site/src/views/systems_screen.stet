// The systems, and how soon each needs an expert.
import icons { Icon }
import extra/data_table
import widgets/dialog
import widgets/toasts
import ../rules/hours { EveningHour, MorningHour }
import ../rules/team { System }
import ../state/store
import ./system_form { SystemForm }
import ./tables { RowButtons, every_row }
import ./words

pub view SystemsScreen() {
  var query = every_row
  var is_form_open = false
  var editing: System? = none

  live columns = [
    data_table.column("name", "System"),
    data_table.column("usual_limit", "Usual limit"),
    data_table.column("month_end_limit", "At month-end"),
    data_table.column("holiday_limit", "On a holiday"),
    data_table.column("experts", "Experts", cell_class: "wrap", has_data: false),
    data_table.actions_column("Actions", width: 96),
  ]
  live table = data_table.table(
    store.current.systems,
    system => "{Int(system.id)}",
    @columns,
    @query,
    on.query: @query = value,
  )

  fn open_form(system: System?) { (@is_form_open, @editing) = (true, system) }

  <header class="screen-heading">
    <h2>"How soon each system needs an expert"</h2>
    <button class="primary end" on.click={open_form(none)}>
      <Icon name={icons.plus}/>"Add a system"
    </button>
  </header>
  <p class="lede">
    "On a holiday that also has month-end jobs, the tighter of those two limits applies."
  </p>
  <data_table.Table
    table={@table}
    label="List of systems"
    empty="There are no systems yet."
    class="listing"
  >
    view cell(system, field) {
      match field {
        "name" => <div class="listing-name"><b>{system.name}</b></div>
        "usual_limit" => <Minutes limit={system.usual_limit}/>
        "month_end_limit" => <Minutes limit={system.month_end_limit}/>
        "holiday_limit" => <Minutes limit={system.holiday_limit}/>
        "experts" => <Experts system={system}/>
        else => <RowButtons
          name={system.name}
          on.open={open_form(system)}
          on.remove={remove(system)}
        />
      }
    }
  </data_table.Table>
  <NightHours/>
  if @is_form_open {
    <SystemForm key={@editing?.id} system={@editing} on.close={@is_form_open = false}/>
  }
}

action remove(system: System) {
  skip if running

  detail = "It will no longer be checked, or have a call sheet."
  if await dialog.confirm("Remove {system.name}?", detail, accept: "Remove", is_destructive: true) {
    store.change(roster => roster.remove_system(system)) catch _ {
      toasts.show("{words.outdated(system.name)} Nothing was removed.", kind: :warning)
    }
  }
}

view Minutes(limit: Int?) {
  if limit is some(minutes) { "{minutes} min" } else { <span class="muted">"As usual"</span> }
}

view Experts(system: System) {
  live experts = store.current.people.filter(person => person.is_expert(system.id))

  if @experts.is_empty() {
    <span class="badge danger">"No expert"</span>
  } else {
    {@experts.map(person => words.short_name(person, store.current)).join(", ")}
  }
}

view NightHours() {
  fn set_start(hour: EveningHour) { store.change(roster => roster.hours.starts = hour) }
  fn set_end(hour: MorningHour) { store.change(roster => roster.hours.ends = hour) }

  <section class="night-hours">
    <h3>"The night's hours"</h3>
    <p class="lede">
      "A night belongs to the date that it starts on, right up to its end the next morning."
    </p>
    <div class="row">
      <label>
        "Starts at"
        <select value={store.current.hours.starts} on.change={set_start(value)}>
          for hour in 12..=23 { <option value="{hour}">{words.hour(hour)}</option> }
        </select>
      </label>
      <label>
        "Ends at"
        <select value={store.current.hours.ends} on.change={set_end(value)}>
          for hour in 1..=11 { <option value="{hour}">{words.hour(hour)}</option> }
        </select>
      </label>
    </div>
  </section>
}
