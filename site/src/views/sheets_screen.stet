import icons { Icon }
import ../rules/team { SystemId }
import ../state/selection
import ../state/store
import ./call_sheet { CallSheet }
import ./month_heading { MonthHeading }

pub view SheetsScreen() {
  var wanted: Int? = none

  // Undo or another tab may take the wanted system away.
  live only: Int? = if @wanted is some(id) and store.current.system(SystemId(id)) is not none {
    id
  } else {
    none
  }

  live systems = store.current.systems.filter(system => @only is none or @only == Int(system.id))

  <div class="sheets">
    <MonthHeading>
      <select aria-label="Sheets to print" value={@only} on.change={@wanted = value}>
        <option value="">"Every system"</option>
        for system in store.current.systems {
          <option value="{Int(system.id)}">{system.name}</option>
        }
      </select>
      <button class="primary" disabled={@systems.is_empty()} on.click={Window.print()}>
        <Icon name={icons.printer}/>
        "Print {@systems.size.with_noun("sheet", "sheets")}"
      </button>
    </MonthHeading>
    if @systems.is_empty() {
      <p class="empty">"Add a system, and its call sheet will be here."</p>
    }
    for system in @systems { <CallSheet system={system} month={selection.month}/> }
  </div>
}
