// Every system against every night of the month.
import fields
import time { Date, YearMonth }
import extra/data_table { Column }
import ../rules/flags
import ../rules/months { dates_of }
import ../rules/team { System, SystemId }
import ../state/selection
import ../state/store
import ./tables { every_row }
import ./words

data Row { id: Int, name: Text }
Row is fields.Fields

// A night's column has its date as its field.
fn columns_for(month: YearMonth) -> List<Column> {
  nights = dates_of(month).map(date => data_table.column("{date}", "{date.day}", has_data: false))
  [data_table.column("name", "System", sortable: false)] + nights
}

pub view Grid() {
  live rows = store.current.systems.map(system => Row { id: Int(system.id), name: system.name })
  live table = data_table.table(@rows, row => "{row.id}", columns_for(selection.month), every_row)

  <section class="calls-grid">
    <h3>"Unanswered calls before an expert"</h3>
    <data_table.Table
      table={@table}
      label="Unanswered calls"
      empty="There are no systems yet."
      cards={false}
      class="pin-first"
    >
      view cell(row, field) {
        if Date.parse(field) is some(date)
            and store.current.system(SystemId(row.id)) is some(system) {
          <Square system={system} date={date}/>
        } else {
          {row.name}
        }
      }
    </data_table.Table>
    <p class="legend">
      <span><i class="square" data-verdict="in_time"></i>"In time"</span>
      <span><i class="square" data-verdict="late"></i>"Too late"</span>
      <span><i class="square" data-verdict="no_expert">"×"</i>"No expert on call"</span>
    </p>
  </section>
}

// The keyboard skips these, since the calendar opens the same nights.
view Square(system: System, date: Date) {
  live night = store.current.night(date)
  live outcome = flags.outcome(store.current, system, date, @night)
  live story = "{system.name}, {words.day(date)}: {words.reach(@outcome, store.current)}. {words.verdict(@outcome)}."

  <button
    class="plain square"
    class.chosen={date == selection.date}
    class.faint={date < store.tonight or @night.order.is_empty()}
    tabindex="-1"
    data-verdict={@outcome.verdict()}
    data-calls={@outcome.reach?.unanswered}
    data-tip={@story}
    aria-label={@story}
    on.click={selection.open(date)}
  >
    if @outcome.reach is some(reach) { "{reach.unanswered}" } else { "×" }
  </button>
}
