// How the month's nights are shared among the team.
import fields
import extra/data_table
import ../rules/months { dates_of }
import ../rules/night { Place }
import ../rules/tally { Tally, people_to_tally, tally }
import ../rules/team { PersonId }
import ../state/selection
import ../state/store
import ./month_heading { MonthHeading }
import ./tables { every_row }
import ./words

data Row { id: PersonId, name: Text, tally: Tally }
Row is fields.Fields

pub view TallyScreen() {
  var query = every_row

  live rows = people_to_tally(store.current, selection.month).map(person => {
    Row {
      id: person.id,
      name: person.name,
      tally: tally(store.current, person.id, selection.month),
    }
  })

  live columns = [
    data_table.column("name", "Person"),
    data_table.column("month", "Through the month", cell_class: "wide-only", has_data: false),
    data_table.column("tally.nights", "Nights"),
    data_table.column("tally.first", "1st call"),
    data_table.column("tally.second", "2nd call"),
    data_table.column("tally.third", "3rd call"),
    data_table.column("tally.month_end", "Month-end"),
    data_table.column("tally.holidays", "Holidays"),
  ]
  live table =
    data_table.table(@rows, row => "{Int(row.id)}", @columns, @query, on.query: @query = value)

  <MonthHeading/>
  <p class="lede">"A night counts once for each person on it, in the month that it starts in."</p>
  <data_table.Table
    table={@table}
    label="Nights per person"
    empty="There's nobody on the team yet."
    class="listing"
  >
    view cell(row, field) {
      match field {
        "month" => <Strip person={row.id}/>
        "name" => <Name row={row}/>
        "tally.nights" => <b>{@table.cell_text(row, field)}</b>
        else => "{@table.cell_text(row, field)}"
      }
    }
  </data_table.Table>
  <p class="legend wide-only">
    for place in Place.all { <span><i data-place={place}></i>{place.label}</span> }
  </p>
}

view Name(row: Row) {
  <div class="listing-name">
    <b>{row.name}</b>
    if store.current.has_left(row.id) { " " <span class="badge">"Has left"</span> }
  </div>
}

view Strip(person: PersonId) {
  <div class="strip">
    for date in dates_of(selection.month) key date.day {
      if Place.all.first_where(it => store.current.night(date).order.at(it) == person)
          is some(place) {
        <i data-place={place} data-tip="{place.label}, {words.day(date)}">"{date.day}"</i>
      } else {
        <i></i>
      }
    }
  </div>
}
