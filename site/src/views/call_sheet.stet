// One system's month, as the night operator needs it on paper.
import fields
import time { Date, YearMonth }
import extra/data_table { Column }
import ../rules/fallback { someone_to_try }
import ../rules/flags
import ../rules/months { dates_of }
import ../rules/night { Place }
import ../rules/roster { Roster }
import ../rules/team { System }
import ../state/clock
import ../state/store
import ./tables { every_row }
import ./words

data Row { date: Date }
Row is fields.Fields

// The headings repeat if a sheet runs on to a second page, so one of them names the system.
fn columns(system: System) -> List<Column> {
  [data_table.column("date", "Night of", sortable: false)]
    + Place.all.map(place => data_table.column(place.name, place.label, has_data: false))
    + [data_table.column("expert", "{system.name} expert", has_data: false)]
}

// The small hours of the 1st belong to the month before, so its last night comes first.
fn nights_for(month: YearMonth, roster: Roster) -> List<Date> {
  eve = month.first_day().plus_days(-1) else return dates_of(month)
  if roster.night(eve).order.is_empty() { dates_of(month) } else { [eve] + dates_of(month) }
}

pub view CallSheet(system: System, month: YearMonth) {
  live rows = nights_for(month, store.current).map(date => Row { date })
  live table = data_table.table(@rows, row => "{row.date}", columns(system), every_row)

  <article class="call-sheet light">
    <header>
      <h3>{system.name}</h3>
      if store.current.is_example { <strong class="danger">"This team is made up."</strong> }
      <p>"Call sheet for " <b>{words.month(month)}</b> ", as of {words.day(clock.now.date)}"</p>
    </header>
    <p class="directions">
      "Call from left to right, and give each person their full wait. ★ marks someone who can fix it. "
      "Anyone named after “Try” is off duty, so ring them after the others. "
      "A night runs from {words.hours(store.current.hours)}, so "
      <b>"after midnight, use yesterday's row."</b>
    </p>
    <data_table.Table table={@table} label="Call sheet for {system.name}" cards={false}>
      view cell(row, field) {
        if Place.from_name(field) is some(place) {
          <Contact system={system} date={row.date} place={place}/>
        } else if field == "date" {
          <When date={row.date}/>
        } else {
          <FirstExpert system={system} date={row.date}/>
        }
      }
    </data_table.Table>
  </article>
}

view When(date: Date) {
  <b class="date">{words.day(date)}</b>
  <small>
    match (store.current.night(date).has_month_end, store.current.night(date).is_holiday) {
      (true, true) => "Month-end, holiday"
      (true, false) => "Month-end"
      (false, true) => "Holiday"
      (false, false) => ""
    }
  </small>
}

view Contact(system: System, date: Date, place: Place) {
  if store.current.holder(date, place) is some(person) {
    if person.can_fix(system.id, date) {
      <b>"★ {person.name}"</b>
    } else if person.is_away(date) {
      <span>"{person.name} (away)"</span>
    } else if person.is_shadowing {
      <span>"{person.name} (shadowing)"</span>
    } else {
      <span>{person.name}</span>
    }
    <small class="contact">
      if not person.phone.is_empty() { "{person.phone} · " }
      "wait {person.wait} min"
    </small>
  } else {
    <span>"–"</span>
  }
}

view FirstExpert(system: System, date: Date) {
  outcome = flags.outcome(store.current, system, date, store.current.night(date))

  <span class.flagged={outcome.is_flagged()}>
    if outcome.is_flagged() {
      "⚑ {words.verdict(outcome)}"
    } else if outcome.reach is some(reach) {
      if reach.unanswered == 0 { "At once" } else { "After {reach.minutes} min" }
    }
  </span>
  <small class="limit">"limit {outcome.limit} min"</small>
  if outcome.verdict() == :no_expert { <Fallback system={system} date={date}/> }
}

view Fallback(system: System, date: Date) {
  <div class="fallback">
    if someone_to_try(store.current, system.id, date) is some(person) {
      <b>"Try {person.name}"</b>
      if not person.phone.is_empty() { " " <span>{person.phone}</span> }
    } else {
      <span>"Nobody else to try"</span>
    }
  </div>
}
