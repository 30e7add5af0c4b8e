// The month at a glance, with each night's call order and flags.
import icons { Icon }
import time { Date }
import ../rules/flags
import ../rules/months { dates_of }
import ../rules/night { Night, Place }
import ../rules/runs { long_runs }
import ../state/selection
import ../state/store
import ./marks { LongRunMark, Marks }
import ./words

table days_moved(key: Str) -> Int? {
  "ArrowLeft"  => -1
  "ArrowRight" => 1
  "ArrowUp"    => -7
  "ArrowDown"  => 7
  else         => none
}

fn move(days: Int) {
  date = selection.date.plus_days(days) else return
  selection.select(date)
  Window.focus("day-{date.day}")
}

pub view Calendar() {
  <div
    class="calendar"
    role="group"
    aria-label="Nights"
    on.keydown={
      if days_moved(event.key) is some(days) and not event.alt {
        event.prevent_default()
        move(days)
      }
    }
  >
    for name in words.weekdays { <div class="weekday" aria-hidden="true">{name}</div> }
    for date in dates_of(selection.month) key date.day_number() { <Day date={date}/> }
  </div>
  <p class="legend">
    <span><Marks night={Night { has_month_end: true }}/>"Month-end"</span>
    <span><Marks night={Night { is_holiday: true }}/>"Holiday"</span>
    <span><LongRunMark/>"Too many nights in a row"</span>
    <span class="shadowing">"Shadowing"</span>
    <span class="away">"Away"</span>
  </p>
}

view Day(date: Date) {
  live night = store.current.night(date)
  live flagged = flags.flagged(store.current, date, @night)

  <button
    class="plain day"
    id="day-{date.day}"
    class.flagged={not @flagged.is_empty()}
    class.unstaffed={@night.order.is_empty()}
    class.over={date < store.tonight}
    style.grid-column-start="{date.weekday()}"
    tabindex={if date == selection.date { 0 } else { -1 }}
    aria-pressed={date == selection.date}
    aria-current={if date == store.tonight { "date" }}
    on.click={selection.open(date)}
  >
    <span class="top">
      <span class="sr-only">{words.weekday(date)}</span>
      <b>"{date.day}"</b>
      <Marks night={@night}/>
      if not long_runs(store.current, date).is_empty() { <LongRunMark/> }
    </span>
    for place in Place.all { <Name date={date} place={place}/> }
    if @night.order.is_empty() {
      <span class="flags">"Nobody"</span>
    } else if not @flagged.is_empty() {
      <span class="flags">
        <Icon name={icons.flag}/>
        <span class="count" aria-hidden="true">"{@flagged.size}"</span>
        <span class="which">
          if @flagged is [only] { {only.name} } else { "{@flagged.size} systems" }
        </span>
      </span>
    }
  </button>
}

view Name(date: Date, place: Place) {
  if store.current.holder(date, place) is some(person) {
    <span class="name" class.shadowing={person.is_shadowing} class.away={person.is_away(date)}>
      {words.short_name(person, store.current)}
    </span>
  } else {
    <span class="name muted">"–"</span>
  }
}
