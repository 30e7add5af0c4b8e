// The night that's open.
import time { Date }
import ../rules/flags
import ../rules/night { Night }
import ../rules/runs { long_runs }
import ../state/selection
import ../state/store
import ./call_order { CallOrderEditor }
import ./exchanges { Exchanges }
import ./find_cover { FindCover }
import ./ladder { Ladder, Rungs }
import ./words

pub view NightPanel(date: Date) {
  live night = store.current.night(date)
  live flagged = flags.flagged(store.current, date, @night)
  live in_time = store.current.systems.filter(system => not @flagged.has(system))
  live can_mend = date >= store.tonight and not @night.order.is_empty() and not @flagged.is_empty()

  <aside id="night" tabindex="-1" aria-label="The chosen night">
    <header class="dark">
      <h2>"Night of {words.day(date)}"</h2>
      if date == store.tonight { <span class="badge warning">"Tonight"</span> }
      if date < store.tonight { <span class="badge">"Over"</span> }
      <p>{words.hours(store.current.hours)}</p>
    </header>
    <section>
      <CallOrderEditor key={date.day_number()} date={date}/>
      for run in long_runs(store.current, date) {
        <p class="alert warning">
          "{words.name_of(run.person, store.current)} has {words.in_a_row(run.nights())}, "
          "and the limit is {store.current.run_limit}."
        </p>
      }
      <Kinds date={date} night={@night}/>
    </section>
    if not @flagged.is_empty() {
      <section>
        <h3>"Time to reach an expert"</h3>
        <Ladder date={date} systems={@flagged}/>
      </section>
    }
    if selection.to_cover is some(duty) {
      <section id="cover" tabindex="-1" aria-label="Cover">
        <FindCover key={duty.person} duty={duty}/>
      </section>
    }
    if @can_mend {
      <section>
        <h3>"Exchanges that would help"</h3>
        <Exchanges key={date.day_number()} date={date}/>
      </section>
    }
    if not @in_time.is_empty() {
      <section>
        if @flagged.is_empty() {
          <h3>"Time to reach an expert"</h3>
          <Ladder date={date} systems={@in_time}/>
        } else {
          <h3>"Systems that are in time"</h3>
          <Rungs date={date} systems={@in_time}/>
        }
      </section>
    }
  </aside>
}

view Kinds(date: Date, night: Night) {
  fn set_month_end(is_on: Bool) { store.change_night(date, it => it.has_month_end = is_on) }

  fn set_holiday(is_on: Bool) { store.change_night(date, it => it.is_holiday = is_on) }

  <div class="row kinds">
    <label>
      <input type="checkbox" checked={night.has_month_end} on.change={set_month_end(checked)}/>
      "Has month-end jobs"
    </label>
    <label>
      <input type="checkbox" checked={night.is_holiday} on.change={set_holiday(checked)}/>
      "Is a local holiday"
    </label>
  </div>
}
