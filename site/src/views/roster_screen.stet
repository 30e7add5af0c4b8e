import icons { Icon }
import widgets/toasts
import ../rules/filling/month { is_held_back_by_limit }
import ../rules/outlook { Outlook, has_month_end, outlook }
import ../state/selection
import ../state/store
import ../state/timed_edits
import ./calendar { Calendar }
import ./first_steps { FirstSteps }
import ./grid { Grid }
import ./month_heading { MonthHeading }
import ./night_panel { NightPanel }
import ./plan_dialog { PlanButton }
import ./words

live ahead = outlook(store.current, selection.month, store.tonight)

pub view RosterScreen() {
  has_nobody = store.current.people.is_empty() and store.current.leavers.is_empty()

  if has_nobody or store.current.systems.is_empty() {
    <FirstSteps/>
    return
  }

  <div class="roster">
    <section>
      <MonthHeading>
        if @ahead.empty_places > 0 {
          <button class="primary" on.click={fill()}>
            <Icon name={icons.wand_sparkles}/>
            "Fill {@ahead.empty_places.with_noun("empty place", "empty places")}"
          </button>
        }
      </MonthHeading>
      <Summary/>
      <Calendar/>
    </section>
    <NightPanel date={selection.date}/>
    <Grid/>
  </div>
}

fn fill() {
  match timed_edits.fill_month(selection.month) {
    :all_filled => toasts.show("Every place is filled.", kind: :success)
    :left_empty(places) => toasts.show(nobody_is_free(places), kind: :warning)
    :nights_ended => toasts.show(
      "Those places are on nights that have ended, so nothing was filled.",
      kind: :warning,
    )
  }
}

fn nobody_is_free(places: Int) -> Text {
  var message = "Nobody is free for {places.with_noun("place", "places")}"
  if is_held_back_by_limit(store.current, selection.month, store.tonight) {
    message += ", within the limit of {words.in_a_row(store.current.run_limit)}"
  }

  "{message}."
}

view Summary() {
  <div class="summary">
    <p role="status">
      if @ahead.nights_left == 0 {
        "This month is over."
      } else if @ahead.flagged_nights.is_empty() {
        <b class="success">"Every system reaches an expert in time, on every night that's left."</b>
      } else {
        <b class="danger">{flag_count(@ahead)}</b>
        ", where an expert comes too late or not at all."
      }
    </p>
    if @ahead.next_flagged(selection.date) is some(date) {
      <button class="link" on.click={selection.open(date)}>"Next flagged night"</button>
    }
    if @ahead.next_absence(selection.date) is some(date) {
      <div class="absences">
        <p class="warning">{@ahead.absences.size.with_noun("absence", "absences")}</p>
        <button class="link" on.click={selection.open(date)}>"Next absence"</button>
        <PlanButton/>
      </div>
    }
    if @ahead.long_run_nights > 0 {
      <p class="warning long-runs">
        "Someone has more than {words.in_a_row(store.current.run_limit)} "
        "on {@ahead.long_run_nights} of {@ahead.nights_left.with_noun("night", "nights")} left."
      </p>
    }
    if @ahead.nights_left > 0 and not has_month_end(store.current, selection.month) {
      <p class="warning">"No night is marked for month-end jobs yet."</p>
    }
  </div>
}

fn flag_count(month: Outlook) -> Text {
  left = month.nights_left.with_noun("night", "nights")
  "{month.flags.with_noun("flag", "flags")} on {month.flagged_nights.size} of {left} left"
}
