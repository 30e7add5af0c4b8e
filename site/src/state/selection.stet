// The screen and the night that are open. Every screen shows that night's month.
import time { Date }
import ../rules/duty { Duty, duties }
import ../rules/team { PersonId }
import ./store

pub table Screen | label: Str {
  roster         | "Roster"
  team           | "Team"
  systems        | "Systems"
  tally          | "Tally"
  sheets         | "Call sheets"
}

pub var screen = Screen.roster
pub var date: Date = store.tonight
pub live month = @date.year_month()

var seeking_cover: (PersonId, Date)? = none

// The place on the open night whose cover is listed. It follows its holder if they're moved.
pub live to_cover: Duty? = duties(store.current, @date).first_where(duty => {
  @seeking_cover == (duty.person, duty.date) and duty.can_be_given_up(store.current, store.tonight)
})

pub fn show(screen: Screen) { @screen = screen }

pub fn select(date: Date) { @date = date }

// In a narrow window, the night is below the calendar and out of sight.
pub fn open(date: Date) {
  select(date)
  if not Window.matches_media("(min-width: 64rem)") { Window.scroll_to("night") }
}

pub fn move_months(months: Int) {
  next = @month.plus_months(months) else return
  @date = if next == store.tonight.year_month() { store.tonight } else { next.first_day() }
}

pub fn open_cover(duty: Duty) {
  @seeking_cover = (duty.person, duty.date)
  Window.focus("cover")
}

pub fn close_cover() { @seeking_cover = none }
