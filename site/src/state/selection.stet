// The screen and the night that are open. Every screen shows that night's month.
import time { Date }
import ./store

pub table Screen | label: Str {
  roster         | "Roster"
  team           | "Team"
  systems        | "Systems"
  tally          | "Tally"
  sheets         | "Call sheets"
}

pub var screen = Screen.roster
pub var date: Date = store.tonight
pub live month = @date.year_month()

pub fn show(screen: Screen) { @screen = screen }

pub fn select(date: Date) { @date = date }

// In a narrow window, the night is below the calendar and out of sight.
pub fn open(date: Date) {
  select(date)
  if not Window.matches_media("(min-width: 64rem)") { Window.scroll_to("night") }
}

pub fn move_months(months: Int) {
  next = @month.plus_months(months) else return
  @date = if next == store.tonight.year_month() { store.tonight } else { next.first_day() }
}
