// Which date a night belongs to.
import time { Date, Hour }

pub type EveningHour = Int where 12 <= it <= 23
pub type MorningHour = Int where 1 <= it <= 11

pub data LocalTime { date: Date, hour: Hour }

// A night starts on one date, and ends on the next.
pub data Hours { starts: EveningHour = 19, ends: MorningHour = 7 }

// The night that's under way at this hour, or by day the one that's about to start.
pub fn Hours.night_at(self, now: LocalTime) -> Date {
  // Counting hours from the midnight that begins its date, the night hasn't ended, and the one
  // before it has.
  spec elapsed = (now.date.day_number() - result.day_number()) * 24 + now.hour
  claim @ends <= elapsed < 24 + @ends

  if now.hour >= @ends { return now.date }
  now.date.plus_days(-1) else panic("the clock is at the start of the calendar")
}
