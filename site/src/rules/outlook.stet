// What still needs attention in a month. Nights that are over are left out.
import time { Date, YearMonth }
import ./cover/absences { absences }
import ./duty { Duty }
import ./flags { flagged, outcome }
import ./months { dates_of }
import ./roster { Roster }
import ./runs { long_runs }

pub data Outlook {
  nights_left: Int,
  flagged_nights: List<Date>,
  flags: Int,
  empty_places: Int,
  long_run_nights: Int,
  absences: List<Duty>,
}

spec fn flags_on(roster: Roster, date: Date) -> Int {
  flagged(roster, date, roster.night(date)).size
}

pub fn outlook(roster: Roster, month: YearMonth, tonight: Date) -> Outlook {
  // The month is clear just when every system has an expert in time on every night that's left.
  claim result.flagged_nights.is_empty() == every date in dates_of(month) {
    date < tonight or every system in roster.systems {
      not outcome(roster, system, date, roster.night(date)).is_flagged()
    }
  }

  spec left = dates_of(month).filter(date => date >= tonight)
  claim result.nights_left == left.size
  claim result.flagged_nights == left.filter(date => flags_on(roster, date) > 0)
  claim result.flags == left.sum(date => flags_on(roster, date))
  claim result.empty_places == left.sum(date => roster.night(date).order.empty_places().size)
  claim result.long_run_nights == left.count(date => not long_runs(roster, date).is_empty())
  claim result.absences == absences(roster, month, tonight)

  dates = dates_of(month).filter(date => date >= tonight)
  flagged_nights = dates.filter(date => not flagged(roster, date, roster.night(date)).is_empty())
  prove if flagged_nights.first() is some(date) {
    dates_of(month).has(date) and date >= tonight and any system in roster.systems {
      outcome(roster, system, date, roster.night(date)).is_flagged()
    }
  }

  Outlook {
    nights_left: dates.size,
    flagged_nights,
    flags: dates.sum(date => flagged(roster, date, roster.night(date)).size),
    empty_places: empty_places(roster, month, tonight),
    long_run_nights: dates.count(date => not long_runs(roster, date).is_empty()),
    absences: absences(roster, month, tonight),
  }
}

pub fn empty_places(roster: Roster, month: YearMonth, tonight: Date) -> Int {
  dates = dates_of(month).filter(date => date >= tonight)
  dates.sum(date => roster.night(date).order.empty_places().size)
}

pub fn Outlook.next_flagged(self, after: Date) -> Date? { next_of(@flagged_nights, after) }

pub fn Outlook.next_absence(self, after: Date) -> Date? {
  next_of(@absences.map(absence => absence.date), after)
}

// After the last date, this goes round to the first.
fn next_of(dates: [Date], after: Date) -> Date? {
  if dates.first_where(date => date > after) is some(date) { return date }
  dates.first()
}

pub fn has_month_end(roster: Roster, month: YearMonth) -> Bool {
  dates_of(month).any(date => roster.night(date).has_month_end)
}
