// Fills a month's empty places, a night at a time. Each night gets the best people that are left
// for it, which needn't add up to the best month.
import time { Date, YearMonth }
import ../months { dates_of }
import ../night { CallOrder, Night }
import ../roster { Roster, is_sound, works }
import ../runs { adds_to_no_long_run, one_more_night }
import ../team { PersonId }
import ./candidates { is_anyone_held_back }
import ./one_night { filled, has_fewest_flags, only_fills }

spec fn is_to_fill(date: Date, month: YearMonth, tonight: Date) -> Bool {
  date.year == month.year and date.month == month.month and date >= tonight
}

spec fn is_filled_from(after: Roster, before: Roster, month: YearMonth, tonight: Date) -> Bool {
  identical(after, Roster { ..before, nights: after.nights }) and every date: Date {
    if is_to_fill(date, month, tonight) {
      only_fills(after.night(date), before.night(date), before.people, date)
    } else {
      after.night(date) == before.night(date)
    }
  }
}

pub fn fill_month(edit roster: Roster, month: YearMonth, tonight: Date) {
  claim is_filled_from(roster, old roster, month, tonight)
  claim if is_sound(old roster) { is_sound(roster) }
  claim adds_to_no_long_run(roster, old roster)

  // No night has more flags than another choice for its newly filled places would give it.
  claim every date: Date {
    has_fewest_flags(roster.night(date), (old roster).night(date).order, roster, date)
  }

  var dates = dates_of(month).filter(date => date >= tonight)

  // Marked nights tend to have the tightest limits, so they get the first pick of people.
  dates.sort_by(date => not (roster.night(date).has_month_end or roster.night(date).is_holiday))
  prove every i, a in dates {
    every j, b in dates { i == j or a != b }
  }

  for at, date in dates {
    invariant every later in dates[at..] { roster.night(later) == (old roster).night(later) }
    invariant every other: Date {
      has_fewest_flags(roster.night(other), (old roster).night(other).order, roster, other)
    }

    invariant is_filled_from(roster, old roster, month, tonight)
    invariant adds_to_no_long_run(roster, old roster)

    spec before = roster
    night = filled(roster, date)
    if night != roster.night(date) { roster.nights[date] = night }
    proof one_more_night(old roster, before, roster, date)
    prove every other: Date {
      has_fewest_flags(roster.night(other), (old roster).night(other).order, roster, other)
    } by {
      stays_fewest(roster.night(other), (old roster).night(other).order, before, roster, other)
    }
  }
}

// Whether the month has an empty place that someone could take, but for the limit on their run.
pub fn is_held_back_by_limit(roster: Roster, month: YearMonth, tonight: Date) -> Bool {
  dates_of(month).any(date => {
    date >= tonight
      and not roster.night(date).order.empty_places().is_empty()
      and is_anyone_held_back(roster, date)
  })
}

// Filling other nights changes no flag on this one, and makes nobody more rested.
proof fn stays_fewest(night: Night, kept: CallOrder, before: Roster, after: Roster, date: Date) {
  require has_fewest_flags(night, kept, before, date)
  require identical(after, Roster { ..before, nights: after.nights })
  require every id: PersonId {
    every other: Date {
      if works(before, id, other) { works(after, id, other) }
    }
  }

  claim has_fewest_flags(night, kept, after, date)
}
