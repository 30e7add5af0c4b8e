// Fills a month's empty places. The search is only a good guess, and may leave flags that a better
// roster wouldn't have.
import time { Date, YearMonth }
import ./cover { flagged }
import ./night { Night, Place }
import ./roster { Roster, is_sound }
import ./runs { adds_to_no_long_run, adds_within_limit, one_more_night, run_through }
import ./tally { dates_of, tally, works }
import ./team { Person, PersonId }

// How many call orders are carried from one place to the next.
const beam_width = 16

// A night that's next to another of the same person's weighs this many nights more.
const back_to_back_weight = 3

spec fn is_available(people: [Person], id: PersonId, date: Date) -> Bool {
  any person in people {
    person.id == id and not person.is_shadowing and not person.is_away(date)
  }
}

// The marks and the chosen places are kept, and whoever was added is available.
spec fn only_fills(after: Night, before: Night, people: [Person], date: Date) -> Bool {
  after == Night { ..before, order: after.order } and every place: Place {
    if before.order.at(place) is not none {
      after.order.at(place) == before.order.at(place)
    } else {
      after.order.at(place) is not some(id) or is_available(people, id, date)
    }
  }
}

spec fn is_to_fill(date: Date, month: YearMonth, tonight: Date) -> Bool {
  date.year == month.year and date.month == month.month and date >= tonight
}

spec fn is_draft_of(after: Roster, before: Roster, month: YearMonth, tonight: Date) -> Bool {
  identical(after, Roster { ..before, nights: after.nights }) and every date: Date {
    if is_to_fill(date, month, tonight) {
      only_fills(after.night(date), before.night(date), before.people, date)
    } else {
      after.night(date) == before.night(date)
    }
  }
}

pub fn fill_month(edit roster: Roster, month: YearMonth, tonight: Date) {
  claim is_draft_of(roster, old roster, month, tonight)
  claim if is_sound(old roster) { is_sound(roster) }
  claim adds_to_no_long_run(roster, old roster)

  var dates = dates_of(month).filter(date => date >= tonight)

  // Marked nights tend to have the tightest limits, so they get the first pick of people.
  dates.sort_by(date => not (roster.night(date).has_month_end or roster.night(date).is_holiday))
  for date in dates {
    invariant is_draft_of(roster, old roster, month, tonight)
    invariant adds_to_no_long_run(roster, old roster)

    spec before = roster
    night = filled(roster, date)
    if night != roster.night(date) { roster.nights[date] = night }
    proof one_more_night(old roster, before, roster, date)
  }
}

type Candidate { id: PersonId, is_overworked: Bool, load: Int, first_calls: Int }
type Attempt { night: Night, overworked: Int = 0, flags: Int = 0, load: Int = 0 }

spec fn is_fill(night: Night, roster: Roster, date: Date) -> Bool {
  only_fills(night, roster.night(date), roster.people, date)
    and adds_within_limit(night, roster, date)
}

spec fn all_only_fill(attempts: [Attempt], roster: Roster, date: Date) -> Bool {
  every attempt in attempts { is_fill(attempt.night, roster, date) }
}

spec fn all_can_fill(available: [Candidate], roster: Roster, date: Date) -> Bool {
  every candidate in available {
    is_available(roster.people, candidate.id, date)
      and run_through(roster, candidate.id, date).nights() <= roster.run_limit
  }
}

fn filled(roster: Roster, date: Date) -> Night {
  claim is_fill(result, roster, date)

  available = candidates(roster, date)
  var best: List<Attempt> = [Attempt { night: roster.night(date) }]
  for place in roster.night(date).order.empty_places() {
    invariant all_only_fill(best, roster, date)

    var next = List<Attempt>()
    for attempt in best {
      invariant all_only_fill(next, roster, date)

      for candidate in available.filter(it => not attempt.night.order.has(it.id)) {
        next.push(attempt.adding(candidate, place, roster, date))
      }
    }

    if next.is_empty() { break }
    next.sort_by(attempt => attempt.rank())
    next.truncate(beam_width)
    best = next
  }

  with_fairest_first(best[0], available, roster, date)
}

// Of the call orders that are as good as `best`, takes one whose first call has had the fewest. The
// beam may have dropped it for how it looked half filled, so breaking ties there wouldn't do.
fn with_fairest_first(best: Attempt, available: [Candidate], roster: Roster, date: Date) -> Night {
  proved require is_fill(best.night, roster, date) and all_can_fill(available, roster, date)
  claim is_fill(result, roster, date)

  start = Attempt { night: roster.night(date) }
  if start.night.order.first is not none { return best.night }
  free = available.filter(it => not start.night.order.has(it.id))
  for first in free.sorted_by(it => (it.first_calls, best.night.order.first != it.id)) {
    if best.night.order.first == first.id { break }
    if start.adding(first, :first, roster, date).matching(best, free, roster, date) is some(night) {
      return night
    }
  }

  best.night
}

// Fills the rest of the places that `best` does, if that can be done as well as it does.
fn Attempt.matching(self, best: Attempt, free: [Candidate], roster: Roster, date: Date) -> Night? {
  proved require is_fill(@night, roster, date) and all_can_fill(free, roster, date)
  claim if result is some(found) { is_fill(found, roster, date) }

  places = @night.order.empty_places().filter(place => best.night.order.at(place) is not none)
  if places.is_empty() {
    return if @rank() <= best.rank() { @night } else { none }
  }

  for candidate in free {
    // Counting flags is slow, so it's skipped where the load can't come out the same.
    spare_load = best.load - @load - candidate.load
    if spare_load < 0 or (places.size == 1 and spare_load > 0) { continue }
    if @night.order.has(candidate.id) { continue }
    next = @adding(candidate, places[0], roster, date)
    if next.matching(best, free, roster, date) is some(night) { return night }
  }

  none
}

fn Attempt.rank(self) -> (Int, Int, Int) { (@overworked, @flags, @load) }

fn Attempt.adding(self, candidate: Candidate, place: Place, roster: Roster, date: Date) -> Attempt {
  night = @night.placing(candidate.id, place)
  Attempt {
    night,
    overworked: @overworked + Int(candidate.is_overworked),
    flags: flagged(roster, date, night).size,
    load: @load + candidate.load,
  }
}

spec fn works_after(roster: Roster, person: PersonId, date: Date, days: Int) -> Bool {
  date.plus_days(days) is some(other) and works(roster, person, other)
}

// The date would be the last, the middle or the first of three.
spec fn makes_three_in_a_row(roster: Roster, person: PersonId, date: Date) -> Bool {
  (works_after(roster, person, date, -2) and works_after(roster, person, date, -1))
    or (works_after(roster, person, date, -1) and works_after(roster, person, date, 1))
    or (works_after(roster, person, date, 1) and works_after(roster, person, date, 2))
}

fn nights_in_a_row(roster: Roster, person: PersonId, date: Date) -> Int {
  claim result == run_through(roster, person, date).nights()
  claim (result >= 3) == makes_three_in_a_row(roster, person, date)

  run = run_through(roster, person, date)
  spec before = date.day_number() - run.first.day_number()
  spec after = run.last.day_number() - date.day_number()
  prove (before >= 1) == works_after(roster, person, date, -1)
  prove (after >= 1) == works_after(roster, person, date, 1)
  prove (before >= 2) == (before >= 1 and works_after(roster, person, date, -2))
  prove (after >= 2) == (after >= 1 and works_after(roster, person, date, 2))
  run.nights()
}

// Trainees are left for the lead to place, since she knows whom they should shadow.
fn can_be_drafted(person: Person, date: Date) -> Bool {
  not person.is_shadowing and not person.is_away(date)
}

fn candidates(roster: Roster, date: Date) -> List<Candidate> {
  claim all_can_fill(result, roster, date)
  claim every candidate in result {
    candidate.is_overworked == makes_three_in_a_row(roster, candidate.id, date)
  }

  roster.people.filter(person => can_be_drafted(person, date)).filter_map(person => {
    in_a_row = nights_in_a_row(roster, person.id, date)
    if in_a_row > roster.run_limit { return none }
    so_far = tally(roster, person.id, date.year_month())
    Candidate {
      id: person.id,
      is_overworked: in_a_row >= 3,
      load: so_far.nights + (in_a_row - 1) * back_to_back_weight,
      first_calls: so_far.first,
    }
  })
}

// Whether the month has an empty place that someone could take, but for the limit on their run.
pub fn is_held_back_by_limit(roster: Roster, month: YearMonth, tonight: Date) -> Bool {
  dates_of(month).any(date => {
    order = roster.night(date).order
    date >= tonight and not order.empty_places().is_empty() and roster.people.any(person => {
      can_be_drafted(person, date)
        and not order.has(person.id)
        and nights_in_a_row(roster, person.id, date) > roster.run_limit
    })
  })
}
