// Fills a month's empty places, a night at a time. Each night gets the best people that are left
// for it, which needn't add up to the best month.
import time { Date, YearMonth }
import ./flags { flagged, outcome }
import ./lineup {
  Caller, Lineup, Need, best_lineup, flags_with, is_no_better, is_taken_from, is_unbeaten,
}
import ./months { dates_of }
import ./night { CallOrder, Night, Place }
import ./roster { Roster, is_sound, works }
import ./runs { adds_to_no_long_run, adds_within_limit, one_more_night, run_through }
import ./tally { tally }
import ./team { Person, PersonId }

// A night that's next to another of the same person's weighs this many nights more.
const back_to_back_weight = 3

spec fn is_available(people: [Person], id: PersonId, date: Date) -> Bool {
  any person in people {
    person.id == id and not person.is_shadowing and not person.is_away(date)
  }
}

// The marks and the chosen places are kept, and whoever was added is available.
spec fn only_fills(after: Night, before: Night, people: [Person], date: Date) -> Bool {
  after == Night { ..before, order: after.order } and every place: Place {
    if before.order.at(place) is not none {
      after.order.at(place) == before.order.at(place)
    } else {
      after.order.at(place) is not some(id) or is_available(people, id, date)
    }
  }
}

spec fn is_to_fill(date: Date, month: YearMonth, tonight: Date) -> Bool {
  date.year == month.year and date.month == month.month and date >= tonight
}

spec fn is_draft_of(after: Roster, before: Roster, month: YearMonth, tonight: Date) -> Bool {
  identical(after, Roster { ..before, nights: after.nights }) and every date: Date {
    if is_to_fill(date, month, tonight) {
      only_fills(after.night(date), before.night(date), before.people, date)
    } else {
      after.night(date) == before.night(date)
    }
  }
}

// Giving them the night would keep them within the limit, and wouldn't make a third in a row.
spec fn is_rested(roster: Roster, id: PersonId, date: Date) -> Bool {
  is_next_to_another = works_after(roster, id, date, -1) or works_after(roster, id, date, 1)
  not makes_three_in_a_row(roster, id, date) and (roster.run_limit > 1 or not is_next_to_another)
}

// `other` differs from `chosen` only in the places that were filled. It gives those to people who
// were put there, or who are free and rested.
spec fn is_other_choice(
  other: CallOrder,
  chosen: CallOrder,
  before: CallOrder,
  roster: Roster,
  date: Date,
) -> Bool {
  every place: Place {
    if chosen.at(place) == before.at(place) {
      other.at(place) == chosen.at(place)
    } else {
      other.at(place) is some(id)
        and (chosen.has(id)
          or (is_available(roster.people, id, date) and is_rested(roster, id, date)))
    }
  }
}

spec fn has_fewest_flags(night: Night, before: CallOrder, roster: Roster, date: Date) -> Bool {
  every order: CallOrder {
    if is_other_choice(order, night.order, before, roster, date) {
      flagged(roster, date, night).size <= flagged(roster, date, Night { ..night, order }).size
    }
  }
}

pub fn fill_month(edit roster: Roster, month: YearMonth, tonight: Date) {
  claim is_draft_of(roster, old roster, month, tonight)
  claim if is_sound(old roster) { is_sound(roster) }
  claim adds_to_no_long_run(roster, old roster)

  // No night has more flags than another choice for its newly filled places would give it.
  claim every date: Date {
    has_fewest_flags(roster.night(date), (old roster).night(date).order, roster, date)
  }

  var dates = dates_of(month).filter(date => date >= tonight)

  // Marked nights tend to have the tightest limits, so they get the first pick of people.
  dates.sort_by(date => not (roster.night(date).has_month_end or roster.night(date).is_holiday))
  prove every i, a in dates {
    every j, b in dates { i == j or a != b }
  }

  for at, date in dates {
    invariant every later in dates[at..] { roster.night(later) == (old roster).night(later) }
    invariant every other: Date {
      has_fewest_flags(roster.night(other), (old roster).night(other).order, roster, other)
    }

    invariant is_draft_of(roster, old roster, month, tonight)
    invariant adds_to_no_long_run(roster, old roster)

    spec before = roster
    night = filled(roster, date)
    if night != roster.night(date) { roster.nights[date] = night }
    proof one_more_night(old roster, before, roster, date)
    prove every other: Date {
      has_fewest_flags(roster.night(other), (old roster).night(other).order, roster, other)
    } by {
      stays_fewest(roster.night(other), (old roster).night(other).order, before, roster, other)
    }
  }
}

spec fn is_fill(night: Night, roster: Roster, date: Date) -> Bool {
  only_fills(night, roster.night(date), roster.people, date)
    and adds_within_limit(night, roster, date)
}

// The caller has the wait and the skills of whoever they stand for.
spec fn is_true_to(caller: Caller, roster: Roster, date: Date) -> Bool {
  real = caller_for(roster, caller.id, date)
  caller.wait == real.wait and caller.fixes == real.fixes
}

// They could all be added to the night, and include everyone who's free and rested.
spec fn are_candidates(free: [Caller], roster: Roster, date: Date) -> Bool {
  every caller in free {
    caller.id is some(id)
      and is_available(roster.people, id, date)
      and not works(roster, id, date)
      and run_through(roster, id, date).nights() <= roster.run_limit
      and caller.is_overworked == makes_three_in_a_row(roster, id, date)
      and is_true_to(caller, roster, date)
  }
    and every id: PersonId {
      if is_available(roster.people, id, date)
          and is_rested(roster, id, date)
          and not works(roster, id, date) {
        any caller in free { caller.id == id }
      }
    }
}

fn filled(roster: Roster, date: Date) -> Night {
  claim is_fill(result, roster, date)
  claim has_fewest_flags(result, roster.night(date).order, roster, date)

  night = roster.night(date)
  free = candidates(roster, date).sorted_by(it => (it.is_overworked, it.load))
  prove are_candidates(free, roster, date)

  // If there aren't enough people, it's the last places that stay empty.
  var places = night.order.empty_places()
  places.truncate(free.size)
  firsts = choices(:first, places, free, roster, date)
  seconds = choices(:second, places, free, roster, date)
  thirds = choices(:third, places, free, roster, date)
  best = best_lineup(firsts, seconds, thirds, needs_on(roster, night))
    else panic("there's someone for each place")
  chosen = Night {
    ..night,
    order: CallOrder { first: best.first.id, second: best.second.id, third: best.third.id },
  }

  prove every order: CallOrder {
    if is_other_choice(order, chosen.order, night.order, roster, date) {
      flagged(roster, date, chosen).size <= flagged(roster, date, Night { ..night, order }).size
    }
  } by {
    none_is_better(order, chosen.order, best, firsts, seconds, thirds, free, roster, date)
  }

  chosen
}

// Who could hold the place: anyone who's free if it's to be filled, or else whoever has it.
fn choices(
  place: Place,
  to_fill: [Place],
  free: [Caller],
  roster: Roster,
  date: Date,
) -> List<Caller> {
  if to_fill.has(place) {
    free
  } else {
    [caller_for(roster, roster.night(date).order.at(place), date)]
  }
}

fn needs_on(roster: Roster, night: Night) -> List<Need> {
  List.filled_by(roster.systems.size, system => {
    Need { system, limit: roster.systems[system].limit(night.has_month_end, night.is_holiday) }
  })
}

fn caller_for(roster: Roster, holder: PersonId?, date: Date) -> Caller {
  id = holder else return Caller { id: none }
  person = roster.person_or_leaver(id) else return Caller { id }
  Caller { id, wait: person.wait, fixes: roster.systems.map(it => person.can_fix(it.id, date)) }
}

spec fn works_after(roster: Roster, person: PersonId, date: Date, days: Int) -> Bool {
  date.plus_days(days) is some(other) and works(roster, person, other)
}

// The date would be the last, the middle or the first of three.
spec fn makes_three_in_a_row(roster: Roster, person: PersonId, date: Date) -> Bool {
  (works_after(roster, person, date, -2) and works_after(roster, person, date, -1))
    or (works_after(roster, person, date, -1) and works_after(roster, person, date, 1))
    or (works_after(roster, person, date, 1) and works_after(roster, person, date, 2))
}

fn nights_in_a_row(roster: Roster, person: PersonId, date: Date) -> Int {
  claim result == run_through(roster, person, date).nights()
  claim (result >= 2)
    == (works_after(roster, person, date, -1) or works_after(roster, person, date, 1))
  claim (result >= 3) == makes_three_in_a_row(roster, person, date)

  run = run_through(roster, person, date)
  spec before = date.day_number() - run.first.day_number()
  spec after = run.last.day_number() - date.day_number()
  prove (before >= 1) == works_after(roster, person, date, -1)
  prove (after >= 1) == works_after(roster, person, date, 1)
  prove (before >= 2) == (before >= 1 and works_after(roster, person, date, -2))
  prove (after >= 2) == (after >= 1 and works_after(roster, person, date, 2))
  run.nights()
}

// Trainees are left for the lead to place, since she knows whom they should shadow.
fn can_be_drafted(person: Person, date: Date) -> Bool {
  not person.is_shadowing and not person.is_away(date)
}

fn candidates(roster: Roster, date: Date) -> List<Caller> {
  claim are_candidates(result, roster, date)

  order = roster.night(date).order
  roster.people.filter_map(person => {
    if not can_be_drafted(person, date) or order.has(person.id) { return none }
    in_a_row = nights_in_a_row(roster, person.id, date)
    if in_a_row > roster.run_limit { return none }
    so_far = tally(roster, person.id, date.year_month())
    Caller {
      ..caller_for(roster, person.id, date),
      is_overworked: in_a_row >= 3,
      load: so_far.nights + (in_a_row - 1) * back_to_back_weight,
      first_calls: so_far.first,
    }
  })
}

// Whether the month has an empty place that someone could take, but for the limit on their run.
pub fn is_held_back_by_limit(roster: Roster, month: YearMonth, tonight: Date) -> Bool {
  dates_of(month).any(date => {
    order = roster.night(date).order
    date >= tonight and not order.empty_places().is_empty() and roster.people.any(person => {
      can_be_drafted(person, date)
        and not order.has(person.id)
        and nights_in_a_row(roster, person.id, date) > roster.run_limit
    })
  })
}

// Filling other nights changes no flag on this one, and makes nobody more rested.
proof fn stays_fewest(night: Night, kept: CallOrder, before: Roster, after: Roster, date: Date) {
  require has_fewest_flags(night, kept, before, date)
  require identical(after, Roster { ..before, nights: after.nights })
  require every id: PersonId {
    every other: Date {
      if works(before, id, other) { works(after, id, other) }
    }
  }

  claim has_fewest_flags(night, kept, after, date)
}

spec fn are_choices(
  callers: [Caller],
  place: Place,
  free: [Caller],
  roster: Roster,
  date: Date,
) -> Bool {
  held = roster.night(date).order.at(place)
  callers == [caller_for(roster, held, date)] or (held is none and callers == free)
}

// Every other choice is one of the lineups that the search was given.
proof fn none_is_better(
  other: CallOrder,
  chosen: CallOrder,
  best: Lineup,
  firsts: [Caller],
  seconds: [Caller],
  thirds: [Caller],
  free: [Caller],
  roster: Roster,
  date: Date,
) {
  spec night = roster.night(date)
  spec needs = needs_on(roster, night)

  require are_candidates(free, roster, date)
  require are_choices(firsts, :first, free, roster, date)
  require are_choices(seconds, :second, free, roster, date)
  require are_choices(thirds, :third, free, roster, date)
  require is_taken_from(best, firsts, seconds, thirds, needs)
  require is_unbeaten(best, firsts, seconds, thirds, needs)
  require (chosen.first, chosen.second, chosen.third)
    == (best.first.id, best.second.id, best.third.id)
  require is_other_choice(other, chosen, night.order, roster, date)

  claim flagged(roster, date, Night { ..night, order: chosen }).size
    <= flagged(roster, date, Night { ..night, order: other }).size

  prove other.at(:first) == other.first
    and other.at(:second) == other.second
    and other.at(:third) == other.third
  prove any it in firsts { it.id == other.first }
  prove any it in seconds { it.id == other.second }
  prove any it in thirds { it.id == other.third }
  if firsts.first_where(it => it.id == other.first) is some(a)
      and seconds.first_where(it => it.id == other.second) is some(b)
      and thirds.first_where(it => it.id == other.third) is some(c) {
    same_flags(a, b, c, Night { ..night, order: other }, roster, date)
    same_flags(best.first, best.second, best.third, Night { ..night, order: chosen }, roster, date)
    prove is_no_better(a, b, c, needs, best)
    prove every it in [a, b, c] {
      if it.is_overworked {
        [best.first, best.second, best.third].any(put => put.id == it.id and put.is_overworked)
      }
    }

    // So the other choice has no more third nights, and fewer flags would have made it the best.
    prove Int(a.is_overworked) + Int(b.is_overworked) + Int(c.is_overworked) <= best.rank.overworked
  }
}

// The search counts the same flags as the rest of the page does.
proof fn same_flags(
  first: Caller,
  second: Caller,
  third: Caller,
  night: Night,
  roster: Roster,
  date: Date,
) {
  require night.order.first == first.id
    and night.order.second == second.id
    and night.order.third == third.id
  require is_true_to(first, roster, date)
    and is_true_to(second, roster, date)
    and is_true_to(third, roster, date)
  claim flags_with(first, second, third, needs_on(roster, night))
    == flagged(roster, date, night).size

  needs = needs_on(roster, night)
  prove every at, system in roster.systems {
    outcome(roster, system, date, night).is_flagged()
      == (first.misses(needs[at], 0)
        and second.misses(needs[at], first.wait)
        and third.misses(needs[at], first.wait + second.wait))
  }

  prove needs.map(
    need => first.misses(need, 0)
      and second.misses(need, first.wait)
      and third.misses(need, first.wait + second.wait)
  ) == roster.systems.map(system => outcome(roster, system, date, night).is_flagged())
}
