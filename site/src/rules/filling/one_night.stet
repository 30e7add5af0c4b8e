// Fills one night's empty places, with the best lineup of its candidates.
import time { Date }
import ../flags { flagged, outcome }
import ../night { CallOrder, Night, Place }
import ../roster { Roster }
import ../runs { adds_within_limit }
import ../team { Person }
import ./candidates { are_candidates, caller_for, candidates, is_available, is_rested, is_true_to }
import ./lineup {
  Caller, Lineup, Need, best_lineup, flags_with, is_no_better, is_taken_from, is_unbeaten,
}

// The marks and the chosen places are kept, and whoever was added is available.
pub spec fn only_fills(after: Night, before: Night, people: [Person], date: Date) -> Bool {
  after == Night { ..before, order: after.order } and every place: Place {
    if before.order.at(place) is not none {
      after.order.at(place) == before.order.at(place)
    } else {
      after.order.at(place) is not some(id) or is_available(people, id, date)
    }
  }
}

spec fn is_fill(night: Night, roster: Roster, date: Date) -> Bool {
  only_fills(night, roster.night(date), roster.people, date)
    and adds_within_limit(night, roster, date)
}

// `other` differs from `chosen` only in the places that were filled. It gives those to people who
// were put there, or who are free and rested.
spec fn is_other_choice(
  other: CallOrder,
  chosen: CallOrder,
  before: CallOrder,
  roster: Roster,
  date: Date,
) -> Bool {
  every place: Place {
    if chosen.at(place) == before.at(place) {
      other.at(place) == chosen.at(place)
    } else {
      other.at(place) is some(id)
        and (chosen.has(id)
          or (is_available(roster.people, id, date) and is_rested(roster, id, date)))
    }
  }
}

pub spec fn has_fewest_flags(night: Night, before: CallOrder, roster: Roster, date: Date) -> Bool {
  every order: CallOrder {
    if is_other_choice(order, night.order, before, roster, date) {
      flagged(roster, date, night).size <= flagged(roster, date, Night { ..night, order }).size
    }
  }
}

pub fn filled(roster: Roster, date: Date) -> Night {
  claim is_fill(result, roster, date)
  claim has_fewest_flags(result, roster.night(date).order, roster, date)

  night = roster.night(date)
  free = candidates(roster, date).sorted_by(it => (it.is_third_night, it.load))
  prove are_candidates(free, roster, date)

  // If there aren't enough people, it's the last places that stay empty.
  var places = night.order.empty_places()
  places.truncate(free.size)
  firsts = choices(:first, places, free, roster, date)
  seconds = choices(:second, places, free, roster, date)
  thirds = choices(:third, places, free, roster, date)
  best = best_lineup(firsts, seconds, thirds, needs_on(roster, night))
    else panic("there's someone for each place")
  chosen = Night {
    ..night,
    order: CallOrder { first: best.first.id, second: best.second.id, third: best.third.id },
  }

  prove every order: CallOrder {
    if is_other_choice(order, chosen.order, night.order, roster, date) {
      flagged(roster, date, chosen).size <= flagged(roster, date, Night { ..night, order }).size
    }
  } by {
    none_is_better(order, chosen.order, best, firsts, seconds, thirds, free, roster, date)
  }

  chosen
}

// Who could hold the place: anyone who's free if it's to be filled, or else whoever has it.
fn choices(
  place: Place,
  to_fill: [Place],
  free: [Caller],
  roster: Roster,
  date: Date,
) -> List<Caller> {
  if to_fill.has(place) {
    free
  } else {
    [caller_for(roster, roster.night(date).order.at(place), date)]
  }
}

fn needs_on(roster: Roster, night: Night) -> List<Need> {
  List.filled_by(roster.systems.size, system => {
    Need { system, limit: roster.systems[system].limit(night.has_month_end, night.is_holiday) }
  })
}

spec fn are_choices(
  callers: [Caller],
  place: Place,
  free: [Caller],
  roster: Roster,
  date: Date,
) -> Bool {
  held = roster.night(date).order.at(place)
  callers == [caller_for(roster, held, date)] or (held is none and callers == free)
}

// Every other choice is one of the lineups that the search was given.
proof fn none_is_better(
  other: CallOrder,
  chosen: CallOrder,
  best: Lineup,
  firsts: [Caller],
  seconds: [Caller],
  thirds: [Caller],
  free: [Caller],
  roster: Roster,
  date: Date,
) {
  spec night = roster.night(date)
  spec needs = needs_on(roster, night)

  require are_candidates(free, roster, date)
  require are_choices(firsts, :first, free, roster, date)
  require are_choices(seconds, :second, free, roster, date)
  require are_choices(thirds, :third, free, roster, date)
  require is_taken_from(best, firsts, seconds, thirds, needs)
  require is_unbeaten(best, firsts, seconds, thirds, needs)
  require (chosen.first, chosen.second, chosen.third)
    == (best.first.id, best.second.id, best.third.id)
  require is_other_choice(other, chosen, night.order, roster, date)

  claim flagged(roster, date, Night { ..night, order: chosen }).size
    <= flagged(roster, date, Night { ..night, order: other }).size

  prove other.at(:first) == other.first
    and other.at(:second) == other.second
    and other.at(:third) == other.third
  prove any it in firsts { it.id == other.first }
  prove any it in seconds { it.id == other.second }
  prove any it in thirds { it.id == other.third }
  if firsts.first_where(it => it.id == other.first) is some(a)
      and seconds.first_where(it => it.id == other.second) is some(b)
      and thirds.first_where(it => it.id == other.third) is some(c) {
    same_flags(a, b, c, Night { ..night, order: other }, roster, date)
    same_flags(best.first, best.second, best.third, Night { ..night, order: chosen }, roster, date)
    prove is_no_better(a, b, c, needs, best)
    prove every it in [a, b, c] {
      if it.is_third_night {
        [best.first, best.second, best.third].any(put => put.id == it.id and put.is_third_night)
      }
    }

    // So the other choice has no more third nights, and fewer flags would have made it the best.
    prove Int(a.is_third_night) + Int(b.is_third_night) + Int(c.is_third_night)
      <= best.rank.third_nights
  }
}

// The search counts the same flags as the rest of the page does.
proof fn same_flags(
  first: Caller,
  second: Caller,
  third: Caller,
  night: Night,
  roster: Roster,
  date: Date,
) {
  require night.order.first == first.id
    and night.order.second == second.id
    and night.order.third == third.id
  require is_true_to(first, roster, date)
    and is_true_to(second, roster, date)
    and is_true_to(third, roster, date)
  claim flags_with(first, second, third, needs_on(roster, night))
    == flagged(roster, date, night).size

  needs = needs_on(roster, night)
  prove every at, system in roster.systems {
    outcome(roster, system, date, night).is_flagged()
      == (first.misses(needs[at], 0)
        and second.misses(needs[at], first.wait)
        and third.misses(needs[at], first.wait + second.wait))
  }

  prove needs.map(
    need => first.misses(need, 0)
      and second.misses(need, first.wait)
      and third.misses(need, first.wait + second.wait)
  ) == roster.systems.map(system => outcome(roster, system, date, night).is_flagged())
}
