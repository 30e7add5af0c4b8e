// Fills one night's empty places, with the best lineup of its candidates.
import time { Date }
import ../flags { flagged, outcome }
import ../night { CallOrder, Night, Place }
import ../roster { Roster, works }
import ../runs { adds_within_limit, makes_three_in_a_row }
import ../team { Limit, Person, PersonId }
import ./candidates { are_candidates, caller_for, candidates, is_available, is_rested }
import ./choices { Candidate, Choice, Choices, all_miss, flags_with, systems_of }
import ./lineup { Lineup, best_lineup, is_no_better, is_taken_from, is_unbeaten }

// The marks and the chosen places are kept, and whoever was added is available.
pub spec fn only_fills(after: Night, before: Night, people: [Person], date: Date) -> Bool {
  after == Night { ..before, order: after.order } and every place: Place {
    if before.order.at(place) is not none {
      after.order.at(place) == before.order.at(place)
    } else {
      after.order.at(place) is not some(id) or is_available(people, id, date)
    }
  }
}

spec fn is_fill(night: Night, roster: Roster, date: Date) -> Bool {
  only_fills(night, roster.night(date), roster.people, date)
    and adds_within_limit(night, roster, date)
}

// `other` differs from `chosen` only in the places that were filled. It gives those to people who
// were put there, or who are free and rested.
spec fn is_other_choice(
  other: CallOrder,
  chosen: CallOrder,
  before: CallOrder,
  roster: Roster,
  date: Date,
) -> Bool {
  every place: Place {
    if chosen.at(place) == before.at(place) {
      other.at(place) == chosen.at(place)
    } else {
      other.at(place) is some(id)
        and (chosen.has(id)
          or (is_available(roster.people, id, date) and is_rested(roster, id, date)))
    }
  }
}

pub spec fn has_fewest_flags(night: Night, before: CallOrder, roster: Roster, date: Date) -> Bool {
  every order: CallOrder {
    if is_other_choice(order, night.order, before, roster, date) {
      flagged(roster, date, night).size <= flagged(roster, date, Night { ..night, order }).size
    }
  }
}

pub fn filled(roster: Roster, date: Date) -> Night {
  claim is_fill(result, roster, date)
  claim has_fewest_flags(result, roster.night(date).order, roster, date)

  night = roster.night(date)
  free = candidates(roster, date).sorted_by(it => (it.is_third_night, it.load))
  prove are_candidates(free, roster, date)

  // If there aren't enough people, it's the last places that stay empty.
  var to_fill = night.order.empty_places()
  to_fill.truncate(free.size)
  choices = Choices {
    firsts: choices_for(:first, to_fill, free, roster, date),
    seconds: choices_for(:second, to_fill, free, roster, date),
    thirds: choices_for(:third, to_fill, free, roster, date),
    limits: limits_on(roster, night),
  }

  best = best_lineup(choices) else panic("there's someone for each place")
  chosen = Night {
    ..night,
    order: CallOrder {
      first: best.first.holder(),
      second: best.second.holder(),
      third: best.third.holder(),
    },
  }

  prove every order: CallOrder {
    if is_other_choice(order, chosen.order, night.order, roster, date) {
      flagged(roster, date, chosen).size <= flagged(roster, date, Night { ..night, order }).size
    }
  } by {
    none_is_better(order, chosen.order, best, choices, free, roster, date)
  }

  chosen
}

fn choices_for(
  place: Place,
  to_fill: [Place],
  free: [Candidate],
  roster: Roster,
  date: Date,
) -> List<Choice> {
  if to_fill.has(place) { return free.map(candidate => Choice.add(candidate)) }
  holder = roster.night(date).order.at(place)
  [:keep(holder, caller_for(roster, holder, date))]
}

fn limits_on(roster: Roster, night: Night) -> List<Limit> {
  roster.systems.map(system => system.limit(night.has_month_end, night.is_holiday))
}

// They aren't on this night yet, and it would be their third in a row.
spec fn gains_third_night(holder: PersonId?, roster: Roster, date: Date) -> Bool {
  holder is some(id) and not works(roster, id, date) and makes_three_in_a_row(roster, id, date)
}

// The choice has the wait, the skills and the third night of whoever it gives the place to.
spec fn is_true_to(choice: Choice, roster: Roster, date: Date) -> Bool {
  choice.caller() == caller_for(roster, choice.holder(), date)
    and choice.third_nights() == Int(gains_third_night(choice.holder(), roster, date))
}

// The place is kept as it is, or else it's empty and could get any candidate.
spec fn are_choices(
  listed: [Choice],
  place: Place,
  free: [Candidate],
  roster: Roster,
  date: Date,
) -> Bool {
  held = roster.night(date).order.at(place)
  every choice in listed { is_true_to(choice, roster, date) }
    and ((listed is [only] and only.holder() == held)
      or (held is none
        and every choice in listed {
          any it in free { choice.holder() == it.id }
        }
        and every it in free {
          any choice in listed { choice.holder() == it.id }
        }))
}

// Every other choice is one of the lineups that the search was given.
proof fn none_is_better(
  other: CallOrder,
  chosen: CallOrder,
  best: Lineup,
  choices: Choices,
  free: [Candidate],
  roster: Roster,
  date: Date,
) {
  spec night = roster.night(date)

  require are_candidates(free, roster, date)
  require are_choices(choices.firsts, :first, free, roster, date)
  require are_choices(choices.seconds, :second, free, roster, date)
  require are_choices(choices.thirds, :third, free, roster, date)
  require choices.limits == limits_on(roster, night)
  require is_taken_from(best, choices) and is_unbeaten(best, choices)
  require (chosen.first, chosen.second, chosen.third)
    == (best.first.holder(), best.second.holder(), best.third.holder())
  require is_other_choice(other, chosen, night.order, roster, date)

  claim flagged(roster, date, Night { ..night, order: chosen }).size
    <= flagged(roster, date, Night { ..night, order: other }).size

  prove other.at(:first) == other.first
    and other.at(:second) == other.second
    and other.at(:third) == other.third

  // A place that was filled got a candidate, and the other choice gives it a candidate too.
  prove every place: Place {
    chosen.at(place) == night.order.at(place) or any it in free { it.id == chosen.at(place) }
  }

  prove every place: Place {
    chosen.at(place) == night.order.at(place) or any it in free { it.id == other.at(place) }
  }

  prove any it in choices.firsts { it.holder() == other.first }
  prove any it in choices.seconds { it.holder() == other.second }
  prove any it in choices.thirds { it.holder() == other.third }
  if choices.firsts.first_where(it => it.holder() == other.first) is some(a)
      and choices.seconds.first_where(it => it.holder() == other.second) is some(b)
      and choices.thirds.first_where(it => it.holder() == other.third) is some(c) {
    same_flags(a, b, c, Night { ..night, order: other }, roster, date)
    same_flags(best.first, best.second, best.third, Night { ..night, order: chosen }, roster, date)
    prove is_no_better(a, b, c, choices.limits, best)
    prove every id: PersonId {
      if other.has(id) and gains_third_night(id, roster, date) { chosen.has(id) }
    }

    // So the other choice has no more third nights, and fewer flags would have made it the best.
    prove a.third_nights() + b.third_nights() + c.third_nights() <= best.rank.third_nights
  }
}

// The search counts the same flags as the rest of the page does.
proof fn same_flags(
  first: Choice,
  second: Choice,
  third: Choice,
  night: Night,
  roster: Roster,
  date: Date,
) {
  spec limits = limits_on(roster, night)

  require (night.order.first, night.order.second, night.order.third)
    == (first.holder(), second.holder(), third.holder())
  require is_true_to(first, roster, date)
    and is_true_to(second, roster, date)
    and is_true_to(third, roster, date)

  claim flags_with(first, second, third, limits) == flagged(roster, date, night).size

  prove every at, system in roster.systems {
    outcome(roster, system, date, night).is_flagged()
      == all_miss(first.caller(), second.caller(), third.caller(), at, limits)
  }

  prove systems_of(limits)
      .map(at => all_miss(first.caller(), second.caller(), third.caller(), at, limits))
    == roster.systems.map(system => outcome(roster, system, date, night).is_flagged())
}
