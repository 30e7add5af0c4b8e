// Finds who could stand in for someone, and says why the rest of the team can't.
import time { Date }
import ../duty { Duty }
import ../flags { flagged, harms_nothing, is_harmless }
import ../night { CallOrder, Night, Place, is_reordering }
import ../roster { Roster, is_sound, works }
import ../runs { run_through }
import ../tally { tally }
import ../team { Person, PersonId, System }
import ./replacement { Obstacle, Replacement, can_stand_in, personal_obstacle }

pub data StandIn {
  replacement: Replacement,
  clears: List<System>,
  flags_left: List<System>,
  // Both of these count the new night.
  in_a_row: Int,
  in_month: Int,
}

spec fn tells_the_truth(stand_in: StandIn, roster: Roster) -> Bool {
  (person, date) = (stand_in.replacement.stand_in, stand_in.replacement.duty.date)
  stand_in.flags_left == flagged(roster, date, stand_in.replacement.night_after(roster))
    and stand_in.in_a_row == run_through(roster, person, date).nights()
    and stand_in.in_month == tally(roster, person, date.year_month()).nights + 1
    and every system: System {
      was_flagged = flagged(roster, date, roster.night(date)).has(system)
      stand_in.clears.has(system) == (was_flagged and not stand_in.flags_left.has(system))
    }
}

// The best comes first. The sort is stable, so a tie goes to whoever was added to the team first.
pub fn stand_ins(roster: Roster, duty: Duty, tonight: Date) -> List<StandIn> {
  claim every listed in result {
    listed.replacement.duty == duty and tells_the_truth(listed, roster)
  }

  claim if is_sound(roster) {
    every listed in result { listed.replacement.is_allowed(roster, tonight) }
  }

  // Nobody is missed who could stand in, in any call order.
  claim every replacement: Replacement {
    if replacement.duty == duty and replacement.is_allowed(roster, tonight) {
      any listed in result { listed.replacement.stand_in == replacement.stand_in }
    }
  }

  if not duty.can_be_given_up(roster, tonight) { return [] }
  var found = roster.people.filter_map(person => stand_in_of(person, roster, duty))
  found.sort_by(stand_in => (stand_in.flags_left.size, stand_in.in_a_row, stand_in.in_month))
  found
}

fn stand_in_of(person: Person, roster: Roster, duty: Duty) -> StandIn? {
  claim result?.replacement
    == if can_stand_in(person, roster, duty.date) {
      best_replacement(person.id, roster, duty)
    } else {
      none
    }

  claim if result is some(found) { tells_the_truth(found, roster) }

  if personal_obstacle(person, roster, duty.date) is not none { return none }
  replacement = try best_replacement(person.id, roster, duty)
  flags = flagged(roster, duty.date, roster.night(duty.date))
  flags_left = flagged(roster, duty.date, replacement.night_after(roster))
  StandIn {
    replacement,
    clears: flags.filter(system => not flags_left.has(system)),
    flags_left,
    in_a_row: run_through(roster, person.id, duty.date).nights(),
    in_month: tally(roster, person.id, duty.date.year_month()).nights + 1,
  }
}

spec fn is_harmless_order(it: Replacement, stand_in: PersonId, roster: Roster, duty: Duty) -> Bool {
  it == Replacement { duty, stand_in, seen: roster.night(duty.date).order, order: it.order }
    and is_reordering(it.order, it.seen.placing(stand_in, duty.place))
    and harms_nothing(roster, duty.date, it.night_after(roster))
}

// This is none if every order would harm a system.
fn best_replacement(stand_in: PersonId, roster: Roster, duty: Duty) -> Replacement? {
  claim if result is some(best) {
    is_harmless_order(best, stand_in, roster, duty)
  } else {
    every other: Replacement { not is_harmless_order(other, stand_in, roster, duty) }
  }

  seen = roster.night(duty.date).order
  orders = seen.placing(stand_in, duty.place).reorderings()
  possible = orders.map(order => Replacement { duty, stand_in, seen, order })
  harmless = possible.filter(it => is_harmless(roster, duty.date, it.night_after(roster)))
  harmless.min_by(it => rank_of(it, roster))
}

// The best order has the fewest flags, then moves the fewest others, and then calls the stand-in
// earliest.
fn rank_of(replacement: Replacement, roster: Roster) -> (Int, Int, Int) {
  Replacement { duty, stand_in, seen, order } = replacement
  moved = Place.all.count(place => place != duty.place and order.at(place) != seen.at(place))
  called_at = if order.first == stand_in { 1 } else if order.second == stand_in { 2 } else { 3 }
  (flagged(roster, duty.date, replacement.night_after(roster)).size, moved, called_at)
}

pub data RuledOut { key person: PersonId, obstacle: Obstacle }

// The rest of the team, apart from the person who needs cover.
pub fn ruled_out(roster: Roster, duty: Duty) -> List<RuledOut> {
  roster.people.filter_map(person => {
    if person.id == duty.person { return none }
    RuledOut { person: person.id, obstacle: try first_obstacle(person, roster, duty) }
  })
}

fn first_obstacle(person: Person, roster: Roster, duty: Duty) -> Obstacle? {
  if personal_obstacle(person, roster, duty.date) is some(obstacle) { return obstacle }
  if best_replacement(person.id, roster, duty) is none { Obstacle.harm } else { none }
}
