// Finds an off-duty expert for the operator to try, once everyone on call has been rung.
import time { Date }
import ./roster { Roster, is_sound, works }
import ./tally { tally }
import ./team { Person, SystemId }

spec fn could_be_tried(person: Person, roster: Roster, system: SystemId, date: Date) -> Bool {
  person.knows.has(system)
    and not person.is_shadowing
    and not person.is_away(date)
    and not works(roster, person.id, date)
}

spec fn nights_that_month(person: Person, roster: Roster, date: Date) -> Int {
  tally(roster, person.id, date.year_month()).nights
}

// Of those who could be tried, nobody has fewer nights, and nobody who was added earlier has as
// few.
spec fn is_first_choice(at: Int, roster: Roster, system: SystemId, date: Date) -> Bool {
  chosen = roster.people.get(at) else return false
  fewest = nights_that_month(chosen, roster, date)
  could_be_tried(chosen, roster, system, date) and every other_at, other in roster.people {
    if could_be_tried(other, roster, system, date) {
      nights = nights_that_month(other, roster, date)
      fewest < nights or (fewest == nights and at <= other_at)
    }
  }
}

pub fn someone_to_try(roster: Roster, system: SystemId, date: Date) -> Person? {
  claim if result is some(named) {
    any at, person in roster.people {
      person == named and is_first_choice(at, roster, system, date)
    }
  } else {
    every person in roster.people { not could_be_tried(person, roster, system, date) }
  }

  // Nobody is woken while they're away, or once they've left the team.
  claim if result is some(named) {
    every leave in named.leaves { date < leave.first or leave.last < date }
  }

  claim if result is some(named) and is_sound(roster) {
    roster.person(named.id) == named and not roster.has_left(named.id)
  }

  order = roster.night(date).order
  off_duty = roster.people.filter(it => it.can_fix(system, date) and not order.has(it.id))

  // A tie goes to the earliest in the list, who was added to the team first.
  off_duty.min_by(person => tally(roster, person.id, date.year_month()).nights)
}
