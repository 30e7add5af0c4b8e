// A small team for the tests of the rules.
import random
import time { Date }
import ./night { Place }
import ./roster { Roster }
import ./team { Leave, Person, PersonId, System, SystemId }

// The days run on past the month's edges, so 0 is 31 December, and 32 is 1 February.
pub fn january(day: Int) -> Date {
  Date { year: 2027, month: 1, day: 1 }.plus_days(day - 1) else panic("that's off the calendar")
}

pub fn march(day: Int) -> Date { january(59 + day) }

pub const pix = System { id: SystemId(1), name: "Pix", usual_limit: 5, holiday_limit: 0 }

pub const ledger = System {
  id: SystemId(2),
  name: "Ledger",
  usual_limit: 20,
  month_end_limit: 10,
  holiday_limit: 60,
}

// No two sets of waits add up to the same number, so a wrong sum can't pass for the right one.
pub const ana = Person { id: PersonId(3), name: "Ana", wait: 5, knows: [pix.id] }
pub const bruno = Person { id: PersonId(4), name: "Bruno", wait: 11, knows: [ledger.id] }
pub const carla = Person { id: PersonId(5), name: "Carla", wait: 20 }
pub const davi = Person { id: PersonId(6), name: "Davi", wait: 2, knows: [pix.id, ledger.id] }

pub const trainee = Person {
  id: PersonId(7),
  name: "Téo",
  wait: 1,
  knows: [pix.id, ledger.id],
  is_shadowing: true,
}

// The whole team, with the call order of some nights in January.
pub fn roster_with(nights: [(Int, List<Person>)]) -> Roster {
  var roster = Roster {
    people: [ana, bruno, carla, davi, trainee],
    systems: [pix, ledger],
    next_id: 8,
  }

  for (day, called) in nights {
    for at, person in called { roster.assign(january(day), Place.all[at], person.id) }
  }

  roster
}

// A team such as "Ana★, Bruno", in the order added. A star marks an expert on Pix, which is the
// only system. Its limit is 10 minutes, and so is every wait.
pub fn starred_team(names: Str) -> Roster {
  var roster = Roster { systems: [System { id: pix.id, name: "Pix", usual_limit: 10 }], next_id: 2 }
  for entry in names.split_text(", ") {
    knows: List<SystemId> = if entry.ends_with("★") { [pix.id] } else { [] }
    roster.save_person(Person { id: PersonId(0), name: entry.replace("★", ""), wait: 10, knows })
  }

  roster
}

fn position(roster: Roster, name: Str) -> Int {
  roster.people.find_where(person => person.name == name) else panic("nobody has this name")
}

pub fn id_of(roster: Roster, name: Str) -> PersonId { roster.people[position(roster, name)].id }

// The days of this and `send_away` are in March. A dash skips a place.
pub fn put_on_call(edit roster: Roster, day: Int, names: [Str]) {
  for at, name in names {
    if name != "–" {
      roster.assign(march(day), Place.all[at], id_of(roster, name))
    }
  }
}

pub fn send_away(edit roster: Roster, name: Str, first: Int, last: Int) {
  at = position(roster, name)
  roster.people[at].leaves.push(Leave { first: march(first), last: march(last) })
}

// A team with three systems, whose nights and time away run from 26 March into April.
pub fn drawn_week(seed: u32) -> Roster {
  var rng = random.new(seed)
  var roster = Roster { run_limit: 1 + rng.below(4) }
  for name in ["Pix", "Cards", "Ledger"] {
    usual_limit = 5 * rng.below(5)
    roster.save_system(System { id: SystemId(0), name, usual_limit, holiday_limit: 5 })
  }

  for at in 0..3 + rng.below(8) {
    roster.save_person(Person {
      id: PersonId(0),
      name: "{at}",
      wait: 5 + 5 * rng.below(3),
      knows: roster.systems.map(system => system.id).filter(_ => rng.below(2) == 0),
      is_shadowing: rng.below(6) == 0,
    })

    first = 26 + rng.below(8)
    send_away(edit roster, "{at}", first, first + rng.below(4))
  }

  for day in 26..=33 {
    if rng.below(4) == 0 {
      roster.change_night(march(day), night => night.is_holiday = true)
    }

    for place in Place.all {
      person = roster.people[rng.below(roster.people.size)].id
      if rng.below(6) > 0 { roster.assign(march(day), place, person) }
    }
  }

  roster
}
