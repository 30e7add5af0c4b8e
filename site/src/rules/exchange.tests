import ./fixtures { ana, bruno, carla, davi, january, roster_with, trainee }
import ./team { Leave, Person }

// On the 8th, nobody knows Pix. On the 12th, Davi covers everything, so Ana can be spared.
fn start() -> Roster { roster_with([(8, [carla, bruno]), (12, [davi, ana])]) }

const carla_for_ana = Exchange {
  here: Duty { person: carla.id, date: january(8), place: :first },
  there: Duty { person: ana.id, date: january(12), place: :second },
}

test "each person takes the other's place, and it can't be done twice" {
  var roster = start()
  expect carla_for_ana.make(edit roster, january(8))
  expect roster == roster_with([(8, [ana, bruno]), (12, [davi, carla])])
  expect not carla_for_ana.make(edit roster, january(8))
}

test "a night that's over can't be exchanged" {
  expect not carla_for_ana.is_allowed(start(), january(9))
}

test "a flag isn't moved to the other night" {
  roster = roster_with([(8, [carla, bruno]), (12, [trainee, ana])])
  expect not carla_for_ana.is_allowed(roster, january(8))
}

test "a system that's late on the other night doesn't lose its expert" {
  roster = roster_with([(8, [carla, bruno]), (12, [bruno, ana])])
  expect not carla_for_ana.is_allowed(roster, january(8))
}

test "a system that's late on the other night doesn't get later" {
  roster = roster_with([(8, [carla, davi]), (12, [trainee, bruno, ana])])
  there = Duty { person: trainee.id, date: january(12), place: :first }
  expect not Exchange { ..carla_for_ana, there }.is_allowed(roster, january(8))
}

test "nobody is moved to a night when they're away" {
  (person, day) = each((ana, 8), (carla, 12))
  var roster = start()
  roster.save_person(
    Person { ..person, leaves: [Leave { first: january(day), last: january(day) }] },
    seen: person,
  )

  expect not carla_for_ana.is_allowed(roster, january(8))
}

test "nobody is moved to a night that they already have" {
  roster = roster_with([(8, [carla, bruno]), (12, [davi, ana, carla])])
  expect not carla_for_ana.is_allowed(roster, january(8))
}

test "nights in different months can't be exchanged, even if both are in a January" {
  day = each(32, 365 + 12)
  roster = roster_with([(8, [carla, bruno]), (day, [davi, ana])])
  there = Duty { ..carla_for_ana.there, date: january(day) }
  expect not Exchange { ..carla_for_ana, there }.is_allowed(roster, january(8))
}

test "an exchange isn't made if it would put either person over the limit on nights in a row" {
  (person, days) = each((ana, [6, 7, 9]), (carla, [11, 13, 14]))
  var roster = start()
  for day in days { roster.assign(january(day), :third, person.id) }
  expect not carla_for_ana.make(edit roster, january(8))
  roster.run_limit = 4
  expect carla_for_ana.make(edit roster, january(8))
}

test "people who are over the limit can still swap places within a night" {
  roster = Roster { ..roster_with([(8, [carla, ana]), (9, [carla, ana])]), run_limit: 1 }
  there = Duty { ..carla_for_ana.there, date: january(8) }
  expect Exchange { ..carla_for_ana, there }.is_allowed(roster, january(8))
}
