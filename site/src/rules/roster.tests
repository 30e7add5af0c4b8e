import ./fixtures { ana, bruno, carla, davi, january, ledger, pix, roster_with }

test "people are called in the night's order, and not the team's" {
  roster = roster_with([(8, [carla, ana, bruno])])
  expect roster.called(roster.night(january(8))) == [carla, ana, bruno]
}

test "someone who's removed leaves every night, and their id isn't used again" {
  var roster = roster_with([(8, [ana, bruno]), (9, [bruno, ana])])
  roster.remove_person(ana)
  roster.save_person(ana)
  expect roster.people.last()?.id == PersonId(8)
  expect roster.night(january(8)).order.empty_places() == [:first, :third]
  expect roster.night(january(9)).order.people() == [bruno.id]
}

test "nobody knows a system that's been removed" {
  var roster = roster_with([])
  roster.remove_system(pix)
  expect roster.person(davi.id)?.knows == [ledger.id]
}

test "learning a system twice and forgetting it once leaves it forgotten" {
  var roster = roster_with([])
  roster.set_knows(ana.id, pix.id, true)
  roster.set_knows(ana.id, pix.id, false)
  expect roster.person(ana.id)?.knows == []
}

test "nobody knows a new system, though a backup said that they knew its id" {
  var roster = roster_with([])
  roster.people[0].knows.push(SystemId(roster.next_id))
  roster.save_system(System { ..ledger, id: SystemId(0) })
  expect roster.people[0] == ana
}
