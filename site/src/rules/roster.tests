import ./fixtures { ana, bruno, carla, davi, january, ledger, pix, roster_with }

test "people are called in the night's order, and not the team's" {
  roster = roster_with([(8, [carla, ana, bruno])])
  expect roster.called(roster.night(january(8))) == [carla, ana, bruno]
}

test "someone who's removed leaves every night from tonight on, and their id isn't used again" {
  var roster = roster_with([(7, [ana, bruno]), (8, [ana, bruno]), (9, [bruno, ana])])
  roster.remove_person(ana, january(8))
  roster.save_person(ana)
  expect roster.people.last()?.id == PersonId(8)
  expect roster.called(roster.night(january(7))) == [ana, bruno]
  expect roster.night(january(8)).order.empty_places() == [:first, :third]
  expect roster.night(january(9)).order.people() == [bruno.id]
}

test "a leaver can't be chosen or edited, even for a night that's over" {
  var roster = roster_with([(7, [ana])])
  roster.remove_person(ana, january(8))
  before = copy roster
  roster.assign(january(each(6, 9)), :first, ana.id)
  roster.set_knows(ana.id, pix.id, false)
  expect roster.save_person(Person { ..ana, wait: 1 }, seen: ana) fails _
  expect roster == before
}

test "nothing is kept of someone who leaves before they've had a night" {
  var roster = roster_with([(8, [ana])])
  roster.remove_person(ana, january(8))
  expect roster.leavers == []
}

test "nobody knows a system that's been removed" {
  var roster = roster_with([])
  roster.remove_system(pix)
  expect roster.person(davi.id)?.knows == [ledger.id]
}

test "learning a system twice and forgetting it once leaves it forgotten" {
  var roster = roster_with([])
  roster.set_knows(ana.id, pix.id, true)
  roster.set_knows(ana.id, pix.id, false)
  expect roster.person(ana.id)?.knows == []
}

test "nobody knows a new system, though a backup said that they knew its id" {
  var roster = roster_with([(7, [ana])])
  roster.people[0].knows.push(SystemId(roster.next_id))
  if each(false, true) { roster.remove_person(copy roster.people[0], january(8)) }
  roster.save_system(System { ..ledger, id: SystemId(0) })
  expect roster.holder(january(7), :first) == ana
}
