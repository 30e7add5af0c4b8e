import ./fixtures { march, pix, put_on_call, send_away, starred_team }

fn named(roster: Roster, day: Int) -> Text? { someone_to_try(roster, pix.id, march(day))?.name }

test "a night in any place counts, and a tie goes to whoever was added first" {
  var roster = starred_team("Zé★, Bruno, Ana★, Carla")
  expect named(roster, 10) == "Zé"
  put_on_call(edit roster, 20, ["Bruno", "Carla", "Zé"])
  expect named(roster, 10) == "Ana"
  put_on_call(edit roster, 2, ["Ana"])
  expect named(roster, 10) == "Zé"
}

test "only the nights of that night's own month count, and not those of another year's" {
  var roster = starred_team("Ana★, Carla★")
  for day in [0, 32, 376] { put_on_call(edit roster, day, ["Ana"]) }
  expect [-1, 1, 31, 33].map(day => named(roster, day)) == ["Carla", "Ana", "Ana", "Carla"]
}

test "nobody is named who's on call, away or shadowing, or who has left" {
  var roster = starred_team("Ana★, Bruno★, Carla★, Davi★, Elisa")
  put_on_call(edit roster, 10, ["Ana"])
  send_away(edit roster, "Bruno", 10, 10)
  roster.people[2].is_shadowing = true
  put_on_call(edit roster, 5, ["Davi"])
  expect named(roster, 10) == "Davi"
  roster.remove_person(copy roster.people[3], march(11))
  expect roster.leavers.size == 1 and named(roster, 10) is none
}

test "someone at the limit on nights in a row is still named" {
  var roster = starred_team("Ana★")
  for day in 7..=9 { put_on_call(edit roster, day, ["Ana"]) }
  expect named(roster, 10) == "Ana"
}

expect named(Roster {}, 10) is none
