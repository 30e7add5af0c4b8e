import ../fixtures { march, put_on_call, send_away, starred_team }
import ../night { Place }

fn places(roster: Roster, tonight: Int) -> List<(Int, Place)> {
  absences(roster, march(1).year_month(), march(tonight)).map(it => (it.date.day, it.place))
}

test "absences are this month's from tonight on, by date and then in call order" {
  var roster = starred_team("Ana★, Bruno, Carla")
  for day in [32, 12, 10, 9] { put_on_call(edit roster, day, ["Bruno", "Carla", "Ana"]) }
  expect places(roster, 10) == []
  send_away(edit roster, "Ana", 9, 32)
  send_away(edit roster, "Bruno", 10, 11)
  expect places(roster, 10) == [(10, :first), (10, :third), (12, :third)]
}

test "a trainee can be absent, and a leaver can't" {
  var roster = starred_team("Ana★, João")
  roster.people[1].is_shadowing = true
  put_on_call(edit roster, 10, ["Ana", "João"])
  for name in ["Ana", "João"] { send_away(edit roster, name, 10, 10) }
  roster.remove_person(copy roster.people[0], march(11))
  expect places(roster, 10) == [(10, :second)]
}
