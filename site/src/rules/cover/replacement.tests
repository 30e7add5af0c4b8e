import ../fixtures { id_of, march, put_on_call, send_away, starred_team }

// Carla's wait is too long for her to be called before Ana.
fn start() -> Roster {
  var roster = starred_team("Ana★, Bruno, Carla, Davi")
  roster.people[2].wait = 15
  put_on_call(edit roster, 10, ["Bruno", "Ana"])
  roster
}

fn carla_for_bruno() -> Replacement {
  roster = start()
  Replacement {
    duty: Duty { person: id_of(roster, "Bruno"), date: march(10), place: :first },
    stand_in: id_of(roster, "Carla"),
    seen: roster.night(march(10)).order,
    order: CallOrder { first: id_of(roster, "Ana"), second: id_of(roster, "Carla") },
  }
}

test "the night gets its new order and keeps its marks, and it can't be done twice" {
  var roster = start()
  roster.change_night(march(10), night => night.is_holiday = true)
  var expected = copy roster
  put_on_call(edit expected, 10, ["Ana", "Carla"])
  expect carla_for_bruno().make(edit roster, march(10))
  expect not carla_for_bruno().make(edit roster, march(10))
  expect roster == expected
}

test "a night that's over can't be covered" {
  expect not carla_for_bruno().is_allowed(start(), march(11))
}

type Upset = away | shadowing | long_run | harm | reordered | joined | stand_in_left | holder_left

test "a replacement that has gone stale is refused, and changes nothing" {
  var roster = start()
  match each(Upset.all) {
    :away => send_away(edit roster, "Carla", 10, 10)
    :shadowing => roster.people[2].is_shadowing = true
    :long_run => {
      for day in [8, 9, 11] { put_on_call(edit roster, day, ["Carla"]) }
    }
    :harm => {
      roster.people[0].knows = []
      roster.people[1].knows = [roster.systems[0].id]
    }
    :reordered => put_on_call(edit roster, 10, ["–", "–", "Ana"])
    :joined => put_on_call(edit roster, 10, ["–", "–", "Davi"])
    :stand_in_left => roster.remove_person(copy roster.people[2], march(11))
    :holder_left => roster.remove_person(copy roster.people[1], march(11))
  }

  before = copy roster
  expect not carla_for_bruno().make(edit roster, march(10))
  expect roster == before
}

test "the new order can't use an empty place, drop anyone or bring anyone else" {
  (ana, carla, davi) = (id_of(start(), "Ana"), id_of(start(), "Carla"), id_of(start(), "Davi"))
  order = each(
    CallOrder { first: ana, third: carla },
    CallOrder { first: ana },
    CallOrder { first: ana, second: davi },
  )

  expect not Replacement { ..carla_for_bruno(), order }.is_allowed(start(), march(10))
}
