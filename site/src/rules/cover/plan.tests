import ../fixtures { drawn_week, march, put_on_call, send_away, starred_team }
import ../night { Place }
import ../team { SystemId }

const month = march(1).year_month()

test "a night's second absence is covered though the first step has moved them" {
  var roster = starred_team("Ana★, Bruno, Carla, Davi, Elisa")
  put_on_call(edit roster, 10, ["Bruno", "Carla", "Ana"])
  for name in ["Bruno", "Carla"] { send_away(edit roster, name, 10, 10) }

  // Davi knows only Cards, so the one order that clears both systems puts Carla last.
  roster.save_system(System { id: SystemId(0), name: "Cards", usual_limit: 0 })
  roster.people[3].knows = [roster.systems[1].id]
  expect Plan(roster, month, march(1)).accept(edit roster, march(1))
  expect roster.called(roster.night(march(10))).map(it => it.name) == ["Davi", "Ana", "Elisa"]
}

test "a plan is the same as choosing each absence's first stand-in by hand" (seed: u32) {
  start = drawn_week(seed)
  var by_hand = copy start, steps = List<(Int, PersonId, PersonId?)>()
  for day in 27..=31 {
    date = march(day)
    for person in start.called(start.night(date)).filter(it => it.is_away(date)) {
      place = Place.all.filter(it => by_hand.night(date).order.at(it) == person.id)[0]
      found = stand_ins(by_hand, Duty { person: person.id, date, place }, march(27))
      steps.push((day, person.id, found.first().map(it => it.replacement.stand_in)))
      if found.first() is some(best) {
        by_hand.change_night(date, night => night.order = best.replacement.order)
      }
    }
  }

  plan = Plan(start, month, march(27))
  var as_shown = copy start, accepted = copy start
  for shown in plan.nights() {
    as_shown.change_night(shown.date, night => night.order = shown.order)
  }

  expect plan.accept(edit accepted, march(27))
  expect accepted == by_hand and accepted == as_shown
  expect steps == plan.nights().flat_map(shown => {
    shown.steps.map(step => (Int(shown.date.day), step.absence.person, step.stand_in))
  })
}

test "a plan is refused after any change to the roster, or once any night has ended" {
  var roster = starred_team("Ana★, Bruno★")
  put_on_call(edit roster, 10, ["Ana"])
  send_away(edit roster, "Ana", 10, 10)
  plan = Plan(roster, month, march(1))
  expect not plan.accept(edit roster, march(2))
  roster.people[0].phone = "0101"
  expect not plan.accept(edit roster, march(1))
  expect roster.nights == plan.before.nights and roster.people[0].phone == "0101"
}
