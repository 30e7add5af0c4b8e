import ./fixtures { ana, bruno, carla, davi, january, roster_with, trainee }
import ./team { Leave, Person }

const month = YearMonth { year: 2027, month: 1 }

test "the gaps are filled in an order that has no flags" {
  var roster = roster_with([])
  roster.assign(january(31), :second, carla.id)
  roster.change_night(january(31), night => night.has_month_end = true)
  fill_month(edit roster, month, january(31))
  expect roster.night(january(31)).order.people() == [davi.id, carla.id, ana.id]
}

test "a team of equals shares the month evenly, with no two nights in a row" {
  var roster = Roster { ..roster_with([]), people: [] }
  for _ in 0..9 { roster.save_person(Person { ..davi, id: PersonId(0) }) }
  fill_month(edit roster, month, january(1))
  for person in roster.people {
    expect tally(roster, person.id, month).nights is 10 | 11
    expect dates_of(month).all(date => streak(roster, person.id, date, 1) <= 1)
  }
}

test "the only expert isn't given a third night in a row, though that leaves flags" {
  var roster = Roster { ..roster_with([]), people: [davi] }
  for _ in 0..6 { roster.save_person(Person { ..carla, id: PersonId(0) }) }
  fill_month(edit roster, month, january(28))
  expect [28, 29, 30, 31].map(day => roster.night(january(day)).order.has(davi.id))
    == [true, true, false, true]
}

test "with nobody to call on, nothing changes" {
  var roster = Roster {}
  fill_month(edit roster, month, january(1))
  expect roster == Roster {}
}

test "it only fills empty places to come, and never with a trainee or someone who's away" (
  chosen: List<(time.Day, Place, u8)>,
  tonight: time.Day,
  away: time.Day,
) {
  var before = roster_with([])
  before.save_person(Person {
    ..bruno,
    leaves: [Leave { first: january(away), last: january(31) }],
  })

  for (day, place, who) in chosen {
    before.assign(january(day), place, before.people[who % 5].id)
  }

  var after = copy before
  fill_month(edit after, month, january(tonight))
  for date in dates_of(month) {
    for place in Place.all {
      if date.day < tonight or before.holder(date, place) is not none {
        expect after.holder(date, place) == before.holder(date, place)
      } else if after.holder(date, place) is some(person) {
        expect person != trainee and not person.is_away(date)
      }
    }
  }
}
