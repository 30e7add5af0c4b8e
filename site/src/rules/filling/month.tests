import ../fixtures {
  ana, bruno, carla, davi, id_of, march, put_on_call, roster_with, send_away, starred_team, trainee,
}
import ../flags { flagged }
import ../night { Place }
import ../tally { tally }
import ../team { Person, System, SystemId }
import ./helpers { is_on_call, month, would_have_in_a_row }

// These days are crowded around the month's end, so that the chosen nights often meet.
type LateDay = Int where 24 <= it <= 34

fn days_in_march(roster: Roster, person: Person) -> List<Int> {
  dates = dates_of(month)
  dates.filter(date => roster.night(date).order.has(person.id)).map(date => Int(date.day))
}

fn is_anyone_left(roster: Roster, day: Int, within: Int) -> Bool {
  roster.people.any(person => {
    not is_on_call(roster, person, day) and not would_have_in_a_row(roster, person, day, within + 1)
  })
}

// Only Davi knows anything, so filling wants him on every night.
fn with_one_expert(his_days: [Int]) -> Roster {
  var roster = Roster { ..roster_with([]), people: [davi] }
  for _ in 0..6 { roster.save_person(Person { ..carla, id: PersonId(0) }) }
  for day in his_days { put_on_call(edit roster, day, ["–", "–", "Davi"]) }
  roster
}

fn is_expert_given(day: Int, his_days: [Int]) -> Bool {
  var roster = with_one_expert(his_days)
  fill_month(edit roster, march(day).year_month(), march(day))
  is_on_call(roster, davi, day)
}

// Each group is a number of people, and the systems that they know. They're named A1, A2, B1 and so
// on, and every system but Pix has a limit of 30 minutes.
fn specialists(pix_limit: Int, groups: [(Int, Str)]) -> Roster {
  var roster = Roster {}
  for at, (size, names) in groups {
    var knows = List<SystemId>()
    for name in names.words() {
      knows.push(SystemId(roster.next_id))
      usual_limit = if name == "Pix" { pix_limit } else { 30 }
      roster.save_system(System { id: SystemId(0), name, usual_limit })
    }

    for number in 1..=size {
      name = "{["A", "B", "C"][at]}{number}"
      roster.save_person(Person { id: PersonId(0), name, wait: 10, knows })
    }
  }

  roster
}

fn three_groups_of(size: Int) -> Roster {
  specialists(10, [(size, "Cards ATMs"), (size, "Ledger Boletos"), (size, "Pix")])
}

fn flags_in_march(roster: Roster) -> List<Text> {
  dates_of(month).flat_map(date => {
    flagged(roster, date, roster.night(date)).map(system => "{system.name} on {date.day}")
  })
}

fn groups_called(roster: Roster, day: Int) -> Text {
  roster.called(roster.night(march(day))).map(person => person.name.first_bytes(1)).join("")
}

test "the gaps are filled in an order that has no flags" {
  var roster = roster_with([])
  put_on_call(edit roster, 31, ["–", "Carla"])
  roster.change_night(march(31), night => night.has_month_end = true)
  fill_month(edit roster, month, march(31))
  expect roster.night(march(31)).order.people() == [davi.id, carla.id, ana.id]
}

test "a team of equals shares the month evenly, with no two nights in a row" {
  var roster = Roster { ..roster_with([]), people: [] }
  for _ in 0..9 { roster.save_person(Person { ..davi, id: PersonId(0) }) }
  fill_month(edit roster, month, march(1))
  for person in roster.people {
    expect tally(roster, person.id, month).nights is 10 | 11
    for day in 1..31 {
      expect not (is_on_call(roster, person, day) and is_on_call(roster, person, day + 1))
    }
  }
}

test "nine people who all know the only system share its first calls" {
  var roster = starred_team("A★, B★, C★, D★, E★, F★, G★, H★, I★")
  fill_month(edit roster, month, march(1))
  tallies = roster.people.map(person => tally(roster, person.id, month))
  expect tallies.map(it => it.nights).sorted() == [10, 10, 10, 10, 10, 10, 11, 11, 11]
  expect tallies.map(it => it.first).sorted() == [3, 3, 3, 3, 3, 4, 4, 4, 4]
}

test "the only expert isn't given a third night in a row, though that leaves flags" {
  var roster = with_one_expert([])
  fill_month(edit roster, month, march(28))
  expect [28, 29, 30, 31].map(day => is_on_call(roster, davi, day)) == [true, true, false, true]
}

test "nights in a row are counted across the edges of the month" {
  expect not is_expert_given(1, [-1, 0])
  expect not is_expert_given(2, [0, 1])
  expect not is_expert_given(30, [31, 32])
  expect not is_expert_given(31, [32, 33])
  expect is_expert_given(1, [0]) and is_expert_given(31, [32])
}

test "nights in a row are counted across the turn of the year" {
  new_year = 307
  expect march(new_year) == Date { year: 2028, month: 1, day: 1 }
  expect not is_expert_given(new_year, [new_year - 2, new_year - 1])
  expect not is_expert_given(new_year + 1, [new_year - 1, new_year])
  expect is_expert_given(new_year, [new_year - 1])
}

test "the nights that someone is already chosen for count, after a date as well as before it" {
  expect not is_expert_given(10, [8, 9])
  expect not is_expert_given(10, [9, 11])
  expect not is_expert_given(10, [11, 12])
}

test "a night off ends a run" {
  expect is_expert_given(10, [7, 9, 12, 13])
  expect is_expert_given(10, [7, 8, 11, 13])
}

test "a third night in a row is given sooner than leave a place empty" {
  var roster = roster_with([])
  for day in [29, 30] { put_on_call(edit roster, day, ["Ana", "Davi"]) }
  fill_month(edit roster, month, march(31))
  order = roster.night(march(31)).order
  expect order.empty_places() == [] and order.has(bruno.id) and order.has(carla.id)
}

test "the only expert of four gets nights off, though that leaves flags" {
  var roster = starred_team("Ana★, Bruno, Carla, Davi")
  fill_month(edit roster, month, march(1))
  for person in roster.people {
    days = days_in_march(roster, person)
    for at in 3..days.size { expect days[at] - days[at - 3] > 3 }
  }

  expect days_in_march(roster, roster.people[0]).size <= 24
  dates = dates_of(month)
  expect dates.count(date => not flagged(roster, date, roster.night(date)).is_empty()) >= 7
}

test "a place is left empty sooner than go over the limit, counting February's nights" {
  var roster = starred_team("Ana★")
  for day in [-1, 0] { put_on_call(edit roster, day, ["Ana"]) }
  var strict = Roster { ..roster, run_limit: 1 }
  fill_month(edit roster, month, march(1))
  expect days_in_march(roster, roster.people[0]) == List
    .filled_by(31, at => at + 1)
    .filter(day => day is not 2 | 6 | 10 | 14 | 18 | 22 | 26 | 30)
  fill_month(edit strict, month, march(1))
  expect days_in_march(strict, strict.people[0]) == List.filled_by(15, at => 2 * at + 2)
}

test "a marked night gets the only expert ahead of the nights before it" {
  var roster = with_one_expert([])
  roster.nights[march(31)] = each(Night { has_month_end: true }, Night { is_holiday: true })
  fill_month(edit roster, month, march(29))
  expect [29, 30, 31].map(day => is_on_call(roster, davi, day)) == [true, false, true]
}

test "a first call that looks as good isn't kept if it would make the second late" {
  var roster = Roster { ..roster_with([]), people: [bruno, ana] }
  fill_month(edit roster, month, march(31))
  expect roster.night(march(31)).order.people() == [ana.id, bruno.id]
}

test "whoever had last night is spared, though the others have had more nights" {
  var roster = Roster { ..roster_with([]), systems: [] }
  for day in [1, 3] { put_on_call(edit roster, day, ["Bruno", "Carla", "Davi"]) }
  put_on_call(edit roster, 30, ["Ana"])
  fill_month(edit roster, month, march(31))
  expect roster.night(march(31)).order.people() == [carla.id, bruno.id, davi.id]
}

test "with nobody to call on, nothing changes" {
  var roster = Roster {}
  fill_month(edit roster, month, march(1))
  expect roster == Roster {}
}

test "it only fills empty places to come, and never with a trainee or someone who's away" (
  chosen: List<(time.Day, Place, u8)>,
  tonight: time.Day,
  away: time.Day,
) {
  var before = roster_with([])
  send_away(edit before, "Bruno", away, 31)
  for (day, place, who) in chosen { before.assign(march(day), place, before.people[who % 5].id) }

  var after = copy before
  fill_month(edit after, month, march(tonight))
  for date in dates_of(month) {
    for place in Place.all {
      if date.day < tonight or before.holder(date, place) is not none {
        expect after.holder(date, place) == before.holder(date, place)
      } else if after.holder(date, place) is some(person) {
        expect person != trainee and not person.is_away(date)
      }
    }
  }
}

test "every place is filled within the limit, and a run of three only when nobody rested is left" (
  chosen: List<(LateDay, Place, u8)>,
  tonight: LateDay,
) {
  var before = with_one_expert([])
  before.people.truncate(each(4, 5, 7))
  before.run_limit = each(1, 2, 3, 14)
  for (day, place, who) in chosen {
    before.assign(march(day), place, before.people[who % before.people.size].id)
  }

  var after = copy before
  fill_month(edit after, month, march(tonight))
  for day in tonight..=31 {
    expect after.night(march(day)).order.people().size == 3
      or not is_anyone_left(after, day, before.run_limit)
  }

  for person in after.people {
    for middle in 24..=34 {
      if is_on_call(after, person, middle) and not is_on_call(before, person, middle) {
        expect not would_have_in_a_row(after, person, middle, before.run_limit + 1)
      }

      run = [middle - 1, middle, middle + 1]
      given = run.filter(day => not is_on_call(before, person, day))
      if run.all(day => is_on_call(after, person, day)) and not given.is_empty() {
        expect given.any(day => not is_anyone_left(after, day, 2))
      }
    }
  }
}

test "three groups of specialists get a month with no flags, and share it evenly" {
  (size, fewest_nights) = each((3, 10), (4, 7), (5, 6))
  var roster = three_groups_of(size)
  fill_month(edit roster, month, march(1))
  expect flags_in_march(roster) == []
  nights = roster.people.map(person => days_in_march(roster, person).size)
  expect nights.sum() == 93 and nights.all(it => fewest_nights <= it <= fewest_nights + 1)
}

test "specialists are fitted around a chosen place, and only a night with no expert is flagged" {
  var roster = three_groups_of(3)
  put_on_call(edit roster, 10, ["–", "B1"])
  for name in ["C1", "C2", "C3"] { send_away(edit roster, name, 12, 12) }
  fill_month(edit roster, month, march(1))
  expect flags_in_march(roster) == ["Pix on 12"]
  expect groups_called(roster, 10) == "CBA"
  expect roster.night(march(10)).order.second == id_of(roster, "B1")
}

test "the four who know an urgent system take every first call, in a team of twenty" {
  var roster = specialists(5, [(16, "Cards ATMs"), (4, "Pix")])
  fill_month(edit roster, month, march(1))
  expect flags_in_march(roster) == []
  for day in 1..=31 { expect groups_called(roster, day).starts_with("B") }
}
