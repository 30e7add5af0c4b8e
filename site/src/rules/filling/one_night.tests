// These compare a filled night with every other choice and order, on drawn teams.
import random
import ../fixtures { march, roster_with }
import ../tally { tally }
import ../team { Leave, PersonId, System, SystemId }
import ./helpers { is_on_call, month, would_have_in_a_row }
import ./month as filling { fill_month }

type TeamSize = Int where 3 <= it <= 10
type SmallTeam = Int where 1 <= it <= 12

// The seed decides each person's wait and skills, and who had which nights before 31 March.
fn drawn_roster(seed: u32, team_size: Int) -> Roster {
  var rng = random.new(seed), roster = Roster { ..roster_with([]), people: [] }
  for _ in 0..team_size {
    knows = roster.systems.map(system => system.id).filter(_ => rng.below(2) == 0)
    roster.save_person(Person { id: PersonId(0), name: "Ana", wait: 1 + rng.below(8), knows })
  }

  for day in [16, 18, 20, 22, 24, 26, 29, 30] {
    for place in Place.all {
      roster.assign(march(day), place, roster.people[rng.below(team_size)].id)
    }
  }

  roster
}

// How good a call order for the 31st is: its third nights in a row, its flags and its load.
fn standing(roster: Roster, called: [Person]) -> (Int, Int, Int) {
  var night = Night {}, third_nights = 0, load = 0
  for at, person in called {
    night = night.placing(person.id, Place.all[at])
    load += tally(roster, person.id, month).nights
    if is_on_call(roster, person, 30) { load += 3 }
    if is_on_call(roster, person, 30) and is_on_call(roster, person, 29) {
      third_nights += 1
      load += 3
    }
  }

  (third_nights, flagged(roster, march(31), night).size, load)
}

// The team is in groups that know the same few systems, so a night often needs one of each group,
// in one order. It has trainees, time away, marks and chosen places from 27 March on.
fn drawn_specialists(seed: u32, team_size: Int) -> Roster {
  var rng = random.new(seed)
  var roster = Roster { run_limit: 1 + rng.below(4) }
  groups = 2 + rng.below(3)
  for group in 0..groups {
    var knows = List<SystemId>()
    for _ in 0..1 + rng.below(3) {
      knows.push(SystemId(roster.next_id))
      (usual_limit, holiday_limit) = ([0, 10, 10, 20, 30, 30][rng.below(6)], 10 * rng.below(4))
      roster.save_system(System { id: SystemId(0), name: "Pix", usual_limit, holiday_limit })
    }

    while roster.people.size < team_size * (group + 1) / groups {
      away = march(29 + rng.below(20))
      roster.save_person(Person {
        id: PersonId(0),
        name: "Ana",
        wait: [5, 10, 10, 10, 10, 15][rng.below(6)],
        knows: roster.systems.map(it => it.id).filter(id => knows.has(id) != (rng.below(20) == 0)),
        is_shadowing: rng.below(20) == 0,
        leaves: [Leave { first: away, last: away }],
      })
    }
  }

  for day in 27..=33 {
    roster.nights[march(day)] = Night { is_holiday: rng.below(5) == 0 }
    for place in Place.all {
      person = roster.people[rng.below(team_size)].id
      if rng.below(if 29 <= day <= 31 { 8 } else { 2 }) == 0 {
        roster.assign(march(day), place, person)
      }
    }
  }

  roster
}

// Every way to give these places to different ones of these people.
fn every_filling(night: Night, places: [Place], people: [PersonId]) -> List<Night> {
  place = places.first() else return [night]
  people.flat_map(person => {
    every_filling(night.placing(person, place), places[1..], people.filter(it => it != person))
  })
}

fn expect_fewest_flags(before: Roster) {
  var after = copy before
  fill_month(edit after, month, march(29))
  for day in 29..=31 {
    (date, night) = (march(day), after.night(march(day)))
    flags = flagged(after, date, night).size
    if flags == 0 { continue }
    choices = after.people.filter(person => {
      if is_on_call(after, person, day) { return not is_on_call(before, person, day) }
      not person.is_shadowing
        and not person.is_away(date)
        and not would_have_in_a_row(after, person, day, min(3, after.run_limit + 1))
    })

    places = Place.all.filter(place => night.order.at(place) != before.night(date).order.at(place))
    for other in every_filling(before.night(date), places, choices.map(person => person.id)) {
      expect flagged(after, date, other).size >= flags
    }
  }
}

test "no call order that's as good begins with someone who has had fewer first calls" (
  seed: u32,
  team_size: TeamSize,
) {
  var before = drawn_roster(seed, team_size)
  kept = before.people[0].id
  place_kept: Place? = each(none, Place.second, Place.third)
  if place_kept is some(place) { before.assign(march(31), place, kept) }
  var after = copy before
  fill_month(edit after, month, march(31))
  chosen = after.called(after.night(march(31)))
  chosen_standing = standing(before, chosen)
  for first in before.people {
    if tally(before, first.id, month).first >= tally(before, chosen[0].id, month).first { continue }
    for second in before.people.filter(it => it != first) {
      for third in before.people.filter(it => it != first and it != second) {
        other = [first, second, third]
        if place_kept is some(place) and other[Int(place)].id != kept { continue }
        expect standing(before, other) != chosen_standing
      }
    }
  }
}

test "no call order is better in third nights, then flags, and then load" (
  seed: u32,
  team_size: TeamSize,
) {
  set_time_limit(120s)
  before = drawn_roster(seed, team_size)
  var after = copy before
  fill_month(edit after, month, march(31))
  chosen = standing(before, after.called(after.night(march(31))))
  for other in every_filling(Night {}, Place.all, before.people.map(person => person.id)) {
    expect standing(before, before.called(other)) >= chosen
  }
}

test "no other choice or order for a night's filled places has fewer flags" (
  seed: u32,
  team_size: SmallTeam,
) {
  set_time_limit(120s)
  expect_fewest_flags(drawn_specialists(seed, team_size))
}

test "in a team of thirty too, no other choice or order has fewer flags" {
  set_time_limit(120s)
  expect_fewest_flags(drawn_specialists(u32(each(0..40)), 30))
}
