import time { Day }
import ./example { example_roster }
import ./fixtures { ana, bruno, january, pix, roster_with }
import ./night { Place }
import ./team { Person, PersonId, System, SystemId }

test "other JSON isn't taken for an empty roster" {
  expect read_roster(each("", "[]", `{}`, `{"name": "shopping list"}`)) is none
  expect read_roster(json.encode(Roster {})) == Roster {}
}

test "a roster that contradicts itself is refused" {
  sound = roster_with([(8, [ana, bruno])])
  expect read_roster(json.encode(Roster { ..sound, people: [ana] })) is none
  expect read_roster(json.encode(Roster { ..sound, people: [ana, bruno, ana] })) is none
  expect read_roster(json.encode(Roster { ..sound, leavers: [ana] })) is none
  with_next_id = Person { ..ana, id: PersonId(sound.next_id) }
  expect read_roster(json.encode(Roster { ..sound, leavers: [with_next_id] })) is none
  expect read_roster(json.encode(Roster { ..sound, next_id: 7 })) is none
  expect read_roster(json.encode(sound).replace(`"second":4`, `"second":3`)) is none
}

type Id = Int where 0 <= it <= 20

type Edit =
  | assign(Day, Place, Id)
  | save_person(Id)
  | remove_person(Id)
  | save_system(Id)
  | remove_system(Id)

test "a roster reads back after any edits, even those about someone who has gone" (
  edits: List<Edit>,
) {
  var roster = example_roster(january(8))
  for step in edits {
    match step {
      :assign(day, place, id) => roster.assign(january(day), place, PersonId(id))
      :save_person(id) => {
        seen = copy roster.person(PersonId(id))
        roster.save_person(Person { ..ana, id: PersonId(id) }, seen)
      }
      :remove_person(id) => if copy roster.person(PersonId(id)) is some(seen) {
        roster.remove_person(seen, january(8))
      } else {
        expect roster.remove_person(Person { ..ana, id: PersonId(id) }, january(8)) fails _
      }
      :save_system(id) => {
        seen = copy roster.system(SystemId(id))
        roster.save_system(System { ..pix, id: SystemId(id) }, seen)
      }
      :remove_system(id) => if copy roster.system(SystemId(id)) is some(seen) {
        roster.remove_system(seen)
      } else {
        expect roster.remove_system(System { ..pix, id: SystemId(id) }) fails _
      }
    }
  }

  expect read_roster(json.encode(roster)) == roster
}

test "a backup with a very high next id still reads back once someone is added" {
  high = Roster { ..roster_with([]), next_id: 4_294_967_295 }
  var roster = read_roster(json.encode(high)) else panic("the backup was refused")
  roster.save_person(Person { ..ana, id: PersonId(unsaved_id) })
  expect read_roster(json.encode(roster)) == roster
}

test "the example reads back, whichever night of a leap year it's made on" {
  for day in 366..=731 {
    example = example_roster(january(day))
    expect read_roster(json.encode(example)) == example
  }
}

test "a part that's missing from a backup isn't read as an empty one" {
  part = each("people", "systems", "nights", "next_id")
  text = json.encode(roster_with([]))
  expect read_roster(text) is not none
  expect read_roster(text.replace("\"{part}\":", `"other":`)) is none
}

test "an older backup allows 3 nights in a row, and one with a limit out of range is refused" {
  parts = `"people": [], "systems": [], "nights": {}, "next_id": 1`
  expect read_roster("\{{parts}}")?.run_limit == 3
  expect read_roster("\{{parts}, \"run_limit\": 14}")?.run_limit == 14
  expect read_roster("\{{parts}, \"run_limit\": {each(0, 15)}}") is none
}
