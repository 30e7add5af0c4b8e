// Reads a roster from text that someone may have edited by hand.
import json { RawJson }
import ./roster { Roster, are_ids_sound, has_no_strangers, is_sound }
import ./team { unsaved_id }

// Every field of a roster has a default, so without this any JSON object would pass for an empty
// one.
data Required { people: RawJson, systems: RawJson, nights: RawJson, next_id: Int }
Required is json.Json

pub fn read_roster(text: Str) -> Roster? {
  claim if result is some(found) { is_sound(found) }
  claim if json.try_decode<Required>(text) is not none
      and json.try_decode<Roster>(text) is some(found)
      and is_sound(found) {
    result == found
  }

  _ = try json.try_decode<Required>(text)
  roster = try json.try_decode<Roster>(text)
  if has_sound_ids(roster) and calls_no_stranger(roster) { roster } else { none }
}

fn has_sound_ids(roster: Roster) -> Bool {
  claim result == are_ids_sound(roster.people + roster.leavers, roster.systems, roster.next_id)

  people = roster.people + roster.leavers
  ids = people.map(person => Int(person.id)) + roster.systems.map(system => Int(system.id))
  if Set.of(ids).size < ids.size or roster.next_id <= unsaved_id { return false }
  ids.all(id => unsaved_id < id < roster.next_id)
}

fn calls_no_stranger(roster: Roster) -> Bool {
  claim result == has_no_strangers(roster)

  roster.nights.all(
    (_, night) => night.order.people().all(id => roster.person_or_leaver(id) is not none)
  )
}
