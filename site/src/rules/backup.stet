// Reads a roster from text that someone may have edited by hand.
import json
import ./roster { Roster }
import ./team { unsaved_id }

// Every field of a roster has a default, so without this any JSON object would pass for an empty
// one.
data Required { next_id: u32 }
Required is json.Json

pub fn read_roster(text: Str) -> Roster? {
  _ = try json.try_decode<Required>(text)
  roster = try json.try_decode<Roster>(text)
  if has_sound_ids(roster) and calls_only_its_team(roster) { roster } else { none }
}

fn has_sound_ids(roster: Roster) -> Bool {
  ids = roster.people.map(person => Int(person.id)) + roster.systems.map(system => Int(system.id))
  if Set.of(ids).size < ids.size or roster.next_id <= unsaved_id { return false }
  ids.all(id => unsaved_id < id < roster.next_id)
}

fn calls_only_its_team(roster: Roster) -> Bool {
  roster.nights.all((_, night) => night.order.people().all(id => roster.person(id) is not none))
}
