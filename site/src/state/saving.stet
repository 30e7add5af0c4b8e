// Where the roster is kept in this browser. Views change it through store.stet.
import json
import storage
import ../rules/backup { read_roster }
import ../rules/example { example_roster }
import ../rules/hours { Hours }
import ../rules/roster { Roster }
import ./clock
import ./history

var first_visit = example_roster(Hours {}.night_at(clock.now))

// Earlier versions saved the roster here. It's only read, and stands in until the next change.
live earlier = storage.slot("roster", @first_visit, from_text: read_roster)

// This is the one area that outlasts a crash. Undo would erase what another tab has done, so the
// history ends there.
live slot = storage.slot(
  "roster",
  @earlier.value,
  from_text: read_roster,
  area: :unsent,
  on.outside_change: history.clear(),
)

pub live current: Roster = @slot.value
pub live is_unreadable = @slot.is_unreadable or (@slot.found is none and @earlier.is_unreadable)

// Takes in any change that another tab has saved, and that this one hasn't heard of.
pub fn read_again() { @slot.read_again() }

// Changes the newest saved roster, and returns it as it was before.
pub fn change<E>(make_change: pure fn(edit Roster) fails E) -> Roster fails E {
  @slot.change(roster => {
    before = copy roster
    make_change(edit roster)
    before
  })
}

pub fn set(roster: Roster) { @slot.set(roster) }

// What's saved, if it can't be read as a roster.
pub fn unreadable_text() -> Text? {
  if not @is_unreadable { return none }
  Storage.get(if @slot.is_unreadable { :unsent } else { :local }, "roster")
}

// This goes round the slot, which wouldn't save a roster that hasn't changed.
pub fn overwrite_unreadable_text() { _ = Storage.set(:unsent, "roster", json.encode(@current)) }
