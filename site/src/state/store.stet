// The roster that the page shows. Each change to it is saved at once, and can be undone.
import time { Date }
import ../rules/night { Night, Place }
import ../rules/roster { Roster }
import ../rules/team { PersonId }
import ./clock
import ./history
import ./rescue
import ./saving

pub live current: Roster = saving.current

// This can be a minute behind, or days after a laptop's sleep. An edit that depends on it belongs
// in timed_edits.stet.
pub live tonight = @current.hours.night_at(clock.now)

// Reading again ends the history if another tab has saved a change that this one hasn't heard of.
fn prepare_to_save() {
  saving.read_again()
  rescue.keep_text()
}

// Returns whether anything changed.
pub fn change<E>(make_change: pure fn(edit Roster) fails E) -> ignorable Bool fails E {
  prepare_to_save()
  before = saving.change(make_change)
  if before == @current { return false }
  history.record(before)
  true
}

pub fn change_night(date: Date, make_change: pure fn(edit Night)) {
  change(roster => roster.change_night(date, make_change))
}

pub fn assign(date: Date, place: Place, person: PersonId?) {
  change(roster => roster.assign(date, place, person))
}

pub fn replace_roster(replacement: Roster) { change(roster => roster = replacement) }

pub fn undo_change() {
  prepare_to_save()
  var roster = copy @current
  if history.step_back(edit roster) { saving.set(roster.in_place_of(@current)) }
}

pub fn redo_change() {
  prepare_to_save()
  var roster = copy @current
  if history.step_forward(edit roster) { saving.set(roster.in_place_of(@current)) }
}
