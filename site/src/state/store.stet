// The roster, which is saved in this browser at every change.
import storage
import ../rules/example { example_roster }
import ../rules/hours { Hours }
import ../rules/roster { Roster }
import ./clock

var first_visit = example_roster(Hours {}.night_at(clock.now.0, clock.now.1))

live slot = storage.slot("roster", @first_visit)

pub live current: Roster = @slot.value
pub live tonight = @current.hours.night_at(clock.now.0, clock.now.1)
