// The rosters that Undo and Redo can bring back. They last until the page is left.
import extra/undo
import ../rules/roster { Roster }

pub const max_steps = 100

var steps = undo.History<Roster>.new(max_steps: max_steps)

pub live can_undo = @steps.can_undo()
pub live can_redo = @steps.can_redo()

pub fn record(take before: Roster) { @steps.record(before) }

pub fn clear() { @steps.clear() }

// These two return false if there's no step to take.
pub fn step_back(edit roster: Roster) -> Bool { @steps.undo(edit roster) }

pub fn step_forward(edit roster: Roster) -> Bool { @steps.redo(edit roster) }
