// Finds an off-duty expert for the operator to try, once everyone on call has been rung.
import time { Date }
import ./roster { Roster }
import ./tally { tally }
import ./team { Person, SystemId }

pub fn someone_to_try(roster: Roster, system: SystemId, date: Date) -> Person? {
  order = roster.night(date).order
  off_duty = roster.people.filter(it => it.can_fix(system, date) and not order.has(it.id))

  // A tie goes to the earliest in the list, who was added to the team first.
  off_duty.min_by(person => tally(roster, person.id, date.year_month()).nights)
}
