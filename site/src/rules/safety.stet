// What an exchange, a stand-in and a plan all promise.
import time { Date }
import ./flags { harms_nothing }
import ./roster { Roster, differs_only_in_calls, works }
import ./runs { adds_to_no_long_run }
import ./team { PersonId }

// Only call orders have changed, and none on a night that's over. No system is harmed. Whoever has
// a new night is on the team, and is neither away on it nor in a run over the limit.
pub spec fn is_safe_change(after: Roster, before: Roster, tonight: Date) -> Bool {
  differs_only_in_calls(after, before)
    and every date: Date { harms_nothing(before, date, after.night(date)) }
    and every date: Date { date >= tonight or after.night(date) == before.night(date) }
    and every date: Date {
      every id: PersonId {
        if works(after, id, date) and not works(before, id, date) {
          before.person(id) is some(person) and not person.is_away(date)
        }
      }
    }
    and adds_to_no_long_run(after, before)
}

// A change that's safe at each step is safe as a whole.
pub proof fn one_more_change(start: Roster, before: Roster, after: Roster, tonight: Date) {
  require is_safe_change(before, start, tonight) and is_safe_change(after, before, tonight)
  claim is_safe_change(after, start, tonight)
}
