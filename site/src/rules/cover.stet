// Checks each system against a night of the roster.
import time { Date }
import ./escalation { Outcome, first_expert }
import ./night { Night, Place }
import ./roster { Roster }
import ./team { Person, System }

pub fn outcome(roster: Roster, system: System, date: Date, night: Night) -> Outcome {
  outcome_among(roster.called(night), system, date, night)
}

fn outcome_among(called: [Person], system: System, date: Date, night: Night) -> Outcome {
  Outcome {
    reach: first_expert(called, system.id, date),
    limit: system.limit(night.has_month_end, night.is_holiday),
  }
}

// The night needn't be the roster's own, so a change can be tried before it's made.
pub fn flagged(roster: Roster, date: Date, night: Night) -> List<System> {
  claim result == roster.systems.filter(system => outcome(roster, system, date, night).is_flagged())

  called = roster.called(night)
  roster.systems.filter(system => outcome_among(called, system, date, night).is_flagged())
}
