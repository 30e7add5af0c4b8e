// Checks each system against a night of the roster.
import time { Date }
import ./escalation { Outcome, first_expert }
import ./night { Night, Place }
import ./roster { Roster }
import ./team { Person, System }

spec fn fixes(person: Person?, system: System, date: Date) -> Bool {
  person is some(it) and it.knows.has(system.id) and not it.is_shadowing and not it.is_away(date)
}

// The phone of someone who can fix the system rings within the limit.
spec fn is_reached_in_time(
  first: Person?,
  second: Person?,
  third: Person?,
  system: System,
  date: Date,
  limit: Int,
) -> Bool {
  second_rings = first?.wait else 0
  third_rings = second_rings + (second?.wait else 0)
  fixes(first, system, date)
    or (fixes(second, system, date) and second_rings <= limit)
    or (fixes(third, system, date) and third_rings <= limit)
}

pub fn outcome(roster: Roster, system: System, date: Date, night: Night) -> Outcome {
  spec first = roster.person_at(night, :first)
  spec second = roster.person_at(night, :second)
  spec third = roster.person_at(night, :third)
  claim result.limit == system.limit(night.has_month_end, night.is_holiday)
  claim result.is_flagged() != is_reached_in_time(first, second, third, system, date, result.limit)

  outcome_among(roster.called(night), system, date, night)
}

fn outcome_among(called: [Person], system: System, date: Date, night: Night) -> Outcome {
  claim if called.size <= 3 {
    result.is_flagged()
      != is_reached_in_time(called.get(0), called.get(1), called.get(2), system, date, result.limit)
  }

  Outcome {
    reach: first_expert(called, system.id, date),
    limit: system.limit(night.has_month_end, night.is_holiday),
  }
}

// The night needn't be the roster's own, so a change can be tried before it's made.
pub fn flagged(roster: Roster, date: Date, night: Night) -> List<System> {
  claim result == roster.systems.filter(system => outcome(roster, system, date, night).is_flagged())

  called = roster.called(night)
  roster.systems.filter(system => outcome_among(called, system, date, night).is_flagged())
}
