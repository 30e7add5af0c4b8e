// Which systems a night leaves flagged, and whether a change to it would harm any.
import time { Date }
import ./escalation { Outcome, Reach, first_expert }
import ./night { CallOrder, Night, Place }
import ./roster { Roster }
import ./team { Person, System }

spec fn fixes(person: Person?, system: System, date: Date) -> Bool {
  person is some(it) and it.knows.has(system.id) and not it.is_shadowing and not it.is_away(date)
}

// The phone of someone who can fix the system rings within the limit.
spec fn is_reached_in_time(
  first: Person?,
  second: Person?,
  third: Person?,
  system: System,
  date: Date,
  limit: Int,
) -> Bool {
  second_rings = first?.wait else 0
  third_rings = second_rings + (second?.wait else 0)
  fixes(first, system, date)
    or (fixes(second, system, date) and second_rings <= limit)
    or (fixes(third, system, date) and third_rings <= limit)
}

// The reach names the first who can fix the system, after a call and a full wait for each earlier
// place that isn't empty.
spec fn is_first_to_fix(
  reach: Reach?,
  first: Person?,
  second: Person?,
  third: Person?,
  system: System,
  date: Date,
) -> Bool {
  if fixes(first, system, date) { return names(reach, first, none, none) }
  if fixes(second, system, date) { return names(reach, second, first, none) }
  if fixes(third, system, date) { return names(reach, third, first, second) }
  reach is none
}

spec fn names(reach: Reach?, expert: Person?, passed: Person?, also_passed: Person?) -> Bool {
  reach is some(it)
    and expert?.id == it.expert
    and it.unanswered == Int(passed is not none) + Int(also_passed is not none)
    and it.minutes == (passed?.wait else 0) + (also_passed?.wait else 0)
}

pub fn outcome(roster: Roster, system: System, date: Date, night: Night) -> Outcome {
  spec first = roster.person_at(night, :first)
  spec second = roster.person_at(night, :second)
  spec third = roster.person_at(night, :third)
  claim is_first_to_fix(result.reach, first, second, third, system, date)
  claim result.limit == system.limit(night.has_month_end, night.is_holiday)
  claim result.is_flagged() != is_reached_in_time(first, second, third, system, date, result.limit)

  outcome_among(roster.called(night), system, date, night)
}

fn outcome_among(called: [Person], system: System, date: Date, night: Night) -> Outcome {
  claim if called.size <= 3 {
    result.is_flagged()
      != is_reached_in_time(called.get(0), called.get(1), called.get(2), system, date, result.limit)
  }

  claim if called.size <= 3 {
    is_first_to_fix(result.reach, called.get(0), called.get(1), called.get(2), system, date)
  }

  Outcome {
    reach: first_expert(called, system.id, date),
    limit: system.limit(night.has_month_end, night.is_holiday),
  }
}

// The night needn't be the roster's own, so a change can be tried before it's made.
pub fn flagged(roster: Roster, date: Date, night: Night) -> List<System> {
  claim result == roster.systems.filter(system => outcome(roster, system, date, night).is_flagged())

  called = roster.called(night)
  roster.systems.filter(system => outcome_among(called, system, date, night).is_flagged())
}

// The system had an expert, and is now flagged with none or with a later one.
spec fn is_harmed(before: Outcome, after: Outcome) -> Bool {
  earlier = before.reach else return false
  later = after.reach else return true
  later.minutes > after.limit and later.minutes > earlier.minutes
}

pub spec fn harms_nothing(roster: Roster, date: Date, after: Night) -> Bool {
  every system in roster.systems {
    not is_harmed(
      outcome(roster, system, date, roster.night(date)),
      outcome(roster, system, date, after),
    )
  }
}

pub fn is_harmless(roster: Roster, date: Date, after: Night) -> Bool {
  claim result == harms_nothing(roster, date, after)

  before = roster.night(date)
  (called_before, called_after) = (roster.called(before), roster.called(after))
  roster.systems.all(system => {
    earlier = outcome_among(called_before, system, date, before)
    outcome_among(called_after, system, date, after).is_no_worse_than(earlier)
  })
}

// A new flag always counts as harm.
pub proof fn harmless_raises_no_flag(roster: Roster, date: Date, order: CallOrder) {
  spec before = roster.night(date)
  spec after = Night { ..before, order }

  require harms_nothing(roster, date, after)

  claim every system in flagged(roster, date, after) { flagged(roster, date, before).has(system) }
}
