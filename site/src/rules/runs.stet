// A run is a person's consecutive nights, in any place and in any month.
import time { Date }
import ./night { Night }
import ./roster { Roster, works }
import ./team { PersonId }

pub data Run { key person: PersonId, first: Date, last: Date }

pub fn Run.nights(self) -> Int {
  claim result == @last.day_number() - @first.day_number() + 1

  time.days_between(@first, @last) + 1
}

spec fn is_between(date: Date, first: Date, last: Date) -> Bool {
  first.day_number() <= date.day_number() <= last.day_number()
}

// The date is one of more nights in a row than the limit, and the person has them all.
pub spec fn is_in_long_run(roster: Roster, person: PersonId, date: Date) -> Bool {
  any first: Date {
    any last: Date {
      is_between(date, first, last)
        and last.day_number() - first.day_number() + 1 > roster.run_limit
        and every other: Date {
          if is_between(other, first, last) { works(roster, person, other) }
        }
    }
  }
}

// Nobody has a new night in a run over the limit.
pub spec fn adds_to_no_long_run(after: Roster, before: Roster) -> Bool {
  every person: PersonId {
    every date: Date {
      if is_in_long_run(after, person, date) { works(before, person, date) }
    }
  }
}

// The person's nights, with `date` and without `given_up`.
pub spec fn would_work(
  roster: Roster,
  person: PersonId,
  other: Date,
  date: Date,
  given_up: Date?,
) -> Bool {
  other == date or (other != given_up and works(roster, person, other))
}

spec fn is_unbroken(run: Run, roster: Roster, date: Date, given_up: Date?) -> Bool {
  is_between(date, run.first, run.last) and every other: Date {
    if is_between(other, run.first, run.last) {
      would_work(roster, run.person, other, date, given_up)
    }
  }
}

// The person would have each night of the run, and neither of those next to it.
pub spec fn is_run_through(run: Run, roster: Roster, date: Date, given_up: Date?) -> Bool {
  is_unbroken(run, roster, date, given_up)
    and not (run.first.plus_days(-1) is some(eve)
      and would_work(roster, run.person, eve, date, given_up))
    and not (run.last.plus_days(1) is some(next)
      and would_work(roster, run.person, next, date, given_up))
}

// The run that the date would lie in, if the person had that night and didn't have `given_up`.
pub fn run_through(roster: Roster, person: PersonId, date: Date, given_up: Date? = none) -> Run {
  claim result.person == person and is_run_through(result, roster, date, given_up)

  var first = date, last = date
  while first.plus_days(-1) is some(eve)
      and eve != given_up
      and roster.night(eve).order.has(person) {
    first = eve
  }

  while last.plus_days(1) is some(next)
      and next != given_up
      and roster.night(next).order.has(person) {
    invariant is_unbroken(Run { person, first, last }, roster, date, given_up)

    last = next
  }

  Run { person, first, last }
}

pub spec fn works_after(roster: Roster, person: PersonId, date: Date, days: Int) -> Bool {
  date.plus_days(days) is some(other) and works(roster, person, other)
}

// The date would be the last, the middle or the first of three.
pub spec fn makes_three_in_a_row(roster: Roster, person: PersonId, date: Date) -> Bool {
  (works_after(roster, person, date, -2) and works_after(roster, person, date, -1))
    or (works_after(roster, person, date, -1) and works_after(roster, person, date, 1))
    or (works_after(roster, person, date, 1) and works_after(roster, person, date, 2))
}

// How long the run would be, if the person had this night.
pub fn nights_in_a_row(roster: Roster, person: PersonId, date: Date) -> Int {
  claim result == run_through(roster, person, date).nights()
  claim (result >= 2)
    == (works_after(roster, person, date, -1) or works_after(roster, person, date, 1))
  claim (result >= 3) == makes_three_in_a_row(roster, person, date)

  run = run_through(roster, person, date)
  spec before = date.day_number() - run.first.day_number()
  spec after = run.last.day_number() - date.day_number()
  prove (before >= 1) == works_after(roster, person, date, -1)
  prove (after >= 1) == works_after(roster, person, date, 1)
  prove (before >= 2) == (before >= 1 and works_after(roster, person, date, -2))
  prove (after >= 2) == (after >= 1 and works_after(roster, person, date, 2))
  run.nights()
}

// The runs over the limit that this night lies in.
pub fn long_runs(roster: Roster, date: Date) -> List<Run> {
  claim every run in result { is_run_through(run, roster, date, none) }
  claim every person: PersonId {
    is_in_long_run(roster, person, date) == any run in result { run.person == person }
  }

  prove every person: PersonId {
    is_in_long_run(roster, person, date)
      == (works(roster, person, date)
        and run_through(roster, person, date).nights() > roster.run_limit)
  } by {
    if works(roster, person, date) {
      length_decides(run_through(roster, person, date), roster, date)
    }
  }

  runs = roster.night(date).order.people().map(person => run_through(roster, person, date))
  runs.filter(run => run.nights() > roster.run_limit)
}

pub proof fn length_decides(run: Run, roster: Roster, date: Date) {
  require is_run_through(run, roster, date, none) and works(roster, run.person, date)
  claim is_in_long_run(roster, run.person, date) == (run.nights() > roster.run_limit)
}

// Whoever `night` adds to the date would have a run that's within the limit.
pub spec fn adds_within_limit(night: Night, roster: Roster, date: Date) -> Bool {
  every person: PersonId {
    if night.order.has(person) and not works(roster, person, date) {
      run_through(roster, person, date).nights() <= roster.run_limit
    }
  }
}

// A night that's added within the limit doesn't put one that was added earlier over it.
pub proof fn one_more_night(start: Roster, before: Roster, after: Roster, date: Date) {
  require adds_to_no_long_run(before, start) and after.run_limit == before.run_limit
  require every other: Date { other == date or after.night(other) == before.night(other) }
  require adds_within_limit(after.night(date), before, date)
  claim adds_to_no_long_run(after, start)

  prove every person: PersonId {
    every other: Date {
      if is_in_long_run(after, person, other) { is_in_long_run(before, person, other) }
    }
  } by {
    if works(after, person, date) and not works(before, person, date) {
      length_decides(run_through(before, person, date), after, date)
    }
  }
}
