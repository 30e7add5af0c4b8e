// A run is a person's consecutive nights, in any place and in any month.
import time { Date }
import ./roster { Roster }
import ./tally { works }
import ./team { PersonId }

pub data Run { key person: PersonId, first: Date, last: Date }

pub fn Run.nights(self) -> Int {
  claim result == @last.day_number() - @first.day_number() + 1

  time.days_between(@first, @last) + 1
}

spec fn is_between(date: Date, first: Date, last: Date) -> Bool {
  first.day_number() <= date.day_number() <= last.day_number()
}

// The date is one of more nights in a row than the limit, and the person has them all.
pub spec fn is_in_long_run(roster: Roster, person: PersonId, date: Date) -> Bool {
  any first: Date {
    any last: Date {
      is_between(date, first, last)
        and last.day_number() - first.day_number() + 1 > roster.run_limit
        and every other: Date {
          if is_between(other, first, last) { works(roster, person, other) }
        }
    }
  }
}

// Nobody has a new night in a run over the limit.
pub spec fn adds_to_no_long_run(after: Roster, before: Roster) -> Bool {
  every person: PersonId {
    every date: Date {
      if is_in_long_run(after, person, date) { works(before, person, date) }
    }
  }
}

// With `date` and without `given_up`, the person has each night of the run, and neither of those
// next to it.
pub spec fn is_run_through(run: Run, roster: Roster, date: Date, given_up: Date?) -> Bool {
  is_between(date, run.first, run.last) and every other: Date {
    if run.first.day_number() - 1 <= other.day_number() <= run.last.day_number() + 1 {
      is_between(other, run.first, run.last)
        == (other == date or (other != given_up and works(roster, run.person, other)))
    }
  }
}

// The run that the date would lie in, if the person had that night and didn't have `given_up`.
pub fn run_through(roster: Roster, person: PersonId, date: Date, given_up: Date? = none) -> Run {
  claim result.person == person and is_run_through(result, roster, date, given_up)

  var first = date, last = date
  while first.plus_days(-1) is some(eve)
      and eve != given_up
      and roster.night(eve).order.has(person) {
    first = eve
  }

  while last.plus_days(1) is some(next)
      and next != given_up
      and roster.night(next).order.has(person) {
    last = next
  }

  Run { person, first, last }
}

// The runs over the limit that this night lies in.
pub fn long_runs(roster: Roster, date: Date) -> List<Run> {
  claim every run in result { is_run_through(run, roster, date, none) }
  claim every person: PersonId {
    is_in_long_run(roster, person, date) == any run in result { run.person == person }
  }

  runs = roster.night(date).order.people().map(person => run_through(roster, person, date))
  runs.filter(run => run.nights() > roster.run_limit)
}
