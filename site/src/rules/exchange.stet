// Two people trade places, either across two nights or within one.
import time { Date, YearMonth }
import ./cover { outcome }
import ./night { Night, Place }
import ./roster { Roster }
import ./tally { move_keeps_tally, tally }
import ./team { PersonId, System }

pub data Duty { person: PersonId, date: Date, place: Place }

// `here` is on the night that's being mended.
pub data Exchange { here: Duty, there: Duty }

pub fn Exchange.is_within_night(self) -> Bool { @here.date == @there.date }

pub fn Exchange.night_after(self, roster: Roster, date: Date) -> Night {
  night = roster.night(date)
  if date == @here.date { return night.placing(@there.person, @here.place) }
  if date == @there.date { return night.placing(@here.person, @there.place) }
  night
}

fn Duty.can_be_given_up(self, roster: Roster, tonight: Date) -> Bool {
  @date >= tonight and roster.night(@date).order.at(@place) == @person
}

fn is_free(roster: Roster, id: PersonId, date: Date) -> Bool {
  person = roster.person(id) else return false
  not person.is_away(date) and not roster.night(date).order.has(id)
}

fn Exchange.is_possible(self, roster: Roster, tonight: Date) -> Bool {
  if not @here.can_be_given_up(roster, tonight) { return false }
  if not @there.can_be_given_up(roster, tonight) { return false }
  if @is_within_night() { return @here.place != @there.place }
  if @here.date.year_month() != @there.date.year_month() { return false }
  is_free(roster, @here.person, @there.date) and is_free(roster, @there.person, @here.date)
}

fn Exchange.is_harmless_on(self, roster: Roster, date: Date) -> Bool {
  (before, after) = (roster.night(date), @night_after(roster, date))
  roster.systems.all(system => {
    outcome(roster, system, date, after).is_no_worse_than(outcome(roster, system, date, before))
  })
}

pub fn Exchange.is_allowed(self, roster: Roster, tonight: Date) -> Bool {
  if not @is_possible(roster, tonight) { return false }
  @is_harmless_on(roster, @here.date) and @is_harmless_on(roster, @there.date)
}

spec fn is_flagged(roster: Roster, system: System, date: Date) -> Bool {
  outcome(roster, system, date, roster.night(date)).is_flagged()
}

// The exchange is checked again, since the roster may have changed after it was offered.
pub fn Exchange.make(self, edit roster: Roster, tonight: Date) -> Bool {
  claim result == @is_allowed(old roster, tonight)
  claim if not result { identical(roster, old roster) }
  claim if result {
    roster.night(@here.date).order.at(@here.place) == @there.person
  }

  claim if result {
    roster.night(@there.date).order.at(@there.place) == @here.person
  }

  // It never raises a flag, for any system on any night.
  claim every date: Date {
    every system in roster.systems {
      if is_flagged(roster, system, date) { is_flagged(old roster, system, date) }
    }
  }

  // It never changes a night that's over.
  claim every date: Date {
    if date < tonight { roster.night(date) == (old roster).night(date) }
  }

  // Nobody gains or loses a night in any month.
  claim every person: PersonId {
    every month: YearMonth {
      tally(roster, person, month).nights == tally(old roster, person, month).nights
    }
  }

  if not @is_allowed(roster, tonight) { return false }
  night_here = @night_after(roster, @here.date)
  night_there = @night_after(roster, @there.date)
  roster.nights[@here.date] = night_here
  roster.nights[@there.date] = night_there
  prove every person: PersonId {
    every month: YearMonth {
      tally(roster, person, month).nights == tally(old roster, person, month).nights
    }
  } by {
    move_keeps_tally(old roster, roster, @here.date, @there.date, person, month)
  }

  true
}
