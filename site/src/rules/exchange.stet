// Two people trade places, either across two nights or within one.
import time { Date, YearMonth }
import ./duty { Duty, is_held }
import ./flags { harms_nothing, is_harmless }
import ./night { CallOrder, Night, Place }
import ./roster { Roster, is_sound, works }
import ./runs { Run, adds_to_no_long_run, is_run_through, length_decides, run_through, would_work }
import ./safety { is_safe_change }
import ./tally { move_keeps_tally, tally }
import ./team { PersonId }

// `here` is on the night that's being mended.
pub data Exchange { here: Duty, there: Duty }

pub fn Exchange.is_within_night(self) -> Bool { @here.date == @there.date }

spec fn can_move(duty: Duty, to: Date, roster: Roster) -> Bool {
  duty.date.year == to.year
    and duty.date.month == to.month
    and not works(roster, duty.person, to)
    and roster.person(duty.person) is some(person)
    and not person.is_away(to)
}

// Two people on the team hold these places, on one night or on two that each can move to.
pub spec fn can_trade(here: Duty, there: Duty, roster: Roster) -> Bool {
  can_both_move = can_move(here, there.date, roster) and can_move(there, here.date, roster)
  here.person != there.person
    and roster.person(here.person) is not none
    and roster.person(there.person) is not none
    and is_held(here, roster)
    and is_held(there, roster)
    and (here.date == there.date or can_both_move)
}

spec fn holder_after(exchange: Exchange, roster: Roster, date: Date, place: Place) -> PersonId? {
  if (date, place) == (exchange.here.date, exchange.here.place) { return exchange.there.person }
  if (date, place) == (exchange.there.date, exchange.there.place) { return exchange.here.person }
  roster.night(date).order.at(place)
}

pub fn Exchange.night_after(self, roster: Roster, date: Date) -> Night {
  claim result == Night { ..roster.night(date), order: result.order }
  claim if can_trade(@here, @there, roster) {
    every place: Place {
      result.order.at(place) == holder_after(self, roster, date, place)
    }
  }

  night = roster.night(date)
  if date == @here.date { return night.placing(@there.person, @here.place) }
  if date == @there.date { return night.placing(@here.person, @there.place) }
  night
}

// The runs that the two people's new nights would lie in, starting with this night's.
pub fn Exchange.new_runs(self, roster: Roster) -> List<Run> {
  claim if @here.date == @there.date {
    result.is_empty()
  } else {
    result is [here, there]
      and here.person == @there.person
      and is_run_through(here, roster, @here.date, @there.date)
      and there.person == @here.person
      and is_run_through(there, roster, @there.date, @here.date)
  }

  if @is_within_night() { return [] }
  [
    run_through(roster, @there.person, @here.date, given_up: @there.date),
    run_through(roster, @here.person, @there.date, given_up: @here.date),
  ]
}

fn is_free(roster: Roster, id: PersonId, date: Date) -> Bool {
  person = roster.person(id) else return false
  not person.is_away(date) and not roster.night(date).order.has(id)
}

fn Exchange.is_possible(self, roster: Roster, tonight: Date) -> Bool {
  if not @here.can_be_given_up(roster, tonight) { return false }
  if not @there.can_be_given_up(roster, tonight) { return false }
  if @is_within_night() { return @here.place != @there.place }
  if @here.date.year_month() != @there.date.year_month() { return false }
  is_free(roster, @here.person, @there.date) and is_free(roster, @there.person, @here.date)
}

fn Exchange.is_harmless_on(self, roster: Roster, date: Date) -> Bool {
  claim result == harms_nothing(roster, date, @night_after(roster, date))

  is_harmless(roster, date, @night_after(roster, date))
}

pub fn Exchange.is_allowed(self, roster: Roster, tonight: Date) -> Bool {
  // An exchange is refused for these reasons, and for no other.
  spec is_to_come = tonight <= @here.date and tonight <= @there.date
  spec is_harmless = harms_nothing(roster, @here.date, @night_after(roster, @here.date))
    and harms_nothing(roster, @there.date, @night_after(roster, @there.date))
  spec is_within_limit = every run in @new_runs(roster) { run.nights() <= roster.run_limit }
  claim result
    == (can_trade(@here, @there, roster) and is_to_come and is_harmless and is_within_limit)

  if not @is_possible(roster, tonight) { return false }
  if @new_runs(roster).any(run => run.nights() > roster.run_limit) { return false }
  @is_harmless_on(roster, @here.date) and @is_harmless_on(roster, @there.date)
}

// Each of the two people has the other's place, and every other place keeps its holder.
spec fn is_traded(after: Roster, before: Roster, exchange: Exchange) -> Bool {
  every date: Date {
    every place: Place {
      after.night(date).order.at(place) == holder_after(exchange, before, date, place)
    }
  }
}

// The exchange is checked again, since the roster may have changed after it was offered.
pub fn Exchange.make(self, edit roster: Roster, tonight: Date) -> Bool {
  claim result == @is_allowed(old roster, tonight)
  claim if result { is_traded(roster, old roster, self) } else { identical(roster, old roster) }
  claim is_safe_change(roster, old roster, tonight)
  claim if is_sound(old roster) { is_sound(roster) }

  // Nobody gains or loses a night in any month.
  claim every person: PersonId {
    every month: YearMonth {
      tally(roster, person, month).nights == tally(old roster, person, month).nights
    }
  }

  if not @is_allowed(roster, tonight) { return false }
  night_here = @night_after(roster, @here.date)
  night_there = @night_after(roster, @there.date)
  roster.nights[@here.date] = night_here
  roster.nights[@there.date] = night_there
  proof keeps_runs_short(self, old roster, roster)
  prove every person: PersonId {
    every month: YearMonth {
      tally(roster, person, month).nights == tally(old roster, person, month).nights
    }
  } by {
    move_keeps_tally(old roster, roster, @here.date, @there.date, person, month)
  }

  true
}

// It takes the person off this night, and doesn't bring a trainee in their place.
pub fn Exchange.gives_cover(self, roster: Roster) -> Bool {
  claim result
    == (@here.date != @there.date and roster.person(@there.person)?.is_shadowing == false)

  not @is_within_night()
    and roster.person(@there.person) is some(person)
    and not person.is_shadowing
}

// `seen` is this night's call order as the lead saw it.
pub fn Exchange.make_as_cover(self, edit roster: Roster, seen: CallOrder, tonight: Date) -> Bool {
  claim result
    == (@is_allowed(old roster, tonight)
      and @gives_cover(old roster)
      and (old roster).night(@here.date).order == seen)
  claim if result { is_traded(roster, old roster, self) } else { identical(roster, old roster) }
  claim is_safe_change(roster, old roster, tonight)
  claim if is_sound(old roster) { is_sound(roster) }
  claim if result { not works(roster, @here.person, @here.date) }

  if roster.night(@here.date).order != seen or not @gives_cover(roster) { return false }
  @make(edit roster, tonight)
}

proof fn keeps_runs_short(exchange: Exchange, before: Roster, after: Roster) {
  require can_trade(exchange.here, exchange.there, before) and after.run_limit == before.run_limit
  require every date: Date { after.night(date) == exchange.night_after(before, date) }
  require every run in exchange.new_runs(before) { run.nights() <= before.run_limit }
  claim adds_to_no_long_run(after, before)

  if not exchange.is_within_night() {
    (here, there) = (exchange.here, exchange.there)
    prove every date: Date {
      works(after, there.person, date)
        == would_work(before, there.person, date, here.date, there.date)
    }

    prove every date: Date {
      works(after, here.person, date)
        == would_work(before, here.person, date, there.date, here.date)
    }

    length_decides(exchange.new_runs(before)[0], after, here.date)
    length_decides(exchange.new_runs(before)[1], after, there.date)
  }
}
