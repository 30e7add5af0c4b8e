// A stand-in takes someone's night, and gives up none.
import time { Date }
import ../duty { Duty }
import ../flags { harms_nothing, is_harmless }
import ../night { CallOrder, Night, is_reordering }
import ../roster { Roster, differs_only_in_calls, is_sound, works }
import ../runs { adds_to_no_long_run, run_through }
import ../safety { is_safe_change }
import ../team { Person, PersonId }

// `seen` is the night's call order as the lead saw it, and `order` is the one that it will have.
pub data Replacement { duty: Duty, stand_in: PersonId, seen: CallOrder, order: CallOrder }

// Why someone can't stand in.
pub type Obstacle = on_call | shadowing | away | long_run | harm

pub spec fn can_stand_in(person: Person, roster: Roster, date: Date) -> Bool {
  not works(roster, person.id, date)
    and not person.is_shadowing
    and not person.is_away(date)
    and run_through(roster, person.id, date).nights() <= roster.run_limit
}

// The first that applies, of those that no call order would get round.
pub fn personal_obstacle(person: Person, roster: Roster, date: Date) -> Obstacle? {
  claim (result is none) == can_stand_in(person, roster, date)

  if roster.night(date).order.has(person.id) { return :on_call }
  if person.is_shadowing { return :shadowing }
  if person.is_away(date) { return :away }
  if run_through(roster, person.id, date).nights() > roster.run_limit { return :long_run }
  none
}

pub fn Replacement.night_after(self, roster: Roster) -> Night {
  Night { ..roster.night(@duty.date), order: @order }
}

pub fn Replacement.is_allowed(self, roster: Roster, tonight: Date) -> Bool {
  // A replacement is refused for these reasons, and for no other.
  claim result
    == (@duty.can_be_given_up(roster, tonight)
      and roster.night(@duty.date).order == @seen
      and is_reordering(@order, @seen.placing(@stand_in, @duty.place))
      and harms_nothing(roster, @duty.date, @night_after(roster))
      and roster.person(@stand_in) is some(it)
      and can_stand_in(it, roster, @duty.date))

  if not @duty.can_be_given_up(roster, tonight) { return false }
  if roster.night(@duty.date).order != @seen { return false }
  person = roster.person(@stand_in) else return false
  personal_obstacle(person, roster, @duty.date) is none
    and @seen.placing(@stand_in, @duty.place).reorderings().has(@order)
    and is_harmless(roster, @duty.date, @night_after(roster))
}

// The replacement is checked again, since the roster may have changed after it was offered.
pub fn Replacement.make(self, edit roster: Roster, tonight: Date) -> Bool {
  claim result == @is_allowed(old roster, tonight)
  claim if result {
    roster.night(@duty.date).order == @order
  } else {
    identical(roster, old roster)
  }

  claim every date: Date {
    date == @duty.date or roster.night(date) == (old roster).night(date)
  }

  claim is_safe_change(roster, old roster, tonight)
  claim if is_sound(old roster) { is_sound(roster) }

  // The person is off the night, the stand-in is on it, and nobody else comes or goes.
  claim if result {
    every id: PersonId {
      works(roster, id, @duty.date)
        == (id != @duty.person and (id == @stand_in or works(old roster, id, @duty.date)))
    }
  }

  if not @is_allowed(roster, tonight) { return false }
  roster.nights[@duty.date] = @night_after(roster)
  true
}
