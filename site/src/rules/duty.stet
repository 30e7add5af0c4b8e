// A duty is one person's place on one night.
import time { Date, YearMonth }
import ./months { dates_of }
import ./night { Place }
import ./roster { Roster }
import ./team { PersonId }

pub data Duty { person: PersonId, date: Date, place: Place }

pub spec fn is_held(duty: Duty, roster: Roster) -> Bool {
  roster.night(duty.date).order.at(duty.place) == duty.person
}

pub fn Duty.can_be_given_up(self, roster: Roster, tonight: Date) -> Bool {
  claim result
    == (roster.person(@person) is not none and @date >= tonight and is_held(self, roster))

  // A leaver's last night is under way again if the closing hour is made later that morning.
  if roster.person(@person) is none { return false }
  @date >= tonight and roster.night(@date).order.at(@place) == @person
}

pub fn duties(roster: Roster, date: Date) -> List<Duty> {
  claim every duty: Duty {
    result.has(duty) == (duty.date == date and is_held(duty, roster))
  }

  order = roster.night(date).order
  Place.all.filter_map(place => order.at(place).map(person => Duty { person, date, place }))
}

pub fn duties_in(roster: Roster, month: YearMonth) -> List<Duty> {
  claim every duty: Duty {
    result.has(duty) == (duty.date.year_month() == month and is_held(duty, roster))
  }

  in_month = dates_of(month).flat_map(date => duties(roster, date))
  prove every duty: Duty {
    if duty.date.year_month() == month and is_held(duty, roster) { in_month.has(duty) }
  } by {
    prove dates_of(month)[duty.date.day - 1] == duty.date
  }

  in_month
}
