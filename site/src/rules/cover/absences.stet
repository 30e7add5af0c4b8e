// An absence is a place, from tonight on, that's held by a team member who's away that night.
import time { Date, YearMonth }
import ../duty { Duty, duties_in, is_held }
import ../roster { Roster }

// They come by date, and then in call order.
pub fn absences(roster: Roster, month: YearMonth, tonight: Date) -> List<Duty> {
  claim every duty: Duty {
    result.has(duty)
      == (duty.date.year_month() == month
        and duty.date >= tonight
        and is_held(duty, roster)
        and roster.person(duty.person) is some(person)
        and person.is_away(duty.date))
  }

  duties_in(roster, month).filter(duty => {
    duty.date >= tonight
      and roster.person(duty.person) is some(person)
      and person.is_away(duty.date)
  })
}
