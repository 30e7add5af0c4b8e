// An absence is a place, from tonight on, that's held by a team member who's away that night.
import time { Date, YearMonth }
import ./exchange { Duty, is_held }
import ./offers { duties }
import ./roster { Roster }
import ./tally { dates_of }

// They come by date, and then in call order.
pub fn absences(roster: Roster, month: YearMonth, tonight: Date) -> List<Duty> {
  claim every duty: Duty {
    result.has(duty)
      == (duty.date.year_month() == month
        and duty.date >= tonight
        and is_held(duty, roster)
        and roster.person(duty.person) is some(person)
        and person.is_away(duty.date))
  }

  in_month = dates_of(month).flat_map(date => duties(roster, date))
  in_month.filter(duty => {
    duty.date >= tonight
      and roster.person(duty.person) is some(person)
      and person.is_away(duty.date)
  })
}
