// Helpers for the tests of filling, whose days are those of March.
import ../fixtures { march }
import ../roster { Roster }
import ../team { Person }

pub const month = march(1).year_month()

pub fn is_on_call(roster: Roster, person: Person, day: Int) -> Bool {
  roster.night(march(day)).order.has(person.id)
}

pub fn would_have_in_a_row(roster: Roster, person: Person, day: Int, nights: Int) -> Bool {
  days = List.filled_by(2 * nights - 1, at => day - nights + 1 + at)
  pattern = days.map(it => if it == day or is_on_call(roster, person, it) { "x" } else { "-" })
  pattern.join("").contains("x".repeat(nights))
}
