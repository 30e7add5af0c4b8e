// How dates and names are written on the page.
import time { Date, YearMonth }
import ../rules/hours { Hours }
import ../rules/team { Person, System }

pub const weekdays: List<Text> = ["Mon", "Tue", "Wed", "Thu", "Fri", "Sat", "Sun"]

pub fn weekday(date: Date) -> Text { weekdays[date.weekday() - 1] }

pub fn day(date: Date) -> Text {
  "{weekday(date)} {date.day} {time.month_names[date.month - 1].first_bytes(3)}"
}

pub fn month(month: YearMonth) -> Text { "{time.month_names[month.month - 1]} {month.year}" }

pub fn hour(number: Int) -> Text { "{number.zero_pad(2)}:00" }

pub fn hours(night: Hours) -> Text {
  "{hour(night.starts)} until {hour(night.ends)} the next morning"
}

pub fn system_names(systems: [System]) -> Text { systems.map(system => system.name).join(", ") }

// A first name will do, unless a colleague shares it.
pub fn short_name(person: Person, team: [Person]) -> Text {
  first = person.name.cut(' ').0
  if team.count(other => other.name.cut(' ').0 == first) > 1 { person.name } else { first }
}
