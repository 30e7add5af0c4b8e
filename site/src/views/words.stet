// How dates and names are written on the page.
import time { Date, YearMonth }
import ../rules/hours { Hours }
import ../rules/escalation { Outcome }
import ../rules/exchange { Exchange }
import ../rules/night { CallOrder, Place }
import ../rules/roster { Roster }
import ../rules/team { Person, PersonId, System }

pub const weekdays: List<Text> = ["Mon", "Tue", "Wed", "Thu", "Fri", "Sat", "Sun"]

pub fn weekday(date: Date) -> Text { weekdays[date.weekday() - 1] }

pub fn day(date: Date) -> Text {
  "{weekday(date)} {date.day} {time.month_names[date.month - 1].first_bytes(3)}"
}

pub fn day_seen_from(date: Date, today: Date) -> Text {
  if date.year == today.year { day(date) } else { "{day(date)} {date.year}" }
}

pub fn month(month: YearMonth) -> Text { "{time.month_names[month.month - 1]} {month.year}" }

pub fn hour(number: Int) -> Text { "{number.zero_pad(2)}:00" }

pub fn hours(night: Hours) -> Text {
  "{hour(night.starts)} until {hour(night.ends)} the next morning"
}

pub fn in_a_row(nights: Int) -> Text { "{nights.with_noun("night", "nights")} in a row" }

pub fn system_names(systems: [System]) -> Text { systems.map(system => system.name).join(", ") }

// A first name will do, unless a colleague shares it, even one who has left.
pub fn short_name(person: Person, roster: Roster) -> Text {
  first = person.name.cut(' ').0
  if namesakes(roster.people, first) + namesakes(roster.leavers, first) > 1 {
    person.name
  } else {
    first
  }
}

fn namesakes(people: [Person], first_name: Str) -> Int {
  people.count(person => person.name.cut(' ').0 == first_name)
}

pub fn name_of(id: PersonId, roster: Roster) -> Text {
  short_name(roster.person_or_leaver(id) else panic("nobody has this id"), roster)
}

pub fn call_order(order: CallOrder, roster: Roster) -> Text {
  places = Place.all.map(place => {
    holder = order.at(place).map(id => name_of(id, roster)) else "empty"
    "{place.ordinal} {holder}"
  })

  places.join(", ")
}

pub fn covers(stand_in: PersonId, absent: PersonId, roster: Roster) -> Text {
  "{name_of(stand_in, roster)} covers {name_of(absent, roster)}"
}

pub fn traded(exchange: Exchange, roster: Roster) -> Text {
  "{name_of(exchange.here.person, roster)} and {name_of(exchange.there.person, roster)} have traded places."
}

pub fn outdated(name: Str) -> Text { "Another tab has changed {name} in the meantime." }

pub fn reach(outcome: Outcome, roster: Roster) -> Text {
  found = outcome.reach else return "Nobody on call can fix it"
  name = name_of(found.expert, roster)
  if found.unanswered == 0 { return "{name}, on the first call" }
  "{name}, after {found.unanswered.with_noun("call", "calls")} and {found.minutes} min"
}

pub fn verdict(outcome: Outcome) -> Text {
  found = outcome.reach else return "No expert"
  if outcome.is_flagged() { return "{found.minutes - outcome.limit} min late" }
  if found.minutes == outcome.limit {
    "Just in time"
  } else {
    "{outcome.limit - found.minutes} min spare"
  }
}
