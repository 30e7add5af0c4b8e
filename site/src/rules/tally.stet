// Counts each person's nights in a month.
import time { Date, YearMonth }
import ./months { dates_of }
import ./roster { Roster, is_sound, works }
import ./team { Person, PersonId }

pub data Tally {
  nights: Int = 0,
  first: Int = 0,
  second: Int = 0,
  third: Int = 0,
  month_end: Int = 0,
  holidays: Int = 0,
}

pub fn tally(roster: Roster, person: PersonId, month: YearMonth) -> Tally {
  // A night counts once, in the month that it starts in, and under just one of the three places.
  claim result.nights == dates_of(month).count(date => works(roster, person, date))
  claim result.nights == result.first + result.second + result.third
  claim is_tally_of(result, roster, person, dates_of(month))

  var total = Tally {}
  for at, date in dates_of(month) {
    invariant is_tally_of(total, roster, person, dates_of(month)[..at])

    night = roster.night(date)
    if not night.order.has(person) { continue }
    total.nights += 1
    if night.order.first == person { total.first += 1 }
    if night.order.second == person { total.second += 1 }
    if night.order.third == person { total.third += 1 }
    if night.has_month_end { total.month_end += 1 }
    if night.is_holiday { total.holidays += 1 }
  }

  total
}

// The team, and then the leavers who have a night in the month.
pub fn people_to_tally(roster: Roster, month: YearMonth) -> List<Person> {
  claim every person: Person {
    has_night = any date in dates_of(month) { works(roster, person.id, date) }
    result.has(person) == (roster.people.has(person) or (roster.leavers.has(person) and has_night))
  }

  // Nobody who worked a night goes unpaid for it, or is paid twice.
  claim if is_sound(roster) {
    every date in dates_of(month) {
      every id: PersonId {
        if works(roster, id, date) {
          any person in result { person.id == id }
        }
      }
    }
  }

  claim if is_sound(roster) {
    every i, a in result {
      every j, b in result { i == j or a.id != b.id }
    }
  }

  roster.people + roster.leavers.filter(leaver => tally(roster, leaver.id, month).nights > 0)
}

spec fn is_tally_of(total: Tally, roster: Roster, person: PersonId, dates: [Date]) -> Bool {
  month_end = dates.count(date => works(roster, person, date) and roster.night(date).has_month_end)
  holidays = dates.count(date => works(roster, person, date) and roster.night(date).is_holiday)
  total.first == dates.count(date => roster.night(date).order.first == person)
    and total.second == dates.count(date => roster.night(date).order.second == person)
    and total.third == dates.count(date => roster.night(date).order.third == person)
    and total.month_end == month_end
    and total.holidays == holidays
}

// Moving a person between two nights of one month changes their tally in no month.
pub proof fn move_keeps_tally(
  before: Roster,
  after: Roster,
  a: Date,
  b: Date,
  person: PersonId,
  month: YearMonth,
) {
  require a.year == b.year and a.month == b.month
  require every date: Date {
    date == a or date == b or works(before, person, date) == works(after, person, date)
  }

  require Int(works(before, person, a)) + Int(works(before, person, b))
    == Int(works(after, person, a)) + Int(works(after, person, b))
  claim tally(after, person, month).nights == tally(before, person, month).nights

  dates = dates_of(month)
  if a.year == month.year and a.month == month.month and a != b {
    // Change one night, and then the other.
    count_differs_at(
      dates,
      a.day - 1,
      date => works(before, person, date),
      date => works(if date == a { after } else { before }, person, date),
    )
    count_differs_at(
      dates,
      b.day - 1,
      date => works(after, person, date),
      date => works(if date == a { after } else { before }, person, date),
    )
  }
}
