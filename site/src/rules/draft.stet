// Fills a month's empty places. The search is only a good guess, and may leave flags that a better
// roster wouldn't have.
import time { Date, YearMonth }
import ./cover { flagged }
import ./night { Night, Place }
import ./roster { Roster }
import ./tally { dates_of, tally }
import ./team { PersonId }

// How many call orders are carried from one place to the next.
const beam_width = 16

// A night that's next to another of the same person's weighs this many nights more.
const back_to_back_weight = 3

pub fn fill_month(edit roster: Roster, month: YearMonth, tonight: Date) {
  var dates = dates_of(month).filter(date => date >= tonight)

  // Marked nights tend to have the tightest limits, so they get the first pick of people.
  dates.sort_by(date => not (roster.night(date).has_month_end or roster.night(date).is_holiday))
  for date in dates {
    night = filled(roster, date)
    if night != roster.night(date) { roster.nights[date] = night }
  }
}

type Candidate { id: PersonId, is_overworked: Bool, load: Int }
type Attempt { night: Night, overworked: Int = 0, flags: Int = 0, load: Int = 0 }

fn filled(roster: Roster, date: Date) -> Night {
  available = candidates(roster, date)
  var best: List<Attempt> = [Attempt { night: roster.night(date) }]
  for place in roster.night(date).order.empty_places() {
    var next = List<Attempt>()
    for attempt in best {
      for candidate in available.filter(it => not attempt.night.order.has(it.id)) {
        next.push(attempt.adding(candidate, place, roster, date))
      }
    }

    if next.is_empty() { break }
    next.sort_by(attempt => (attempt.overworked, attempt.flags, attempt.load))
    next.truncate(beam_width)
    best = next
  }

  best[0].night
}

fn Attempt.adding(self, candidate: Candidate, place: Place, roster: Roster, date: Date) -> Attempt {
  night = @night.placing(candidate.id, place)
  Attempt {
    night,
    overworked: @overworked + Int(candidate.is_overworked),
    flags: flagged(roster, date, night).size,
    load: @load + candidate.load,
  }
}

// Trainees are left for the lead to place, since she knows whom they should shadow.
fn candidates(roster: Roster, date: Date) -> List<Candidate> {
  roster.people
    .filter(person => not person.is_shadowing and not person.is_away(date))
    .map(person => {
      adjoining = streak(roster, person.id, date, -1) + streak(roster, person.id, date, 1)
      nights = tally(roster, person.id, date.year_month()).nights
      Candidate {
        id: person.id,
        is_overworked: adjoining >= 2,
        load: nights + adjoining * back_to_back_weight,
      }
    })
}

// How many nights in a row the person has on one side of a date.
fn streak(roster: Roster, person: PersonId, date: Date, direction: Int) -> Int {
  var nights = 0
  while date.plus_days((nights + 1) * direction) is some(next)
      and roster.night(next).order.has(person) {
    nights += 1
  }

  nights
}
