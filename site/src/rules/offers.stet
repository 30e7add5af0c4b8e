// Finds the exchanges that would clear a night's flags, and puts the best first.
import time { Date }
import ./cover { flagged }
import ./exchange { Duty, Exchange }
import ./night { Place }
import ./roster { Roster }
import ./tally { dates_of }
import ./team { PersonId, System }

pub data Offer {
  exchange: Exchange,
  clears: List<System>,
  // The flags that it clears on the other night as well.
  clears_there: List<System>,
  // Those whose new night would be next to another of theirs.
  back_to_back: List<PersonId>,
}

pub fn offers(roster: Roster, date: Date, tonight: Date) -> List<Offer> {
  claim every offer in result {
    offer.exchange.is_allowed(roster, tonight) and not offer.clears.is_empty()
  }

  var found =
    exchanges_with(roster, date).filter_map(exchange => offer_of(exchange, roster, tonight))
  found.sort_by(offer => offer.rank())
  found
}

fn duties(roster: Roster, date: Date) -> List<Duty> {
  order = roster.night(date).order
  Place.all.filter_map(place => order.at(place).map(person => Duty { person, date, place }))
}

fn exchanges_with(roster: Roster, date: Date) -> List<Exchange> {
  in_month = dates_of(date.year_month()).flat_map(other => duties(roster, other))
  var found = List<Exchange>()
  for here in duties(roster, date) {
    for there in in_month {
      // Within a night, each pair would otherwise come up twice.
      if there.date != date or Int(here.place) < Int(there.place) {
        found.push(Exchange { here, there })
      }
    }
  }

  found
}

fn offer_of(exchange: Exchange, roster: Roster, tonight: Date) -> Offer? {
  if not exchange.is_allowed(roster, tonight) { return none }
  clears = cleared(exchange, roster, exchange.here.date)
  if clears.is_empty() { return none }
  if exchange.is_within_night() {
    return Offer { exchange, clears, clears_there: [], back_to_back: [] }
  }

  Offer {
    exchange,
    clears,
    clears_there: cleared(exchange, roster, exchange.there.date),
    back_to_back: back_to_back(exchange, roster),
  }
}

fn cleared(exchange: Exchange, roster: Roster, date: Date) -> List<System> {
  remaining = flagged(roster, date, exchange.night_after(roster, date))
  flagged(roster, date, roster.night(date)).filter(system => not remaining.has(system))
}

fn back_to_back(exchange: Exchange, roster: Roster) -> List<PersonId> {
  moves = [(exchange.there.person, exchange.here.date), (exchange.here.person, exchange.there.date)]
  var found = List<PersonId>()
  for (person, date) in moves {
    neighbors = [-1, 1].filter_map(days => date.plus_days(days))
    if neighbors.any(other => exchange.night_after(roster, other).order.has(person)) {
      found.push(person)
    }
  }

  found
}

// The best offer clears the most, then tires the fewest people, and then moves them the least.
fn Offer.rank(self) -> (Int, Int, Int, Int) {
  distance = time.days_between(@exchange.here.date, @exchange.there.date).abs()
  (-@clears.size, -@clears_there.size, @back_to_back.size, distance)
}
