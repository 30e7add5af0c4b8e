// Finds the exchanges that would clear a night's flags, and puts the best first.
import time { Date }
import ./cover { flagged, outcome }
import ./exchange { Duty, Exchange, can_trade, is_held }
import ./night { Place }
import ./roster { Roster }
import ./tally { dates_of }
import ./team { PersonId, System }

pub data Offer {
  exchange: Exchange,
  clears: List<System>,
  // The flags that it clears on the other night as well.
  clears_there: List<System>,
  // Those whose new night would be next to another of theirs.
  back_to_back: List<PersonId>,
}

spec fn is_cleared(system: System, date: Date, exchange: Exchange, roster: Roster) -> Bool {
  roster.systems.has(system)
    and outcome(roster, system, date, roster.night(date)).is_flagged()
    and not outcome(roster, system, date, exchange.night_after(roster, date)).is_flagged()
}

// Once the exchange is made, the person has the night before this date or the night after it.
spec fn has_neighbor(person: PersonId, date: Date, exchange: Exchange, roster: Roster) -> Bool {
  (date.plus_days(-1) is some(eve) and exchange.night_after(roster, eve).order.has(person))
    or (date.plus_days(1) is some(next) and exchange.night_after(roster, next).order.has(person))
}

spec fn is_tired(person: PersonId, exchange: Exchange, roster: Roster) -> Bool {
  (here, there) = (exchange.here, exchange.there)
  (person == here.person and has_neighbor(person, there.date, exchange, roster))
    or (person == there.person and has_neighbor(person, here.date, exchange, roster))
}

spec fn tells_the_truth(offer: Offer, roster: Roster) -> Bool {
  exchange = offer.exchange
  has_two_nights = exchange.here.date != exchange.there.date
  every system: System {
    offer.clears.has(system) == is_cleared(system, exchange.here.date, exchange, roster)
      and offer.clears_there.has(system)
        == (has_two_nights and is_cleared(system, exchange.there.date, exchange, roster))
  }
    and every person: PersonId {
      offer.back_to_back.has(person) == (has_two_nights and is_tired(person, exchange, roster))
    }
}

// A swap within a night is listed from its earlier place.
spec fn starts_on(exchange: Exchange, date: Date) -> Bool {
  (here, there) = (exchange.here, exchange.there)
  here.date == date and (there.date != date or Int(here.place) < Int(there.place))
}

spec fn would_help(exchange: Exchange, roster: Roster, tonight: Date) -> Bool {
  exchange.is_allowed(roster, tonight)
    and not cleared(exchange, roster, exchange.here.date).is_empty()
}

pub fn offers(roster: Roster, date: Date, tonight: Date) -> List<Offer> {
  claim every offer in result {
    offer.exchange.is_allowed(roster, tonight) and not offer.clears.is_empty()
  }

  claim every offer in result {
    offer.exchange.here.date == date and tells_the_truth(offer, roster)
  }

  // None is missed, so the page is right when it says that no exchange would help.
  claim every exchange: Exchange {
    if starts_on(exchange, date) and would_help(exchange, roster, tonight) {
      any offer in result { offer.exchange == exchange }
    }
  }

  var found =
    exchanges_with(roster, date).filter_map(exchange => offer_of(exchange, roster, tonight))
  found.sort_by(offer => offer.rank())
  found
}

fn duties(roster: Roster, date: Date) -> List<Duty> {
  claim every duty: Duty {
    result.has(duty) == (duty.date == date and is_held(duty, roster))
  }

  order = roster.night(date).order
  Place.all.filter_map(place => order.at(place).map(person => Duty { person, date, place }))
}

spec fn has_pairs(found: [Exchange], heres: [Duty], theres: [Duty], date: Date) -> Bool {
  every pair: Exchange {
    if starts_on(pair, date) and heres.has(pair.here) and theres.has(pair.there) { found.has(pair) }
  }
}

fn exchanges_with(roster: Roster, date: Date) -> List<Exchange> {
  claim every exchange in result { exchange.here.date == date }
  claim every exchange: Exchange {
    if starts_on(exchange, date) and can_trade(exchange.here, exchange.there, roster) {
      result.has(exchange)
    }
  }

  in_month = dates_of(date.year_month()).flat_map(other => duties(roster, other))
  prove every duty: Duty {
    if duty.date.year_month() == date.year_month() and is_held(duty, roster) { in_month.has(duty) }
  } by {
    prove dates_of(date.year_month())[duty.date.day - 1] == duty.date
  }

  on_date = duties(roster, date)
  var found = List<Exchange>()
  for i, here in on_date {
    invariant has_pairs(found, on_date[..i], in_month, date)

    for j, there in in_month {
      invariant has_pairs(found, [here], in_month[..j], date)

      // Within a night, each pair would otherwise come up twice.
      if there.date != date or Int(here.place) < Int(there.place) {
        found.push(Exchange { here, there })
      }
    }
  }

  found
}

fn offer_of(exchange: Exchange, roster: Roster, tonight: Date) -> Offer? {
  claim (result is not none) == would_help(exchange, roster, tonight)
  claim if result is some(offer) {
    offer.exchange == exchange and tells_the_truth(offer, roster)
  }

  if not exchange.is_allowed(roster, tonight) { return none }
  clears = cleared(exchange, roster, exchange.here.date)
  if clears.is_empty() { return none }
  if exchange.is_within_night() {
    return Offer { exchange, clears, clears_there: [], back_to_back: [] }
  }

  Offer {
    exchange,
    clears,
    clears_there: cleared(exchange, roster, exchange.there.date),
    back_to_back: back_to_back(exchange, roster),
  }
}

fn cleared(exchange: Exchange, roster: Roster, date: Date) -> List<System> {
  claim every system: System {
    result.has(system) == is_cleared(system, date, exchange, roster)
  }

  remaining = flagged(roster, date, exchange.night_after(roster, date))
  flagged(roster, date, roster.night(date)).filter(system => not remaining.has(system))
}

fn back_to_back(exchange: Exchange, roster: Roster) -> List<PersonId> {
  claim every id: PersonId { result.has(id) == is_tired(id, exchange, roster) }

  moves = [(exchange.there.person, exchange.here.date), (exchange.here.person, exchange.there.date)]
  var found = List<PersonId>()
  for (person, date) in moves {
    neighbors = [-1, 1].filter_map(days => date.plus_days(days))
    if neighbors.any(other => exchange.night_after(roster, other).order.has(person)) {
      found.push(person)
    }
  }

  found
}

// The best offer clears the most, then tires the fewest people, and then moves them the least.
fn Offer.rank(self) -> (Int, Int, Int, Int) {
  distance = time.days_between(@exchange.here.date, @exchange.there.date).abs()
  (-@clears.size, -@clears_there.size, @back_to_back.size, distance)
}
