// Finds the exchanges that would clear a night's flags or cover one place, and puts the best first.
import time { Date, YearMonth }
import ./duty { Duty, duties, duties_in, is_held }
import ./exchange { Exchange, can_trade }
import ./flags { flagged, outcome }
import ./roster { Roster }
import ./runs { Run }
import ./team { System }

pub data Offer {
  exchange: Exchange,
  clears: List<System>,
  // The flags that it clears on the other night as well.
  clears_there: List<System>,
  // The runs of those whose new night would be next to another of theirs.
  runs: List<Run>,
}

spec fn is_cleared(system: System, date: Date, exchange: Exchange, roster: Roster) -> Bool {
  roster.systems.has(system)
    and outcome(roster, system, date, roster.night(date)).is_flagged()
    and not outcome(roster, system, date, exchange.night_after(roster, date)).is_flagged()
}

spec fn tells_the_truth(offer: Offer, roster: Roster) -> Bool {
  exchange = offer.exchange
  has_two_nights = exchange.here.date != exchange.there.date
  every system: System {
    offer.clears.has(system) == is_cleared(system, exchange.here.date, exchange, roster)
      and offer.clears_there.has(system)
        == (has_two_nights and is_cleared(system, exchange.there.date, exchange, roster))
  }
    and every run: Run {
      offer.runs.has(run) == (exchange.new_runs(roster).has(run) and run.nights() >= 2)
    }
}

// A swap within a night is listed from its earlier place.
spec fn starts_on(exchange: Exchange, date: Date) -> Bool {
  (here, there) = (exchange.here, exchange.there)
  here.date == date and (there.date != date or Int(here.place) < Int(there.place))
}

spec fn would_help(exchange: Exchange, roster: Roster, tonight: Date) -> Bool {
  exchange.is_allowed(roster, tonight)
    and not cleared(exchange, roster, exchange.here.date).is_empty()
}

pub fn offers(roster: Roster, date: Date, tonight: Date) -> List<Offer> {
  claim every offer in result {
    offer.exchange.is_allowed(roster, tonight) and not offer.clears.is_empty()
  }

  claim every offer in result {
    offer.exchange.here.date == date and tells_the_truth(offer, roster)
  }

  // None is missed, so the page is right when it says that no exchange would help.
  claim every exchange: Exchange {
    if starts_on(exchange, date) and would_help(exchange, roster, tonight) {
      any offer in result { offer.exchange == exchange }
    }
  }

  var found =
    exchanges_with(roster, date).filter_map(exchange => offer_of(exchange, roster, tonight))
  found.sort_by(offer => offer.rank())
  found
}

// These needn't clear anything.
pub fn cover_offers(roster: Roster, duty: Duty, tonight: Date) -> List<Offer> {
  claim every offer in result { tells_the_truth(offer, roster) }
  claim every exchange: Exchange {
    is_offered = any offer in result { offer.exchange == exchange }
    is_offered
      == (exchange.here == duty
        and exchange.gives_cover(roster)
        and exchange.is_allowed(roster, tonight))
  }

  allowed = exchanges_with(roster, duty.date).filter(exchange => {
    exchange.here == duty and exchange.gives_cover(roster) and exchange.is_allowed(roster, tonight)
  })

  prove every exchange: Exchange {
    if exchange.here == duty
        and exchange.gives_cover(roster)
        and exchange.is_allowed(roster, tonight) {
      allowed.has(exchange)
    }
  }

  var found = allowed.map(exchange => terms_of(exchange, roster))
  prove every at, exchange in allowed { found[at].exchange == exchange }
  prove every exchange in allowed {
    any offer in found { offer.exchange == exchange }
  }

  found.sort_by(offer => offer.rank())
  found
}

spec fn has_pairs(found: [Exchange], heres: [Duty], theres: [Duty], date: Date) -> Bool {
  every pair: Exchange {
    if starts_on(pair, date) and heres.has(pair.here) and theres.has(pair.there) { found.has(pair) }
  }
}

fn exchanges_with(roster: Roster, date: Date) -> List<Exchange> {
  claim every exchange in result { exchange.here.date == date }
  claim every exchange: Exchange {
    if starts_on(exchange, date) and can_trade(exchange.here, exchange.there, roster) {
      result.has(exchange)
    }
  }

  in_month = duties_in(roster, date.year_month())
  on_date = duties(roster, date)
  var found = List<Exchange>()
  for i, here in on_date {
    invariant has_pairs(found, on_date[..i], in_month, date)

    for j, there in in_month {
      invariant has_pairs(found, [here], in_month[..j], date)

      // Within a night, each pair would otherwise come up twice.
      if there.date != date or Int(here.place) < Int(there.place) {
        found.push(Exchange { here, there })
      }
    }
  }

  found
}

fn offer_of(exchange: Exchange, roster: Roster, tonight: Date) -> Offer? {
  claim (result is not none) == would_help(exchange, roster, tonight)
  claim if result is some(offer) {
    offer.exchange == exchange and tells_the_truth(offer, roster)
  }

  if not exchange.is_allowed(roster, tonight) { return none }
  offer = terms_of(exchange, roster)
  if offer.clears.is_empty() { none } else { offer }
}

fn terms_of(exchange: Exchange, roster: Roster) -> Offer {
  claim result.exchange == exchange and tells_the_truth(result, roster)
  claim result.clears == cleared(exchange, roster, exchange.here.date)

  clears = cleared(exchange, roster, exchange.here.date)
  if exchange.is_within_night() {
    return Offer { exchange, clears, clears_there: [], runs: [] }
  }

  Offer {
    exchange,
    clears,
    clears_there: cleared(exchange, roster, exchange.there.date),
    runs: exchange.new_runs(roster).filter(run => run.nights() > 1),
  }
}

fn cleared(exchange: Exchange, roster: Roster, date: Date) -> List<System> {
  claim every system: System {
    result.has(system) == is_cleared(system, date, exchange, roster)
  }

  remaining = flagged(roster, date, exchange.night_after(roster, date))
  flagged(roster, date, roster.night(date)).filter(system => not remaining.has(system))
}

// The best offer clears the most, then tires the fewest people, and then moves them the least.
fn Offer.rank(self) -> (Int, Int, Int, Int) {
  distance = time.days_between(@exchange.here.date, @exchange.there.date).abs()
  (-@clears.size, -@clears_there.size, @runs.size, distance)
}
