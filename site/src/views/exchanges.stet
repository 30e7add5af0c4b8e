// The exchanges that would clear a night's flags.
import time { Date }
import widgets/toasts
import ../rules/duty { Duty }
import ../rules/exchange { Exchange }
import ../rules/offers { Offer, offers }
import ../rules/team { PersonId }
import ../state/store
import ../state/timed_edits
import ./words

const offers_at_a_time = 3

pub view Exchanges(date: Date) {
  var shown = offers_at_a_time
  live found = offers(store.current, date, store.tonight)

  if @found.is_empty() {
    <p class="muted no-offers">
      "No single exchange this month clears a flag here without harming another system, "
      "or giving someone more than {words.in_a_row(store.current.run_limit)}. "
      "Try choosing someone else above."
    </p>
    return
  }

  <ul class="choices offers">
    for offer in @found[..min(@shown, @found.size)] key offer.exchange {
      <OfferRow offer={offer} on.accept={accept(offer.exchange)}/>
    }
  </ul>
  if @found.size > @shown {
    <button class="ghost small" on.click={@shown += offers_at_a_time}>"Show more"</button>
  }
}

fn name(person: PersonId) -> Text { words.name_of(person, store.current) }

fn accept(exchange: Exchange) {
  earlier = min(exchange.here.date, exchange.there.date)
  if timed_edits.make_exchange(exchange) {
    toasts.show(words.traded(exchange, store.current), kind: :success)
  } else if earlier < store.tonight {
    toasts.show(
      "The night of {words.day(earlier)} has ended, so that exchange wasn't made.",
      kind: :warning,
    )
  } else {
    toasts.show("The roster has changed, so that exchange no longer works.", kind: :warning)
  }
}

pub view OfferRow(offer: Offer, on.accept) {
  <li>
    <div class="terms">
      <Move person={offer.exchange.there.person} to={offer.exchange.here}/>
      <Move person={offer.exchange.here.person} to={offer.exchange.there}/>
      if not offer.clears.is_empty() {
        <p class="success">"Clears {words.system_names(offer.clears)}"</p>
      }
      if not offer.clears_there.is_empty() {
        <p class="success">
          if offer.clears.is_empty() { "Clears " } else { "Also clears " }
          "{words.system_names(offer.clears_there)} on {words.day(offer.exchange.there.date)}"
        </p>
      }
      for run in offer.runs {
        <p class="warning">"{name(run.person)} would have {words.in_a_row(run.nights())}"</p>
      }
    </div>
    // The second half of a double click would land on the next offer.
    <button class="small" on.click={if event.click_count <= 1 { on.accept() }}>
      if offer.exchange.is_within_night() { "Swap order" } else { "Exchange" }
    </button>
  </li>
}

view Move(person: PersonId, to: Duty) {
  <p><b>{name(person)}</b>" takes {to.place.ordinal} call on {words.day(to.date)}"</p>
}
