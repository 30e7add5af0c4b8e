// Who could take one person's place on a night.
import icons { Icon }
import widgets/toasts
import ../rules/cover/replacement { Obstacle, Replacement }
import ../rules/cover/stand_ins { StandIn, ruled_out, stand_ins }
import ../rules/duty { Duty }
import ../rules/exchange { Exchange }
import ../rules/night { CallOrder }
import ../rules/offers { cover_offers }
import ../rules/team { PersonId }
import ../state/selection
import ../state/store
import ../state/timed_edits
import ./exchanges { OfferRow }
import ./words

const exchanges_at_first = 5

table reason(obstacle: Obstacle) -> Str {
  :on_call   => "is already on call"
  :shadowing => "is shadowing"
  :away      => "is away"
  :long_run  => "would have too many nights in a row"
  :harm      => "would harm a system"
}

fn name(person: PersonId) -> Text { words.name_of(person, store.current) }

pub view FindCover(duty: Duty) {
  live able = stand_ins(store.current, duty, store.tonight)
  live unable = ruled_out(store.current, duty)

  <header class="row">
    <h3>"Cover for {name(duty.person)} on {words.day(duty.date)}"</h3>
    <button class="icon ghost small end" aria-label="Close cover" on.click={close(duty)}>
      <Icon name={icons.x}/>
    </button>
  </header>
  <h4>"Stand-ins"</h4>
  if @able.is_empty() {
    <p>"Nobody can stand in."</p>
  } else {
    <ul class="choices stand-ins">
      for stand_in in @able key stand_in.replacement.stand_in { <StandInRow stand_in={stand_in}/> }
    </ul>
  }
  if not @unable.is_empty() {
    <ul class="ruled-out muted" aria-label="Who can't stand in">
      for other in @unable { <li>"{name(other.person)} {reason(other.obstacle)}"</li> }
    </ul>
  }
  <h4>"Exchanges"</h4>
  <CoverExchanges duty={duty} seen={store.current.night(duty.date).order}/>
}

view CoverExchanges(duty: Duty, seen: CallOrder) {
  var shows_all = false
  live found = cover_offers(store.current, duty, store.tonight)
  live shown = if @shows_all { @found.size } else { min(@found.size, exchanges_at_first) }

  if @found.is_empty() {
    <p>"No other night this month can be exchanged for this one."</p>
    return
  }

  <ul class="choices exchanges">
    for offer in @found[..@shown] key offer.exchange {
      <OfferRow offer={offer} on.accept={trade(offer.exchange, seen)}/>
    }
  </ul>
  if @shown < @found.size {
    <button class="ghost small" on.click={@shows_all = true}>
      "Show all {@found.size} exchanges"
    </button>
  }
}

// The focus goes back to the call order, which a long list may have scrolled out of sight.
fn close(duty: Duty) {
  selection.close_cover()
  Window.focus("call-{duty.place.name}")
}

fn refuse() {
  toasts.show(
    "The roster has changed or the night has ended, so that cover no longer works.",
    kind: :warning,
  )
}

fn trade(exchange: Exchange, seen: CallOrder) {
  if not timed_edits.exchange_as_cover(exchange, seen) { return refuse() }
  toasts.show(words.traded(exchange, store.current), kind: :success)
  close(exchange.here)
}

fn choose(replacement: Replacement) {
  if not timed_edits.make_replacement(replacement) { return refuse() }
  covers = words.covers(replacement.stand_in, replacement.duty.person, store.current)
  toasts.show("{covers} on {words.day(replacement.duty.date)}.", kind: :success)
  close(replacement.duty)
}

view StandInRow(stand_in: StandIn) {
  live who = name(stand_in.replacement.stand_in)

  <li>
    <div class="terms">
      <p><b>{@who}</b>" would have {stand_in.in_month.with_noun("night", "nights")} this month"</p>
      <p>{words.call_order(stand_in.replacement.order, store.current)}</p>
      if not stand_in.clears.is_empty() {
        <p class="success">"Clears {words.system_names(stand_in.clears)}"</p>
      }
      if not stand_in.flags_left.is_empty() {
        <p class="danger">"Leaves {words.system_names(stand_in.flags_left)} flagged"</p>
      }
      if stand_in.in_a_row > 1 { <p class="warning">{words.in_a_row(stand_in.in_a_row)}</p> }
    </div>
    <button class="small" aria-label="Choose {@who}" on.click={choose(stand_in.replacement)}>
      "Choose"
    </button>
  </li>
}
