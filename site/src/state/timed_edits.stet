// The edits that must leave alone the nights that are over. Each reads the clock when it's made.
import time { Date, YearMonth }
import ../rules/cover/plan { Plan }
import ../rules/cover/replacement { Replacement }
import ../rules/exchange { Exchange }
import ../rules/filling/month as filling
import ../rules/night { CallOrder }
import ../rules/outlook { empty_places }
import ../rules/roster { Roster }
import ../rules/team { Person }
import ./clock
import ./saving
import ./store

// Gives the change the night that's under way now, by the hours of the roster that it's changing.
// Returns whether anything changed.
fn change_from_tonight<E>(make_change: pure fn(edit Roster, Date) fails E) -> ignorable Bool
    fails E {
  now = clock.read_again()
  store.change(roster => make_change(edit roster, roster.hours.night_at(now)))
}

pub fn remove_person(seen: Person) {
  change_from_tonight((roster, tonight) => roster.remove_person(seen, tonight))
}

pub fn make_exchange(exchange: Exchange) -> Bool {
  change_from_tonight((roster, tonight) => { _ = exchange.make(edit roster, tonight) })
}

pub fn make_replacement(replacement: Replacement) -> Bool {
  change_from_tonight((roster, tonight) => { _ = replacement.make(edit roster, tonight) })
}

pub fn exchange_as_cover(exchange: Exchange, seen: CallOrder) -> Bool {
  change_from_tonight((roster, tonight) => {
    _ = exchange.make_as_cover(edit roster, seen, tonight)
  })
}

// A plan that began from a stale clock or roster could never be accepted.
pub fn plan_cover(month: YearMonth) -> Plan {
  saving.read_again()
  roster = copy store.current
  Plan(roster, month, roster.hours.night_at(clock.read_again()))
}

pub fn accept_plan(plan: Plan) -> Bool {
  change_from_tonight((roster, tonight) => { _ = plan.accept(edit roster, tonight) })
}

pub type FillOutcome = all_filled | left_empty(places: Int) | nights_ended

pub fn fill_month(month: YearMonth) -> FillOutcome {
  shown_as_tonight = copy store.tonight
  has_filled =
    change_from_tonight((roster, tonight) => filling.fill_month(edit roster, month, tonight))
  places = empty_places(store.current, month, store.tonight)
  if places > 0 { return :left_empty(places) }
  if has_filled { return :all_filled }

  // The lead saw empty places, yet there were none to fill. If tonight has moved on since, their
  // nights have ended. Otherwise, another tab has filled them.
  if store.tonight > shown_as_tonight { :nights_ended } else { :all_filled }
}
