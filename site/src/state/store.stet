// The roster, which is saved in this browser at every change.
import json
import storage
import time { Date, YearMonth }
import extra/undo
import ../rules/backup { read_roster }
import ../rules/cover/plan { Plan }
import ../rules/cover/replacement { Replacement }
import ../rules/example { example_roster }
import ../rules/exchange { Exchange }
import ../rules/filling/month as filling
import ../rules/hours { Hours }
import ../rules/night { CallOrder, Night, Place }
import ../rules/roster { Roster }
import ../rules/team { Person, PersonId }
import ./clock

var first_visit = example_roster(Hours {}.night_at(clock.now))

// Earlier versions saved the roster here. It's only read, and stands in until the next change.
live earlier = storage.slot("roster", @first_visit, from_text: read_roster)

// This is the one area that outlasts a crash. Undo would erase what another tab has done, so the
// history ends there.
live slot = storage.slot(
  "roster",
  @earlier.value,
  from_text: read_roster,
  area: :unsent,
  on.outside_change: @history.clear(),
)

live is_unreadable = @slot.is_unreadable or (@slot.found is none and @earlier.is_unreadable)

data Unreadable { text: Text, is_dismissed: Bool = false }
Unreadable is json.Json

// Text that couldn't be read is kept here once something has taken its place. The slot's own copy
// wouldn't do, since it makes none of what an earlier version saved.
live set_aside = storage.slot<Unreadable?>("unreadable", none, area: :unsent)

pub live has_unreadable_text = @is_unreadable or @set_aside.value?.is_dismissed == false
pub live current: Roster = @slot.value
pub live tonight = @current.hours.night_at(clock.now)

pub const undo_steps = 100

var history = undo.History<Roster>.new(max_steps: undo_steps)

pub live can_undo = @history.can_undo()
pub live can_redo = @history.can_redo()

// Reading again ends the history if another tab has saved a change that this one hasn't heard of.
fn prepare_to_save() {
  @slot.read_again()
  if @is_unreadable and unreadable_text() is some(text) {
    @set_aside.set(Unreadable { text })
  } else if @set_aside.has_failed {
    @set_aside.set(@set_aside.value)
  }
}

// Returns whether anything changed.
pub fn change<E>(make_change: pure fn(edit Roster) fails E) -> ignorable Bool fails E {
  prepare_to_save()
  before = @slot.change(roster => {
    kept = copy roster
    make_change(edit roster)
    kept
  })

  if before == @current { return false }
  @history.record(before)
  true
}

pub fn change_night(date: Date, make_change: pure fn(edit Night)) {
  change(roster => roster.change_night(date, make_change))
}

pub fn assign(date: Date, place: Place, person: PersonId?) {
  change(roster => roster.assign(date, place, person))
}

// `tonight` can be a minute behind, or days after a laptop's sleep. So this gives the change the
// night that's under way now.
fn change_from_tonight<E>(make_change: pure fn(edit Roster, Date) fails E) -> ignorable Bool
    fails E {
  clock.read_again()
  now = copy clock.now
  change(roster => make_change(edit roster, roster.hours.night_at(now)))
}

pub fn make_exchange(exchange: Exchange) -> Bool {
  change_from_tonight((roster, tonight) => { _ = exchange.make(edit roster, tonight) })
}

// Returns whether any place was filled.
pub fn fill_month(month: YearMonth) -> Bool {
  change_from_tonight((roster, tonight) => filling.fill_month(edit roster, month, tonight))
}

pub fn remove_person(seen: Person) {
  change_from_tonight((roster, tonight) => roster.remove_person(seen, tonight))
}

pub fn make_replacement(replacement: Replacement) -> Bool {
  change_from_tonight((roster, tonight) => { _ = replacement.make(edit roster, tonight) })
}

pub fn exchange_as_cover(exchange: Exchange, seen: CallOrder) -> Bool {
  change_from_tonight((roster, tonight) => {
    _ = exchange.make_as_cover(edit roster, seen, tonight)
  })
}

// A plan that began from a stale clock or roster could never be accepted.
pub fn plan_cover(month: YearMonth) -> Plan {
  @slot.read_again()
  roster = copy @current
  clock.read_again()
  Plan(roster, month, roster.hours.night_at(clock.now))
}

pub fn accept_plan(plan: Plan) -> Bool {
  change_from_tonight((roster, tonight) => { _ = plan.accept(edit roster, tonight) })
}

pub fn replace_roster(replacement: Roster) { change(roster => roster = replacement) }

pub fn undo_change() {
  prepare_to_save()
  var roster = copy @current
  if @history.undo(edit roster) { @slot.set(roster.in_place_of(@current)) }
}

pub fn redo_change() {
  prepare_to_save()
  var roster = copy @current
  if @history.redo(edit roster) { @slot.set(roster.in_place_of(@current)) }
}

pub fn unreadable_text() -> Text? {
  @slot.read_again()
  @set_aside.read_again()
  if not @is_unreadable { return @set_aside.value?.text }
  Storage.get(if @slot.is_unreadable { :unsent } else { :local }, "roster")
}

pub fn dismiss_unreadable_text() {
  text = unreadable_text() else return
  @set_aside.set(Unreadable { text, is_dismissed: true })
  if @is_unreadable and not @set_aside.has_failed {
    // The slot wouldn't save a roster that hasn't changed.
    _ = Storage.set(:unsent, "roster", json.encode(@current))
  }
}
