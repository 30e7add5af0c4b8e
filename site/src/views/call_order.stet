// Chooses a night's first, second and third call.
import time { Date }
import extra/sortable { Sortable }
import widgets/menus
import ../rules/duty { Duty }
import ../rules/flags
import ../rules/night { Place }
import ../rules/tally { tally }
import ../rules/team { Person, PersonId }
import ../state/selection
import ../state/store
import ./words

type Slot { place: Place, holder: PersonId? }

// A row is known by its person, so that it keeps the focus when it moves.
fn Slot.id(self) -> Text {
  if @holder is some(person) { "{Int(person)}" } else { @place.name }
}

pub view CallOrderEditor(date: Date) {
  live slots =
    Place.all.map(place => Slot { place, holder: store.current.night(date).order.at(place) })

  fn reorder(from: Place, to: Place) {
    store.change_night(date, night => night.order = night.order.moving(from, to))
  }

  <Sortable
    class="call-order"
    items={@slots}
    id={slot => slot.id()}
    name={slot => slot.place.label}
    label="Call order"
    by_handle_only={true}
    on.move={reorder(Place.all[value.from.index], Place.all[value.to.index])}
  >
    view row(slot) {
      <Picker date={date} place={slot.place}/>
      if slot.holder is some(person) {
        <CoverButton duty={Duty { person, date, place: slot.place }}/>
      }
    }
  </Sortable>
}

view CoverButton(duty: Duty) {
  if not duty.can_be_given_up(store.current, store.tonight) { return }
  <button
    class="small find-cover"
    aria-label="Find cover for {words.name_of(duty.person, store.current)}"
    on.click={selection.open_cover(duty)}
  >
    "Find cover"
  </button>
}

view Picker(date: Date, place: Place) {
  live holder = store.current.night(date).order.at(place)

  fn assign(person: PersonId?) {
    store.assign(date, place, person)
    Window.focus("call-{place.name}")
  }

  <menus.Select
    id="call-{place.name}"
    class="picker"
    aria-label={place.label}
    popup_class="people-list"
  >
    view label() {
      <span class="ordinal">{place.ordinal}</span>
      if store.current.holder(date, place) is some(person) {
        <Who person={person} date={date}/>
        <small class="muted wide-only">"{person.wait} min wait"</small>
      } else {
        <span class="who muted">"Choose someone"</span>
      }
    }
    for person in store.current.people {
      <menus.Option selected={@holder == person.id} on.click={assign(person.id)}>
        <Who person={person} date={date}/>
        <Forecast person={person.id} date={date} place={place}/>
      </menus.Option>
    }
    <menus.Option selected={@holder is none} on.click={assign(none)}>
      <span class="who">"Nobody"</span>
    </menus.Option>
  </menus.Select>
}

view Who(person: Person, date: Date) {
  <span class="who">
    <b>{person.name}</b>
    if store.current.has_left(person.id) { <span class="badge">"Has left"</span> }
    if person.is_shadowing { <span class="badge">"Shadowing"</span> }
    if person.is_away(date) { <span class="badge danger">"Away"</span> }
  </span>
}

// How busy the person's month is, and how the night would stand if they were chosen.
view Forecast(person: PersonId, date: Date, place: Place) {
  live night = store.current.night(date).placing(person, place)
  live flags = flags.flagged(store.current, date, @night).size

  <small class="muted">
    {tally(store.current, person, date.year_month()).nights.with_noun("night", "nights")}
  </small>
  <span class="badge forecast" class.success={@flags == 0} class.danger={@flags > 0}>
    {@flags.with_noun("flag", "flags")}
  </span>
}
