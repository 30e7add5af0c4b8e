// All that the support lead has entered.
import json { Json }
import time { Date }
import ./flags { flagged }
import ./hours { Hours }
import ./night { Night, Place }
import ./team { Person, PersonId, RunLimit, System, SystemId, unsaved_id }

pub data Roster {
  people: List<Person> = [],
  // Those who were removed but kept a night, with their details as they were then.
  leavers: List<Person> = [],
  systems: List<System> = [],
  // Each night is filed under the date that it starts on.
  nights: Map<Date, Night> = Map(),
  hours: Hours = Hours {},
  run_limit: RunLimit = 3,
  // An id is never used again, so a newcomer can't inherit someone else's nights.
  next_id: Int = 1,
  is_example: Bool = false,
}

pub Roster is Json

// A person or a system is no longer as the lead saw it when she began to edit or remove it.
pub data Outdated {}

// A roster that isn't sound is refused when it's read, so an edit that broke this would lose the
// lead's work at the next reload.
pub spec fn is_sound(roster: Roster) -> Bool {
  are_ids_sound(roster.people + roster.leavers, roster.systems, roster.next_id)
    and has_no_strangers(roster)
}

// Each id has been given out, and just once.
pub spec fn are_ids_sound(people: [Person], systems: [System], next_id: Int) -> Bool {
  unsaved_id < next_id
    and every person in people { unsaved_id < Int(person.id) < next_id }
    and every system in systems { unsaved_id < Int(system.id) < next_id }
    and every i, a in people {
      every j, b in people { i == j or a.id != b.id }
    }
    and every i, a in systems {
      every j, b in systems { i == j or a.id != b.id }
    }
    and every person in people {
      every system in systems { Int(person.id) != Int(system.id) }
    }
}

pub spec fn has_no_strangers(roster: Roster) -> Bool {
  every date: Date {
    every id: PersonId {
      if roster.night(date).order.has(id) { roster.person_or_leaver(id) is not none }
    }
  }
}

pub fn Roster.night(self, date: Date) -> Night {
  claim if @nights.has(date) { result == @nights[date] } else { result == Night {} }

  @nights.get(date) else Night {}
}

pub spec fn works(roster: Roster, person: PersonId, date: Date) -> Bool {
  roster.night(date).order.has(person)
}

pub fn Roster.person(self, id: PersonId) -> read Person? {
  claim if result is some(found) { found.id == id and @people.has(found) }
  claim (result is none) == every person in @people { person.id != id }

  @people.first_where(person => person.id == id)
}

pub fn Roster.person_or_leaver(self, id: PersonId) -> read Person? {
  claim if result is some(found) {
    found.id == id and (@people.has(found) or @leavers.has(found))
  }

  claim (result is none) == (@person(id) is none and not @has_left(id))

  if @person(id) is some(person) { return person }
  @leavers.first_where(leaver => leaver.id == id)
}

pub fn Roster.has_left(self, id: PersonId) -> Bool { @leavers.any(leaver => leaver.id == id) }

pub fn Roster.system(self, id: SystemId) -> read System? {
  claim if result is some(found) { found.id == id and @systems.has(found) }
  claim (result is none) == every system in @systems { system.id != id }

  @systems.first_where(system => system.id == id)
}

pub fn Roster.holder(self, date: Date, place: Place) -> read Person? {
  @person_at(@night(date), place)
}

pub fn Roster.person_at(self, night: Night, place: Place) -> read Person? {
  claim if night.order.at(place) is some(id) {
    result == @person_or_leaver(id)
  } else {
    result is none
  }

  @person_or_leaver(try night.order.at(place))
}

pub fn Roster.called(self, night: Night) -> List<Person> {
  var called = List<Person>()
  if @person_at(night, :first) is some(person) { called.push(person) }
  if @person_at(night, :second) is some(person) { called.push(person) }
  if @person_at(night, :third) is some(person) { called.push(person) }
  called
}

// The people, the systems, the hours and each night's marks are all the same.
pub spec fn differs_only_in_calls(after: Roster, before: Roster) -> Bool {
  identical(after, Roster { ..before, nights: after.nights }) and every date: Date {
    after.night(date) == Night { ..before.night(date), order: after.night(date).order }
  }
}

pub fn Roster.change_night(edit self, date: Date, change: fn(edit Night)) {
  change(edit @nights.get_or_insert(date, Night {}))
}

pub fn Roster.assign(edit self, date: Date, place: Place, person: PersonId?) {
  claim if is_sound(old self) { is_sound(self) }
  spec is_gone = person is some(chosen) and (old self).person(chosen) is none
  claim if is_gone { identical(self, old self) }
  claim if not is_gone {
    @night(date).order == (old self).night(date).order.placing(person, place)
  }

  claim every other: Date { other == date or @night(other) == (old self).night(other) }
  claim differs_only_in_calls(self, old self)

  // Another tab may just have removed them.
  if person is some(id) and @person(id) is none { return }
  @nights[date] = @night(date).placing(person, place)
}

// Replaces the person who was `seen`. If that's none, it adds one, under a new id.
pub fn Roster.save_person(edit self, person: Person, seen: Person? = none) {
  claim fails == ((old self).person(person.id) != seen)
  claim if fails { identical(self, old self) }
  claim if is_sound(old self) { is_sound(self) }
  claim identical(self, Roster { ..old self, people: @people, next_id: @next_id })
  claim every at, other in old @people { other.id == person.id or @people[at] == other }
  claim fails
    or if seen is none {
      @people == old @people + [Person { ..person, id: PersonId(old @next_id) }]
    } else {
      @people.size == old @people.size and @person(person.id) == person
    }

  // A newcomer inherits nobody's nights.
  claim if is_sound(old self) {
    every date: Date { not @night(date).order.has(PersonId(old @next_id)) }
  }

  if @person(person.id) != seen { fail Outdated {} }

  // Nobody has the next id yet, so no night can hold it.
  prove if is_sound(self) { @person_or_leaver(PersonId(@next_id)) is none }
  if @people.find_where(other => other.id == person.id) is some(at) {
    @people[at] = person
  } else {
    @people.push(Person { ..person, id: PersonId(@next_id) })
    @next_id += 1
  }
}

pub fn Roster.remove_person(edit self, seen: Person, tonight: Date) {
  claim fails == ((old self).person(seen.id) != seen)
  claim if fails { identical(self, old self) }
  claim if is_sound(old self) { is_sound(self) }
  claim fails or every date, night in @nights { date < tonight or not night.order.has(seen.id) }
  claim fails or @people == (old @people).filter(person => person.id != seen.id)

  // Everyone else keeps their places, and nobody moves up into the empty one.
  claim fails or every date: Date {
    every place: Place {
      held = (old self).night(date).order.at(place)
      @night(date).order.at(place) == if held == seen.id and date >= tonight { none } else { held }
    }
  }

  // A night that's over calls the same people, and all their details are the same.
  claim if is_sound(old self) {
    every date: Date {
      every place: Place {
        date >= tonight or @holder(date, place) == (old self).holder(date, place)
      }
    }
  }

  // No flag comes or goes on a night that's over.
  claim if is_sound(old self) {
    every date: Date {
      date >= tonight
        or flagged(self, date, @night(date)) == flagged(old self, date, (old self).night(date))
    }
  }

  claim differs_only_in_calls(self, Roster { ..old self, people: @people, leavers: @leavers })

  if @person(seen.id) != seen { fail Outdated {} }
  @people.retain(person => person.id != seen.id)
  vacate(edit @nights, seen.id, tonight)
  if @nights.any((_, night) => night.order.has(seen.id)) { @leavers.push(seen) }
}

spec fn vacated(night: Night, date: Date, person: PersonId, from: Date) -> Night {
  if date >= from { Night { ..night, order: night.order.without(person) } } else { night }
}

fn vacate(edit nights: Map<Date, Night>, person: PersonId, from: Date) {
  claim every date: Date { nights.has(date) == (old nights).has(date) }
  claim every date, night in old nights { nights[date] == vacated(night, date, person, from) }

  for date, edit night in nights {
    invariant every other, before in old nights {
      nights[other] == if _rest.has(other) { before } else { vacated(before, other, person, from) }
    }

    if date >= from { night.order = night.order.without(person) }
  }
}

// It's the same team, apart from who knows this one system.
spec fn differs_only_in_knowing(after: [Person], before: [Person], system: SystemId) -> Bool {
  after.size == before.size and every at, person in before {
    after[at] == Person { ..person, knows: after[at].knows } and every other: SystemId {
      other == system or after[at].knows.has(other) == person.knows.has(other)
    }
  }
}

// Replaces the system that was `seen`. If that's none, it adds one, under a new id.
pub fn Roster.save_system(edit self, system: System, seen: System? = none) {
  claim fails == ((old self).system(system.id) != seen)
  claim if fails { identical(self, old self) }
  claim if is_sound(old self) { is_sound(self) }
  claim identical(self, Roster {
    ..old self,
    people: @people,
    leavers: @leavers,
    systems: @systems,
    next_id: @next_id,
  })

  claim differs_only_in_knowing(@people, old @people, SystemId(old @next_id))
  claim differs_only_in_knowing(@leavers, old @leavers, SystemId(old @next_id))
  claim every at, other in old @systems { other.id == system.id or @systems[at] == other }
  claim fails
    or if seen is none {
      @systems == old @systems + [System { ..system, id: SystemId(old @next_id) }]
    } else {
      @systems.size == old @systems.size and @system(system.id) == system
    }

  // A new system has no expert until the lead names one.
  claim if succeeds and seen is none {
    @systems.last() is some(added)
      and every person in @people + @leavers { not person.knows.has(added.id) }
  }

  if @system(system.id) != seen { fail Outdated {} }
  if @systems.find_where(other => other.id == system.id) is some(at) {
    @systems[at] = system
  } else {
    // A backup, or a form that outlived its roster, may say that someone knows this id already.
    id = SystemId(@next_id)
    forget(edit @people, id)
    forget(edit @leavers, id)
    @systems.push(System { ..system, id })
    @next_id += 1
  }
}

pub fn Roster.remove_system(edit self, seen: System) {
  claim fails == ((old self).system(seen.id) != seen)
  claim if fails { identical(self, old self) }
  claim if is_sound(old self) { is_sound(self) }
  claim identical(self, Roster { ..old self, people: @people, systems: @systems })
  claim fails or @systems == (old @systems).filter(system => system.id != seen.id)
  claim differs_only_in_knowing(@people, old @people, seen.id)

  if @system(seen.id) != seen { fail Outdated {} }
  @systems.retain(system => system.id != seen.id)
  forget(edit @people, seen.id)
}

fn forget(edit people: List<Person>, id: SystemId) {
  claim differs_only_in_knowing(people, old people, id)
  claim every person in people { not person.knows.has(id) }

  for edit person in people { person.knows.retain(known => known != id) }
}

pub fn Roster.set_knows(edit self, id: PersonId, system: SystemId, knows: Bool) {
  claim if is_sound(old self) { is_sound(self) }
  claim identical(self, Roster { ..old self, people: @people })
  claim differs_only_in_knowing(@people, old @people, system)
  claim every at, other in old @people { other.id == id or @people[at] == other }
  claim if @person(id) is some(changed) { changed.knows.has(system) == knows }

  edit person = @people.first_where(other => other.id == id) else return
  person.knows.retain(known => known != system)
  if knows { person.knows.push(system) }
}

// Undo doesn't free the ids that it takes back, since an open form may still hold one.
pub fn Roster.in_place_of(self, current: Roster) -> Roster {
  claim if is_sound(self) { is_sound(result) }
  claim result.next_id >= @next_id and result.next_id >= current.next_id
  claim identical(result, Roster { ..self, next_id: result.next_id })

  Roster { ..self, next_id: max(@next_id, current.next_id) }
}
