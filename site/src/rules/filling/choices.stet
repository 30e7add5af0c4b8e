// What filling could do with each of a night's places, and how any three choices rank. A system is
// known here by its position in the roster.
import ../team { Limit, PersonId }

// What comes of ringing a place on this night: how long it's waited for, and whether each system
// can be fixed. An empty place takes no time, and fixes nothing.
pub data Caller { wait: Size = 0, fixes: List<Bool> = [] }

// Someone whom filling could add, and what weighs against giving them this night.
pub data Candidate {
  id: PersonId,
  caller: Caller,
  is_third_night: Bool,
  // Their nights that month, and more if this one would be next to others of theirs.
  load: Size,
  first_calls: Int,
}

// A place stays as it is, whether it's held or empty, or else it gets a candidate.
pub type Choice = keep(holder: PersonId?, caller: Caller) | add(Candidate)

// What could be done with each place, and each system's limit on this night.
pub data Choices {
  firsts: List<Choice>,
  seconds: List<Choice>,
  thirds: List<Choice>,
  limits: List<Limit>,
}

// Lower is better, and an earlier field outweighs the later ones.
pub data Rank { third_nights: Int, flags: Int, load: Int, first_calls: Int }
pub Rank is Ordered

pub fn Caller.can_fix(self, system: Size) -> Bool { system < @fixes.size and @fixes[system] }

pub fn is_in_time(system: Size, rung_at: Int, limits: [Limit]) -> Bool {
  system < limits.size and rung_at <= limits[system]
}

pub fn Caller.misses(self, system: Size, rung_at: Int, limits: [Limit]) -> Bool {
  not (@can_fix(system) and is_in_time(system, rung_at, limits))
}

pub fn Choice.holder(self) -> PersonId? {
  match self {
    :keep(holder, _) => holder
    :add(candidate) => candidate.id
  }
}

pub fn Choice.caller(self) -> read Caller {
  match self {
    :keep(_, caller) => caller
    :add(candidate) => candidate.caller
  }
}

// Keeping a place asks nothing new of anyone, so these three count only a candidate.
pub fn Choice.third_nights(self) -> Size { Size(self is :add(it) and it.is_third_night) }

pub fn Choice.load(self) -> Size {
  if self is :add(it) { it.load } else { 0 }
}

pub fn Choice.first_calls(self) -> Int {
  if self is :add(it) { it.first_calls } else { 0 }
}

pub fn Choice.is_same_person(self, other: Choice) -> Bool {
  @holder() is not none and @holder() == other.holder()
}

pub fn systems_of(limits: [Limit]) -> List<Size> { List.filled_by(limits.size, system => system) }

pub fn rank(first: Choice, second: Choice, third: Choice, flags: Int) -> Rank {
  Rank {
    third_nights: Int(first.third_nights()) + second.third_nights() + third.third_nights(),
    flags,
    load: Int(first.load()) + second.load() + third.load(),
    first_calls: first.first_calls(),
  }
}

pub spec fn all_miss(
  first: Caller,
  second: Caller,
  third: Caller,
  system: Size,
  limits: [Limit],
) -> Bool {
  first.misses(system, 0, limits)
    and second.misses(system, first.wait, limits)
    and third.misses(system, first.wait + second.wait, limits)
}

pub spec fn flags_with(first: Choice, second: Choice, third: Choice, limits: [Limit]) -> Int {
  systems_of(limits)
    .count(system => all_miss(first.caller(), second.caller(), third.caller(), system, limits))
}
