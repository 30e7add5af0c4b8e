// One night: who is called in which order, and what else the night carries.
import ./team { PersonId }

pub table Place | label: Str    | ordinal: Str {
  first         | "First call"  | "1st"
  second        | "Second call" | "2nd"
  third         | "Third call"  | "3rd"
}

// Nobody has two places on one night.
pub data CallOrder { first: PersonId? = none, second: PersonId? = none, third: PersonId? = none }
  where (first is none or (first != second and first != third))
    and (second is none or second != third)

pub fn CallOrder.at(self, place: Place) -> PersonId? {
  claim result == [@first, @second, @third][Int(place)]

  match place {
    :first => @first
    :second => @second
    :third => @third
  }
}

pub fn CallOrder.has(self, person: PersonId) -> Bool {
  claim result == (@at(:first) == person or @at(:second) == person or @at(:third) == person)

  @first == person or @second == person or @third == person
}

// An empty place is left out, since there's nobody to wait for.
pub fn CallOrder.people(self) -> List<PersonId> { Place.all.filter_map(place => @at(place)) }

pub fn CallOrder.is_empty(self) -> Bool { self == CallOrder {} }

pub fn CallOrder.empty_places(self) -> List<Place> {
  claim every place: Place { result.has(place) == (@at(place) is none) }
  claim result.size == Int(@first is none) + Int(@second is none) + Int(@third is none)

  Place.all.filter(place => @at(place) is none)
}

// If the person already has another place, whoever they displace takes that one.
pub fn CallOrder.placing(self, person: PersonId?, place: Place) -> CallOrder {
  claim result.at(place) == person
  claim every other: Place {
    if other != place {
      result.at(other)
        == if person is not none and @at(other) == person { @at(place) } else { @at(other) }
    }
  }

  CallOrder {
    first: @holder_after(:first, person, place),
    second: @holder_after(:second, person, place),
    third: @holder_after(:third, person, place),
  }
}

fn CallOrder.holder_after(self, asked: Place, person: PersonId?, place: Place) -> PersonId? {
  if asked == place { return person }
  if person is not none and @at(asked) == person { @at(place) } else { @at(asked) }
}

// Moves one place's holder, and the others close up around them.
pub fn CallOrder.moving(self, from: Place, to: Place) -> CallOrder {
  claim result.at(to) == @at(from)
  claim every person: PersonId { result.has(person) == @has(person) }
  claim Place.all.filter(it => it != to).map(it => result.at(it))
    == Place.all.filter(it => it != from).map(it => @at(it))

  var holders: List<PersonId?> = [@first, @second, @third]
  moved = holders.remove(Int(from))
  holders.insert(Int(to), moved)
  CallOrder { first: holders[0], second: holders[1], third: holders[2] }
}

// The same people hold the same places, in any order.
pub spec fn is_reordering(after: CallOrder, before: CallOrder) -> Bool {
  every place: Place {
    if after.at(place) is some(person) {
      before.at(place) is not none and before.has(person)
    } else {
      before.at(place) is none
    }
  }
}

pub fn CallOrder.reorderings(self) -> List<CallOrder> {
  claim every order: CallOrder { result.has(order) == is_reordering(order, self) }

  (a, b, c) = (@first, @second, @third)
  orders = [(a, b, c), (a, c, b), (b, a, c), (b, c, a), (c, a, b), (c, b, a)].map(
    ((first, second, third)) => CallOrder { first, second, third }
  )
  orders.filter(order => Place.all.all(place => (order.at(place) is none) == (@at(place) is none)))
}

pub fn CallOrder.without(self, person: PersonId) -> CallOrder {
  CallOrder {
    first: if @first == person { none } else { @first },
    second: if @second == person { none } else { @second },
    third: if @third == person { none } else { @third },
  }
}

pub data Night {
  order: CallOrder = CallOrder {},
  has_month_end: Bool = false,
  is_holiday: Bool = false,
}

pub fn Night.placing(self, person: PersonId?, place: Place) -> Night {
  Night { ..self, order: @order.placing(person, place) }
}
