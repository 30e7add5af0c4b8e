import ./fixtures { ana, bruno, carla }

const order = CallOrder { first: ana.id, third: bruno.id }

test "an empty place isn't called" {
  expect order.people() == [ana.id, bruno.id]
  expect order.empty_places() == [:second]
}

test "a newcomer replaces whoever had the place" {
  expect order.placing(carla.id, :first) == CallOrder { first: carla.id, third: bruno.id }
}

test "someone who's already on the night changes places" {
  expect order.placing(bruno.id, :first) == CallOrder { first: bruno.id, third: ana.id }
  expect order.placing(ana.id, :second) == CallOrder { second: ana.id, third: bruno.id }
}

test "emptying a place moves nobody else" {
  expect order.placing(none, :first) == CallOrder { third: bruno.id }
  expect order.without(bruno.id) == CallOrder { first: ana.id }
}
