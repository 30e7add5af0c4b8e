import ./fixtures { ana, january, ledger, pix }

test "each kind of night has its own limit, or else the usual one" {
  expect ledger.limit(false, false) == 20
  expect ledger.limit(true, false) == 10
  expect ledger.limit(false, true) == 60
  expect pix.limit(true, false) == 5
}

test "a holiday with month-end jobs has the tighter of the two limits" {
  expect ledger.limit(true, true) == 10
  expect pix.limit(true, true) == 0
}

test "leave includes its first and last nights" {
  away = Person { ..ana, leaves: [Leave { first: january(10), last: january(12) }] }
  expect [9, 10, 12, 13].map(day => away.is_away(january(day))) == [false, true, true, false]
}
