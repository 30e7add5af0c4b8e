import ./fixtures { january }

test "the small hours belong to the night that started the day before" {
  hours = Hours { starts: 19, ends: 7 }
  expect [0, 6, 7, 19, 23].map(hour => hours.night_at(LocalTime { date: january(9), hour }).day)
    == [8, 8, 9, 9, 9]
}

test "New Year's morning belongs to the old year" {
  expect Hours {}.night_at(LocalTime { date: january(1), hour: 3 }) == Date.of(2026, 12, 31)
}
