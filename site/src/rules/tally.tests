import ./fixtures { ana, bruno, january, roster_with }

test "the last night of January counts in January, and not in February too" {
  roster = roster_with([(1, [bruno, ana]), (31, [ana])])
  expect tally(roster, ana.id, YearMonth { year: 2027, month: 1 })
    == Tally { nights: 2, first: 1, second: 1 }
  expect tally(roster, ana.id, YearMonth { year: 2027, month: 2 }) == Tally {}
}

test "a holiday with month-end jobs is still one night" {
  var roster = roster_with([(31, [ana])])
  roster.change_night(january(31), night => (night.has_month_end, night.is_holiday) = (true, true))
  expect tally(roster, ana.id, january(31).year_month())
    == Tally { nights: 1, first: 1, month_end: 1, holidays: 1 }
}
