import ./fixtures { ana, bruno, carla, january, ledger, pix, roster_with }

test "the same call order can be in time on one kind of night, and late on another" {
  roster = roster_with([(8, [ana, carla, bruno])])
  night = roster.night(january(8))
  expect flagged(roster, january(8), night) == [ledger]
  expect flagged(roster, january(8), Night { ..night, is_holiday: true }) == []
  expect flagged(roster, january(8), Night { ..night, is_holiday: true, has_month_end: true })
    == [ledger]
}

test "every system is flagged on a night with nobody on call" {
  expect flagged(roster_with([]), january(8), Night {}) == [pix, ledger]
}
