import ./fixtures { ana, bruno, carla, january, roster_with }

test "a run goes through any place and into another year, and ends at a night off" {
  roster = roster_with([(0, [ana]), (1, [bruno, ana]), (2, [bruno, carla, ana]), (4, [ana])])
  expect run_through(roster, ana.id, january(each(0, 1, 2)))
    == Run { person: ana.id, first: january(0), last: january(2) }
}

test "a new night joins the runs on both sides, as far as the night that's given up" {
  roster = roster_with([(1, [ana]), (2, [ana]), (4, [ana])])
  expect run_through(roster, ana.id, january(3)).nights() == 4
  expect [1, 2, 4].map(day => run_through(roster, ana.id, january(3), january(day)).nights())
    == [3, 2, 3]
}
