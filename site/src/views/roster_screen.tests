import test_tabs { BrowserTab, css, open_tab, wait }
import ../rules/fixtures { march, pix_team }
import ../rules/team { Leave }
import ./pages { choose, flagged_days, names_on, open_before_dawn, open_night, open_with }

with test_tabs

fn summary(tab: BrowserTab) -> List<Text> { tab.texts(css(".summary b")) }

test "the summary counts the flags on the nights that are left" {
  set_time_limit(120s)
  tab = open_tab("/")
  expect summary(tab) == ["7 flags on 4 of 31 nights left"]
  wait(24h)
  expect summary(tab) == ["4 flags on 3 of 30 nights left"]
  tab.click("Previous month")
  expect tab.is_visible("This month is over.")
}

test "the next flagged night comes round to the first again" {
  tab = open_tab("/")
  for night in ["Fri 5", "Thu 11", "Tue 30", "Mon 1"] {
    tab.click("Next flagged night")
    expect tab.is_visible("Night of {night} Mar")
  }
}

test "a new month is filled around what's been chosen, as one step" {
  tab = open_tab("/")
  tab.click("Next month")
  expect tab.is_visible("No night is marked for month-end jobs yet.")
  open_night(tab, 30)
  tab.click("Has month-end jobs")
  expect not tab.is_visible("No night is marked for month-end jobs yet.")
  choose(tab, "Third call", "João Batista")
  tab.click("Fill 89 empty places")
  expect summary(tab) == ["Every system reaches an expert in time, on every night that's left."]
  expect tab.texts(css(".name.shadowing")) == ["João"]
  tab.click("Undo")
  expect flagged_days(tab).size == 30
}

test "after midnight, filling reaches the night that's under way, and none that's over" {
  tab = open_before_dawn()
  for day in [27, 28] {
    open_night(tab, day)
    choose(tab, "First call", "Nobody")
  }

  tab.click("Fill 1 empty place")
  expect names_on(tab, 27) == ["–", "Gabriela", "Iara"]
  expect names_on(tab, 28) == ["Heitor", "Ana", "Bruno"]
  expect tab.is_visible("Every place is filled.")
}

test "filling mentions the limit just when that kept someone off a night" {
  (first_night_away, message) = each(
    (4, "Nobody is free for 90 places."),
    (5, "Nobody is free for 90 places, within the limit of 3 nights in a row."),
  )

  var roster = pix_team(["Ana"], [])
  roster.people[0].leaves = [Leave { first: march(first_night_away), last: march(31) }]
  tab = open_with(roster)
  tab.click("Fill 93 empty places")
  expect tab.is_visible(message)
}
