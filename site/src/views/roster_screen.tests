import test_tabs { BrowserTab, css, open_tab, wait }
import ../rules/fixtures { put_on_call, send_away, starred_team }
import ./pages {
  choose, flagged_days, go_to, is_saved, names_on, open_before_dawn, open_night, open_screen,
  open_with, row_texts, save_elsewhere, set_run_limit, until_nearly_seven,
}

with test_tabs

fn summary(tab: BrowserTab) -> List<Text> { tab.texts(css(".summary b")) }

test "the summary counts the flags on the nights that are left" {
  set_time_limit(120s)
  tab = open_tab("/")
  expect summary(tab) == ["7 flags on 4 of 31 nights left"]
  wait(24h)
  expect summary(tab) == ["4 flags on 3 of 30 nights left"]
  tab.click("Previous month")
  expect tab.is_visible("This month is over.")
}

test "the next flagged night comes round to the first again" {
  tab = open_tab("/")
  for night in ["Fri 5", "Thu 11", "Tue 30", "Mon 1"] {
    tab.click("Next flagged night")
    expect tab.is_visible("Night of {night} Mar")
  }
}

test "a new month is filled around what's been chosen, as one step" {
  tab = open_tab("/")
  tab.click("Next month")
  expect tab.is_visible("No night is marked for month-end jobs yet.")
  open_night(tab, 30)
  tab.click("Has month-end jobs")
  expect not tab.is_visible("No night is marked for month-end jobs yet.")
  choose(tab, "Third call", "João Batista")
  tab.click("Fill 89 empty places")
  expect summary(tab) == ["Every system reaches an expert in time, on every night that's left."]
  expect tab.texts(css(".name.shadowing")) == ["João"]
  tab.click("Undo")
  expect flagged_days(tab).size == 30
}

test "after midnight, filling reaches the night that's under way, and none that's over" {
  tab = open_before_dawn()
  for day in [27, 28] {
    open_night(tab, day)
    choose(tab, "First call", "Nobody")
  }

  tab.click("Fill 1 empty place")
  expect names_on(tab, 27) == ["–", "Gabriela", "Iara"]
  expect names_on(tab, 28) == ["Heitor", "Ana", "Bruno"]
  expect tab.is_visible("Every place is filled.")
}

const six_experts = starred_team("Ana★, Bruno★, Carla★, Davi★, Elisa★, Fabio★")

fn call_orders(tab: BrowserTab, days: [Int]) -> List<Text> {
  days.map(day => names_on(tab, day).join(", "))
}

test "filling chooses the same way each time between orders that are equally good" {
  tab = open_with(six_experts)
  tab.click("Fill 93 empty places")
  expect call_orders(tab, [1, 2, 3, 4, 5, 6]) == [
    "Ana, Bruno, Carla", "Davi, Elisa, Fabio", "Bruno, Ana, Carla", "Elisa, Davi, Fabio",
    "Carla, Ana, Bruno", "Fabio, Davi, Elisa",
  ]
}

test "filling doesn't stagger the nights off of a team of three" {
  tab = open_with(starred_team("Ana★, Bruno★, Carla★"))
  tab.click("Fill 93 empty places")
  nights_off = [4, 8, 12, 16, 20, 24, 28]
  expect call_orders(tab, nights_off).all(order => order == "–, –, –")
  expect flagged_days(tab) == nights_off.map(day => "{day}")
  expect tab.is_visible("Nobody is free for 21 places, within the limit of 3 nights in a row.")
}

test "the example's April is filled with no flags" {
  tab = open_tab("/")
  for button in ["Next month", "Fill 90 empty places"] { tab.click(button) }
  expect flagged_days(tab) == []
  expect call_orders(tab, [1, 2, 3, 30]) == [
    "Diego, Elisa, Fábio",
    "Ana, Bruno, Camila",
    "Gabriela, Heitor, Iara",
    "Gabriela, Elisa, Iara",
  ]
}

test "filling a place ahead of an expert can flag a system, which its message doesn't mention" {
  tab = open_screen("Team")
  for button in ["Remove Gabriela Lima", "Remove"] { tab.click(button) }
  go_to(tab, "Roster")
  open_night(tab, 15)
  expect names_on(tab, 15) == ["–", "Heitor", "João"]
  expect tab.texts(css(".ladder .flagged .system")) == ["Core ledger", "Boletos"]
  tab.click("Fill 10 empty places")
  expect names_on(tab, 15) == ["Bruno", "Heitor", "João"]
  expect row_texts(tab, ".ladder .flagged", ":is(.system, .verdict)") == ["Pix | 5 min late"]
  expect tab.count(css(".toast")) == 1 and tab.is_visible("Every place is filled.")
}

// test/asleep.mjs has the same after a jump of days, which a page test's clock can't make.
test "filling leaves alone a night that has ended since the page last read the clock" {
  tab = open_with(six_experts, delay: until_nearly_seven)
  wait(40s)
  tab.click("Fill 93 empty places")
  expect names_on(tab, 1) == ["–", "–", "–"]
  for day in 2..=31 { expect not names_on(tab, day).has("–") }
  expect tab.is_visible("Every place is filled.")
}

test "filling says so if its only empty places were on a night that has just ended" {
  tab = open_with(six_experts, delay: 24h * 30 + until_nearly_seven)
  wait(40s)
  tab.click("Fill 3 empty places")
  expect tab.is_disabled("Undo")
  expect tab.is_visible("Those places are on nights that have ended, so nothing was filled.")
}

test "filling doesn't blame the clock if another tab has just filled its places" {
  var roster = copy six_experts
  tab = open_with(roster, delay: 24h * 30)
  put_on_call(edit roster, 31, ["Ana", "Bruno", "Carla"])
  save_elsewhere(tab, roster, is_heard: false)
  tab.click("Fill 3 empty places")
  expect tab.is_visible("Every place is filled.") and is_saved(tab, roster)
}

test "filling mentions the limit just when that kept someone off a night" {
  (first_night_away, message) = each(
    (4, "Nobody is free for 90 places."),
    (5, "Nobody is free for 90 places, within the limit of 3 nights in a row."),
  )

  var roster = starred_team("Ana★")
  send_away(edit roster, "Ana", first_night_away, 31)
  tab = open_with(roster)
  tab.click("Fill 93 empty places")
  expect tab.is_visible(message)
}

fn warned_days(tab: BrowserTab) -> List<Text> { tab.texts(css(".day:has(.long-run) b")) }

test "a run over the limit can be chosen by hand, and each of its nights warns in both months" {
  tab = open_with(starred_team("Ana★"))
  months = [([30, 31], 31, "Next month"), ([1, 2], 30, "Previous month")]
  for (days, _, to_other_month) in months {
    for day in days {
      expect warned_days(tab) == [] and tab.count(css(".long-runs")) == 0
      open_night(tab, day)
      choose(tab, "First call", "Ana")
    }

    tab.click(to_other_month)
  }

  for (days, left, to_other_month) in months {
    expect warned_days(tab) == days.map(day => "{day}")
    expect tab.texts(css(".long-runs"))
      == ["Someone has more than 3 nights in a row on 2 of {left} nights left."]
    for day in days {
      open_night(tab, day)
      expect names_on(tab, day)[0] == "Ana" and not flagged_days(tab).has("{day}")
      expect tab.texts(css("#night .alert")) == ["Ana has 4 nights in a row, and the limit is 3."]
    }

    tab.click(to_other_month)
  }
}

test "lowering the limit moves nobody, and the summary counts each night that's left once" {
  set_time_limit(120s)
  var roster = starred_team("Ana★, Bruno")
  put_on_call(edit roster, 1, ["Ana"])
  for day in 2..=3 { put_on_call(edit roster, day, ["Ana", "–", "Bruno"]) }
  tab = open_with(roster)
  wait(24h)
  set_run_limit(tab, "1")
  go_to(tab, "Roster")
  open_night(tab, 2)
  expect names_on(tab, 2) == ["Ana", "–", "Bruno"] and warned_days(tab) == ["1", "2", "3"]
  expect tab.texts(css("#night .alert")) == [
    "Ana has 3 nights in a row, and the limit is 1.",
    "Bruno has 2 nights in a row, and the limit is 1.",
  ]
  expect tab.is_visible("Someone has more than 1 night in a row on 2 of 30 nights left.")
}

test "the summary counts absences apart from flags, and the next comes round to the first again" {
  var roster = starred_team("Ana★, Bruno, Carla")
  for day in 1..=31 { put_on_call(edit roster, day, ["Ana"]) }
  for day in [10, 20] { put_on_call(edit roster, day, ["Ana", "Bruno", "Carla"]) }
  send_away(edit roster, "Bruno", 10, 20)
  send_away(edit roster, "Carla", 10, 10)
  tab = open_with(roster)
  expect tab.texts(css(".absences p")) == ["3 absences"]
  expect summary(tab) == ["Every system reaches an expert in time, on every night that's left."]
  for night in ["Wed 10", "Sat 20", "Wed 10"] {
    tab.click("Next absence")
    expect tab.is_visible("Night of {night} Mar")
  }

  tab.click("Next month")
  expect tab.count(css(".absences")) == 0
}
