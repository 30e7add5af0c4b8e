import test_tabs { BrowserTab, css }
import ../rules/fixtures { put_on_call, send_away, starred_team }
import ../rules/team { SystemId }
import ./pages { cells, choose, flagged_days, go_to, is_saved, open_night, open_with, row_text }

with test_tabs

const no_expert = "⚑ No expert | limit 10 min"

fn open_sheets(roster: Roster, delay: Duration = 0s) -> BrowserTab {
  tab = open_with(roster, delay)
  go_to(tab, "Call sheets")
  tab
}

// A row's last cell. Its number is its day, unless the sheet starts with the month before.
fn expert(tab: BrowserTab, row: Int) -> Text {
  row_text(tab, "tbody tr:nth-child({row}) > :last-child", ":is(b, span, small)")
}

test "a row with no expert names one to try, and that changes no flag or tally" {
  var roster = starred_team("Ana Ribeiro★, Bruno, Carla")
  roster.people[0].phone = "(11) 90000-0101"
  put_on_call(edit roster, 10, ["Bruno", "Carla"])
  tab = open_sheets(roster)
  expect expert(tab, 10) == "{no_expert} | Try Ana Ribeiro | (11) 90000-0101"
  expect is_saved(tab, roster) and tab.is_disabled("Undo")
  go_to(tab, "Roster")
  expect flagged_days(tab).has("10")
  go_to(tab, "Tally")
  expect cells(tab, 1)[0].ends_with("Ana Ribeiro") and cells(tab, 1)[2] == "0"
  go_to(tab, "Team")
  tab.click("Edit Ana Ribeiro")
  tab.type("Phone", "")
  tab.click("Save")
  go_to(tab, "Call sheets")
  expect expert(tab, 10) == "{no_expert} | Try Ana Ribeiro"
}

test "it names whoever has the fewest nights, and follows a change and its Undo" {
  var roster = starred_team("Ana★, Bruno, Carla★, Davi★")
  for (day, name) in [(10, "Bruno"), (20, "Ana"), (21, "Carla"), (22, "Ana"), (23, "Davi")] {
    put_on_call(edit roster, day, [name])
  }

  tab = open_sheets(roster)
  expect expert(tab, 10) == "{no_expert} | Try Carla"
  go_to(tab, "Roster")
  open_night(tab, 25)
  choose(tab, "First call", "Carla")
  go_to(tab, "Call sheets")
  expect expert(tab, 10) == "{no_expert} | Try Davi"
  tab.click("Undo")
  expect expert(tab, 10) == "{no_expert} | Try Carla"
}

test "nobody is named on a night when they're away" {
  var roster = starred_team("Ana★, Bruno, Carla★")
  put_on_call(edit roster, 10, ["Ana", "Bruno"])
  send_away(edit roster, "Ana", 10, 10)
  send_away(edit roster, "Carla", 9, 10)
  tab = open_sheets(roster)
  expect expert(tab, 9) == "{no_expert} | Try Ana"
  expect expert(tab, 10) == "{no_expert} | Nobody else to try"
  expect expert(tab, 11) == "{no_expert} | Try Carla"
}

test "a row that's late or in time names nobody" {
  var roster = starred_team("Ana★, Bruno, Carla, Davi★")
  put_on_call(edit roster, 10, ["Bruno", "Carla", "Ana"])
  put_on_call(edit roster, 11, ["Bruno", "Ana"])
  tab = open_sheets(roster)
  expect expert(tab, 10) == "⚑ 10 min late | limit 10 min"
  expect expert(tab, 11) == "After 10 min | limit 10 min"
}

test "the previous month's last night goes by that month's nights" {
  var roster = starred_team("Ana★, Bruno, Carla★")
  for (day, name) in [(0, "Bruno"), (-18, "Ana"), (20, "Carla")] {
    put_on_call(edit roster, day, [name])
  }

  tab = open_sheets(roster)
  expect [1, 2].map(row => cells(tab, row)[0]) == ["Sun 28 Feb", "Mon 1 Mar"]
  expect expert(tab, 1) == "{no_expert} | Try Carla"
  expect expert(tab, 2) == "{no_expert} | Try Ana"
}

test "someone who has left isn't named, even on a night that's over" {
  var roster = starred_team("Ana★, Bruno, Carla★")
  for (day, name) in [(5, "Ana"), (6, "Carla"), (7, "Carla"), (8, "Bruno"), (12, "Bruno")] {
    put_on_call(edit roster, day, [name])
  }

  tab = open_sheets(roster, delay: 24h * 9)
  expect tab.has_text(css(".call-sheet header"), "as of Wed 10 Mar")
  for day in [8, 12] { expect expert(tab, day) == "{no_expert} | Try Ana" }
  go_to(tab, "Team")
  for button in ["Remove Ana", "Remove"] { tab.click(button) }
  go_to(tab, "Call sheets")
  for day in [8, 12] { expect expert(tab, day) == "{no_expert} | Try Carla" }
}

test "each sheet names an expert on its own system" {
  var roster = starred_team("Ana★, Bruno, Carla")
  roster.save_system(System { id: SystemId(0), name: "Cards", usual_limit: 10 })
  roster.people[2].knows = [roster.systems[1].id]
  put_on_call(edit roster, 10, ["Bruno"])
  tab = open_sheets(roster)
  for (system, name) in [("Pix", "Ana"), ("Cards", "Carla")] {
    tab.type("Sheets to print", system)
    expect expert(tab, 10) == "{no_expert} | Try {name}"
  }
}

test "a trainee who's shadowing isn't named, though they know the system" {
  var roster = starred_team("Ana Prado★, Ana Ribeiro★")
  roster.people[0].is_shadowing = true
  send_away(edit roster, "Ana Ribeiro", 11, 11)
  tab = open_sheets(roster)
  expect expert(tab, 10) == "{no_expert} | Try Ana Ribeiro"
  expect expert(tab, 11) == "{no_expert} | Nobody else to try"
}

test "the directions say that whoever is named is off duty, and is rung last" {
  tab = open_sheets(starred_team("Ana★"))
  expect tab.has_text(
    css(".directions"),
    "Anyone named after “Try” is off duty, so ring them after the others.",
  )
}
