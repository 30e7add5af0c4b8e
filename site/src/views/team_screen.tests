import test_tabs { BrowserTab, css, role, wait }
import ../rules/fixtures { put_on_call, starred_team }
import ./pages {
  cells, flagged_days, go_to, names_on, open_before_dawn, open_night, open_screen, open_with,
  problems_on_saving, replace_in_save, saved_text, set_run_limit,
}

with test_tabs

test "ticking a system makes someone its expert" {
  tab = open_screen("Team")
  tab.click("Ana Ribeiro knows Fraud screening")
  tab.click("Bruno Tanaka knows ATM network")
  go_to(tab, "Roster")
  expect tab.texts(css("#day-1 .flags")) == ["Pix"]
}

// Flagged systems come first, so a system's rung is found by its name.
fn on_rung(tab: BrowserTab, system: Str, part: Str) -> Text {
  at = tab.texts(css(".ladder .system")).find_where(name => name == system)
    else panic("it has no rung")
  tab.texts(css(part))[at]
}

test "a trainee counts once he's no longer shadowing, and a longer wait delays those after him" {
  tab = open_screen("Team")
  tab.click("Edit João Batista")
  tab.click("Is a trainee who's shadowing")
  tab.type(css("#wait"), "26")
  tab.click("Save")
  go_to(tab, "Roster")
  expect on_rung(tab, "Pix", ".reach") == "João, on the first call"
  expect on_rung(tab, "Core ledger", ".verdict") == "1 min late"
}

test "a new person needs a name and a wait, and one who shares a first name is named in full" {
  tab = open_screen("Team")
  tab.click("Add a person")
  tab.click("Save")
  expect tab.is_visible("Enter a name.")
  tab.type("Name", "Ana Prado")
  tab.type(css("#wait"), "")
  tab.click("Save")
  expect tab.is_visible("Enter how long to wait for them.")
  tab.type(css("#wait"), "7")
  tab.type("Knows", "bol")
  expect tab.texts(role(:option)) == ["Boletos"]
  tab.click(role(:option, "Boletos"))
  tab.click("Save")
  expect cells(tab, 11)[1] == "7 min"
  expect tab.is_checked("Ana Prado knows Boletos") and not tab.is_checked("Ana Prado knows Pix")
  go_to(tab, "Roster")
  expect names_on(tab, 1) == ["João", "Ana Ribeiro", "Bruno"]
}

test "a wait that's out of range is refused with its range, and both ends are saved" {
  (outside, inside) = each(("-1", "1"), ("0", "1"), ("1441", "1440"))
  tab = open_screen("Team")
  tab.click("Edit Ana Ribeiro")
  tab.type(css("#wait"), outside)
  tab.click("Save")
  expect tab.texts(css("dialog .alert")) == ["The wait must be from 1 to 1440 minutes."]
  expect saved_text(tab) is none
  tab.type(css("#wait"), inside)
  tab.click("Save")
  tab.reload()
  go_to(tab, "Team")
  expect cells(tab, 1)[1] == "{inside} min"
}

test "time away needs both of its dates, in order" {
  tab = open_screen("Team")
  tab.click("Edit Fábio Menezes")
  tab.click("Add time away")
  tab.type("First night away", "2027-03-02")
  for last in ["", "2027-03-01"] {
    tab.type("Last night away", last)
    tab.click("Save")
    expect tab.is_visible("Time away needs a first night, and a last night that isn't before it.")
  }

  tab.type("Last night away", "2027-03-04")
  tab.click("Save")
  expect cells(tab, 6)[8] == "Tue 2 Mar to Thu 4 Mar"
  go_to(tab, "Roster")
  expect flagged_days(tab) == ["1", "2", "4", "5", "11", "30"]
}

test "a person's mistakes are named one at a time" {
  tab = open_screen("Team")
  for button in ["Add a person", "Add time away"] { tab.click(button) }
  tab.type(css("#wait"), "0")
  expect problems_on_saving(tab) == ["Enter a name."]
  tab.type("Name", "Rita")
  expect problems_on_saving(tab) == ["The wait must be from 1 to 1440 minutes."]
  tab.type(css("#wait"), "10")
  expect problems_on_saving(tab)
    == ["Time away needs a first night, and a last night that isn't before it."]
}

test "removing someone empties their places, and Undo brings those back" {
  tab = open_screen("Team")
  tab.click("Remove Ana Ribeiro")
  tab.click("Remove")
  go_to(tab, "Roster")
  expect names_on(tab, 1) == ["João", "–", "Bruno"]
  tab.click("Undo")
  expect names_on(tab, 1) == ["João", "Ana", "Bruno"]
  tab.click("Redo")
  expect on_rung(tab, "Pix", ".verdict") == "No expert"
}

test "saving a person's form untouched loses nothing" {
  tab = open_screen("Team")
  for button in ["Edit Diego Almeida", "Save", "Edit João Batista", "Save"] { tab.click(button) }
  expect tab.count(css("dialog")) == 0 and tab.is_disabled("Undo")
}

test "a system that's undone under an open form doesn't pass its expert on to the next one" {
  (systems, team) = (open_screen("Systems"), open_screen("Team"))
  add_system(systems, "Payroll")
  team.click("Edit Ana Ribeiro")
  team.type("Knows", "pay")
  team.click(role(:option, "Payroll"))
  systems.click("Undo")
  is_saved_first = each(true, false)
  if is_saved_first { team.click("Save") }
  add_system(systems, "Loans")
  if not is_saved_first { team.click("Save") }
  expect cells(systems, 7)[..5] == ["Loans", "60 min", "As usual", "As usual", "No expert"]
}

fn add_system(tab: BrowserTab, name: Str) {
  tab.click("Add a system")
  tab.type("Name", name)
  tab.type("Usual night", "60")
  tab.click("Save")
}

test "unticking a system takes its expert away" {
  tab = open_screen("Team")
  tab.click("Ana Ribeiro knows Cards")
  go_to(tab, "Roster")
  expect ["Pix", "Cards"].map(system => on_rung(tab, system, ".verdict"))
    == ["5 min late", "No expert"]
}

test "two people can't have one name" {
  tab = open_screen("Team")
  tab.click("Edit Bruno Tanaka")
  tab.type("Name", "ana ribeiro")
  tab.click("Save")
  expect tab.is_visible("Ana Ribeiro is already on the list.")
}

fn add_time_away(tab: BrowserTab, row: Int, first: Str, last: Str) {
  tab.click("Add time away")
  leave = ".leave" + " + .leave".repeat(row - 1)
  tab.type(css("{leave} label:nth-child(1) input"), first)
  tab.type(css("{leave} label:nth-child(2) input"), last)
}

test "time away can be one night, and is listed until it's over or removed" {
  tab = open_screen("Team")
  tab.click("Edit Ana Ribeiro")
  add_time_away(tab, 1, "2027-02-27", "2027-03-01")
  add_time_away(tab, 2, "2027-02-01", "2027-02-02")
  add_time_away(tab, 3, "2027-03-04", "2027-03-04")
  add_time_away(tab, 4, "2027-03-07", "2027-03-09")
  tab.click(css(".leave + .leave + .leave + .leave button"))
  tab.click("Save")
  expect tab.texts(css("tbody tr:nth-child(1) > :nth-child(9) div"))
    == ["Sat 27 Feb to Mon 1 Mar", "Thu 4 Mar to Thu 4 Mar"]
  go_to(tab, "Roster")
  expect flagged_days(tab) == ["1", "4", "5", "11", "30"]
}

test "a form that was left open doesn't erase time away that another tab has entered" {
  (stale, other) = (open_screen("Team"), open_screen("Team"))
  stale.click("Edit Ana Ribeiro")
  other.click("Edit Ana Ribeiro")
  add_time_away(other, 1, "2027-03-04", "2027-03-04")
  other.click("Save")
  stale.type("Phone", "555")
  stale.click("Save")
  go_to(other, "Roster")
  expect flagged_days(other) == ["1", "4", "5", "11", "30"]
}

test "saying yes to removing Ana doesn't remove whoever has her id in a new roster" {
  (stale, other) = (open_screen("Team"), open_screen("Team"))
  stale.click("Remove Ana Ribeiro")
  for button in ["Start my own", "Replace", "Add your team", "Add a person"] { other.click(button) }
  other.type("Name", "Rita")
  other.click("Save")
  stale.click("Remove")
  expect other.texts(css(".profile b")) == ["Rita"]
}

test "an edit that was refused works the second time, even in a tab that had missed the change" {
  tab = open_screen("Team")
  for button in ["Keep this one", "Edit Ana Ribeiro"] { tab.click(button) }
  replace_in_save(tab, "(11) 90000-0101", "555", is_heard: false)
  for button in ["Save", "Cancel", "Edit Ana Ribeiro"] { tab.click(button) }
  tab.type("Name", "Ana Prado")
  tab.click("Save")
  expect cells(tab, 1)[0] == "AP Ana Prado 555"
}

test "time away in another year can't pass for this year's" {
  (first, last, listed) = each(
    (2026, 2027, "Wed 4 Mar 2026 to Tue 9 Mar"),
    (2027, 2028, "Thu 4 Mar to Thu 9 Mar 2028"),
    (2028, 2028, "Sat 4 Mar 2028 to Thu 9 Mar 2028"),
  )

  tab = open_screen("Team")
  tab.click("Edit Ana Ribeiro")
  add_time_away(tab, 1, "{first}-03-04", "{last}-03-09")
  tab.click("Save")
  expect cells(tab, 1)[8] == listed
}

test "the form says which time away is over, and still saves it" {
  tab = open_screen("Team")
  tab.click("Edit Ana Ribeiro")
  add_time_away(tab, 1, "2026-03-04", "2026-03-09")
  add_time_away(tab, 2, "2027-02-25", "2027-03-01")
  add_time_away(tab, 3, "2027-02-25", "2027-02-28")
  expect said_to_be_over(tab) == [true, false, true]
  for button in ["Save", "Edit Ana Ribeiro"] { tab.click(button) }
  expect said_to_be_over(tab) == [true, false, true]
}

test "after midnight, time away isn't over while its last night is under way" {
  tab = open_before_dawn()
  go_to(tab, "Team")
  tab.click("Edit Ana Ribeiro")
  add_time_away(tab, 1, "2027-02-25", "2027-02-27")
  add_time_away(tab, 2, "2027-02-25", "2027-02-28")
  expect said_to_be_over(tab) == [true, false]
}

fn said_to_be_over(tab: BrowserTab) -> List<Bool> {
  tab.texts(css(".leave")).map(text => text.contains("This time away is already over."))
}

test "a double click removes one spell of time away" {
  set_time_limit(120s)
  tab = open_screen("Team")
  tab.click("Edit Ana Ribeiro")

  // With this many, the dialog is at its full height, and the next row moves under the pointer.
  for _ in 0..6 { tab.click("Add time away") }
  tab.double_click(css("label + .leave button"))
  expect tab.count(css(".leave")) == 5
}

test "the most nights in a row is 3 at first, and a new limit outlasts a reload" {
  entry = each("1", "14")
  tab = open_screen("Team")
  expect tab.value("Most nights in a row") == "3"
  set_run_limit(tab, entry)
  tab.reload()
  go_to(tab, "Team")
  expect tab.value("Most nights in a row") == entry
}

test "any other limit on nights in a row is refused, with the range" {
  tab = open_screen("Team")
  set_run_limit(tab, each("0", "15", "-1", "2.5", "many", ""))
  expect tab.is_visible("Most nights in a row must be a whole number from 1 to 14.")
  expect tab.value("Most nights in a row") == "3" and tab.is_disabled("Undo")
}

test "a night that ended seconds ago keeps the team's last member, and is still shown" {
  var roster = starred_team("Ana★")
  roster.hours.ends = 10
  for day in [0, 1] { put_on_call(edit roster, day, ["Ana"]) }

  // The page reads the clock each minute, so this night ends between two readings.
  (other, tab) = (open_with(roster, delay: 30s), open_screen("Team"))
  tab.click("Remove Ana")
  wait(59m + 40s)
  expect other.count(css("#day-1[aria-current]")) == 0
  tab.click("Remove")
  wait(20s)
  expect other.count(css("#day-1[aria-current]")) == 1 and names_on(other, 1) == ["–", "–", "–"]
  other.click("Previous month")
  expect names_on(other, 28) == ["Ana", "–", "–"]
}

test "a leaver is told apart from a namesake, and isn't among those to choose" {
  var roster = starred_team("Ana Ribeiro★, Ana Prado★")
  put_on_call(edit roster, 0, ["Ana Ribeiro"])
  tab = open_with(roster)
  go_to(tab, "Team")
  for button in ["Remove Ana Ribeiro", "Remove"] { tab.click(button) }
  expect tab.texts(css(".profile b")) == ["Ana Prado"]
  go_to(tab, "Roster")
  tab.click("Previous month")
  open_night(tab, 28)
  expect tab.texts(css(".reach")) == ["Ana Ribeiro, on the first call"]
  expect tab.texts(css("#call-first .badge")) == ["Has left"]
  tab.click("First call")
  expect tab.texts(css("[role=option] .who")) == ["Ana Prado", "Nobody"]
}
