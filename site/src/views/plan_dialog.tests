import test_tabs { BrowserTab, css, open_tab, wait }
import ../rules/fixtures { put_on_call, send_away, starred_team }
import ./pages {
  cells, flagged_days, go_to, is_saved, names_on, open_night, open_with, row_texts, save_elsewhere,
}

with test_tabs

const refusal = "The roster has changed or a night has ended, so none of that plan was made."

fn planned(tab: BrowserTab) -> List<Text> { row_texts(tab, "dialog tbody tr", ":is(b, p)") }

test "a plan keeps to the limit, changes nothing until it's accepted, and is undone in one step" {
  var roster = starred_team("Ana★, Bruno★")
  for day in [9, 10, 11, 12, 13, 14, 32] { put_on_call(edit roster, day, ["Ana"]) }
  send_away(edit roster, "Ana", 9, 32)
  tab = open_with(roster, delay: 24h * 9)
  expect tab.texts(css(".absences p")) == ["5 absences"] and tab.count(css(".find-cover")) == 1
  open_night(tab, 9)
  expect tab.count(css(".find-cover")) == 0
  tab.click("Cover all absences")
  expect tab.is_visible("This covers 4 of 5 absences. Nothing changes until you accept.")
  expect planned(tab) == [
    "Wed 10 Mar | Bruno covers Ana | 1st Bruno, 2nd empty, 3rd empty | None",
    "Thu 11 Mar | Bruno covers Ana | 1st Bruno, 2nd empty, 3rd empty | None",
    "Fri 12 Mar | Bruno covers Ana | 1st Bruno, 2nd empty, 3rd empty | None",
    "Sat 13 Mar | Ana is uncovered | 1st Ana, 2nd empty, 3rd empty | Pix",
    "Sun 14 Mar | Bruno covers Ana | 1st Bruno, 2nd empty, 3rd empty | None",
  ]
  tab.click("Cancel")
  expect is_saved(tab, roster) and tab.is_disabled("Undo")
  for button in ["Cover all absences", "Accept"] { tab.click(button) }
  expect tab.is_visible("Covered 4 of 5 absences.")
  go_to(tab, "Tally")
  expect cells(tab, 1)[2] == "2" and cells(tab, 2)[2] == "4"
  go_to(tab, "Roster")
  tab.click("Next month")
  expect names_on(tab, 1) == ["Ana", "–", "–"]
  for button in ["Previous month", "Undo"] { tab.click(button) }
  for day in 9..=14 { expect names_on(tab, day) == ["Ana", "–", "–"] }
}

fn two_are_away() -> Roster {
  var roster = starred_team("Ana★, Bruno, Carla, Davi★, Elisa★")
  put_on_call(edit roster, 10, ["Ana", "Bruno"])
  put_on_call(edit roster, 20, ["Ana"])
  for name in ["Ana", "Bruno"] { send_away(edit roster, name, 10, 20) }
  roster
}

const the_tenth =
  "Wed 10 Mar | Davi covers Ana | Carla covers Bruno | 1st Davi, 2nd Carla, 3rd empty | None"

fn the_twentieth(name: Str) -> Text {
  "Sat 20 Mar | {name} covers Ana | 1st {name}, 2nd empty, 3rd empty | None"
}

test "each step counts the earlier ones, and the button goes with the last absence" {
  tab = open_with(two_are_away())
  tab.click("Cover all absences")
  expect planned(tab) == [the_tenth, the_twentieth("Elisa")]
  tab.click("Accept")
  expect names_on(tab, 10) == ["Davi", "Carla", "–"] and names_on(tab, 20) == ["Elisa", "–", "–"]
  expect not flagged_days(tab).has("10") and not flagged_days(tab).has("20")
  expect not tab.is_visible("Cover all absences")
}

test "a plan is refused once another tab has saved a change, and a new one takes that in" {
  var roster = two_are_away()
  tab = open_with(roster)
  tab.click("Cover all absences")
  send_away(edit roster, "Elisa", 20, 20)
  save_elsewhere(tab, roster, is_heard: each(true, false))
  tab.click("Accept")
  expect tab.is_visible(refusal) and is_saved(tab, roster)
  expect names_on(tab, 10) == ["Ana", "Bruno", "–"]
  tab.click("Cover all absences")
  expect planned(tab) == [the_tenth, the_twentieth("Davi")]
}

test "of two tabs that show a plan, only the first to accept it makes it" {
  (one, other) = (open_with(two_are_away()), open_tab("/"))
  for button in ["Cover all absences", "Accept"] {
    for tab in [one, other] { tab.click(button) }
  }

  expect other.is_visible(refusal) and not one.is_visible(refusal)
  expect names_on(other, 10) == ["Davi", "Carla", "–"]
}

test "a plan stays as it was shown, though another tab empties the roster" {
  tab = open_with(two_are_away())
  tab.click("Cover all absences")
  save_elsewhere(tab, Roster {})
  expect planned(tab) == [the_tenth, the_twentieth("Elisa")]
  tab.click("Accept")
  expect tab.is_visible(refusal)
}

test "a plan is refused if a night ended seconds after it was shown, and not if seconds before" {
  // The page opens at 06:59:30 on the 2nd, and next reads the clock at 07:00:30.
  tab = open_with(two_are_away(), delay: 22h - 30s)
  is_shown_first = each(true, false)
  wait(if is_shown_first { 25s } else { 35s })
  tab.click("Cover all absences")
  wait(10s)
  tab.click("Accept")
  expect tab.is_visible(refusal) == is_shown_first
  expect names_on(tab, 20)[0] == if is_shown_first { "Ana" } else { "Elisa" }
}

test "a plan that covers nobody can only be canceled" {
  var roster = two_are_away()
  roster.people.truncate(2)
  tab = open_with(roster)
  tab.click("Cover all absences")
  expect planned(tab)[0]
    == "Wed 10 Mar | Ana is uncovered | Bruno is uncovered | 1st Ana, 2nd Bruno, 3rd empty | Pix"
  expect tab.is_disabled("Accept")
}

test "the example's plan can be accepted before anything has been saved" {
  tab = open_tab("/")
  for button in ["Cover all absences", "Accept"] { tab.click(button) }
  expect names_on(tab, 11) == ["Heitor", "Elisa", "Bruno"]
}

test "a plan fits a phone, and a double click doesn't accept it unread" {
  set_time_limit(120s)
  tab = open_with(two_are_away())
  tab.resize(390, 800)
  tab.double_click("Cover all absences")
  box = tab.bounding_box(css("dialog"))
  expect box.x >= 0.0 and box.x + box.width <= 390.0
  expect not tab.overflows_horizontally(css("dialog"))
  tab.click("Accept")
  expect names_on(tab, 20)[0] == "Elisa"
  tab.press("ctrl+z")
  expect names_on(tab, 20)[0] == "Ana"
}
