import test_tabs { BrowserTab, css, wait }
import ../rules/fixtures { march, put_on_call, send_away, starred_team }
import ../rules/roster { Roster }
import ./pages {
  cells, flagged_days, go_to, is_saved, names_on, open_night, open_with, row_texts, save_elsewhere,
  set_run_limit, until_nearly_seven,
}

with test_tabs

const refusal = "The roster has changed or the night has ended, so that cover no longer works."

fn find_cover(roster: Roster, day: Int, person: Str) -> BrowserTab {
  tab = open_with(roster)
  open_night(tab, day)
  tab.click("Find cover for {person}")
  tab
}

fn listed(tab: BrowserTab, list: Str) -> List<Text> { row_texts(tab, "#cover {list} li", "p") }

fn reasons(tab: BrowserTab) -> List<Text> { tab.texts(css(".ruled-out li")) }

fn bruno_is_away() -> Roster {
  var roster = starred_team("Ana★, Bruno, Carla, Davi, Elisa, Fábio")
  put_on_call(edit roster, 10, ["Ana", "Bruno"])
  send_away(edit roster, "Bruno", 10, 10)
  put_on_call(edit roster, 11, ["Carla"])
  for day in [20, 22] { put_on_call(edit roster, day, ["Davi"]) }
  roster
}

test "an absence on an unflagged night is covered, and the tally and the sheet follow" {
  tab = find_cover(bruno_is_away(), 10, "Bruno")
  expect not flagged_days(tab).has("10") and tab.texts(css(".absences p")) == ["1 absence"]
  expect listed(tab, ".stand-ins") == [
    "Elisa would have 1 night this month | 1st Ana, 2nd Elisa, 3rd empty",
    "Fábio would have 1 night this month | 1st Ana, 2nd Fábio, 3rd empty",
    "Davi would have 3 nights this month | 1st Ana, 2nd Davi, 3rd empty",
    "Carla would have 2 nights this month | 1st Ana, 2nd Carla, 3rd empty | 2 nights in a row",
  ]
  expect listed(tab, ".exchanges") == [
    "Carla takes 2nd call on Wed 10 Mar | Bruno takes 1st call on Thu 11 Mar",
    "Davi takes 2nd call on Wed 10 Mar | Bruno takes 1st call on Sat 20 Mar",
    "Davi takes 2nd call on Wed 10 Mar | Bruno takes 1st call on Mon 22 Mar",
  ]
  tab.click("Choose Elisa")
  expect tab.is_visible("Elisa covers Bruno on Wed 10 Mar.")
  expect tab.count(css(".absences")) == 0 and tab.count(css("#cover")) == 0
  go_to(tab, "Tally")
  expect cells(tab, 5)[2] == "1" and cells(tab, 2)[2] == "0"
  go_to(tab, "Call sheets")
  expect cells(tab, 10)[2].starts_with("Elisa")
}

test "a stand-in comes with the best order, and names the flags that are cleared and left" {
  var roster = starred_team("Ana★, Bruno, Carla, Davi, Elisa★")
  put_on_call(edit roster, 10, ["Bruno", "Carla", "Ana"])
  send_away(edit roster, "Ana", 10, 10)
  put_on_call(edit roster, 11, ["Elisa"])
  tab = find_cover(roster, 10, "Ana")
  expect listed(tab, ".stand-ins") == [
    "Elisa would have 2 nights this month | 1st Elisa, 2nd Carla, 3rd Bruno | Clears Pix | 2 nights in a row",
    "Davi would have 1 night this month | 1st Bruno, 2nd Carla, 3rd Davi | Leaves Pix flagged",
  ]
  tab.click("Choose Elisa")
  expect names_on(tab, 10) == ["Elisa", "Carla", "Bruno"]
  tab.press("ctrl+z")
  expect names_on(tab, 10) == ["Bruno", "Carla", "Ana"]
}

test "someone who isn't away can be covered, but only in an order that harms no system" {
  var roster = starred_team("Ana★, Bruno, Carla")
  roster.people[2].wait = 15
  put_on_call(edit roster, 10, ["Bruno", "Ana"])
  tab = find_cover(roster, 10, "Bruno")
  expect tab.count(css(".find-cover")) == 2
  expect tab.texts(css("#night h3")) == ["Cover for Bruno on Wed 10 Mar", "Time to reach an expert"]
  expect listed(tab, ".stand-ins")
    == ["Carla would have 1 night this month | 1st Ana, 2nd Carla, 3rd empty"]
  tab.click("Find cover for Ana")
  expect tab.is_visible("Nobody can stand in.")
  expect reasons(tab) == ["Bruno is already on call", "Carla would harm a system"]
  expect tab.is_focused(css("#cover"))
  tab.click("Close cover")
  expect tab.count(css("#cover")) == 0 and tab.is_focused("Second call")
}

test "everyone else is named with a reason, and a run counts the next month's nights" {
  var roster = starred_team("Ana★, Bruno, Carla★, Davi★, João★")
  roster.people[4].is_shadowing = true
  put_on_call(edit roster, 31, ["Ana", "Bruno"])
  for person in ["Ana", "Davi"] { send_away(edit roster, person, 31, 31) }
  for day in 32..=34 { put_on_call(edit roster, day, ["Carla"]) }
  tab = find_cover(roster, 31, "Ana")
  expect listed(tab, ".stand-ins") == [] and listed(tab, ".exchanges") == []
  expect tab.is_visible("No other night this month can be exchanged for this one.")
  expect reasons(tab) == [
    "Bruno is already on call",
    "Carla would have too many nights in a row",
    "Davi is away",
    "João is shadowing",
  ]
  set_run_limit(tab, "4")
  go_to(tab, "Roster")
  expect listed(tab, ".stand-ins") == [
    "Carla would have 1 night this month | 1st Carla, 2nd Bruno, 3rd empty | Clears Pix | 4 nights in a row",
  ]
}

test "a stand-in is refused if another tab has sent them away or changed the call order" {
  var roster = bruno_is_away()
  tab = find_cover(roster, 10, "Bruno")
  if each(true, false) {
    send_away(edit roster, "Elisa", 10, 10)
  } else {
    put_on_call(edit roster, 10, ["Ana", "Bruno", "Davi"])
  }

  save_elsewhere(tab, roster, is_heard: false)
  tab.click("Choose Elisa")
  expect tab.is_visible(refusal) and is_saved(tab, roster)
}

test "a night that ended seconds ago isn't covered" {
  // The page opens at 06:59:30 on the 11th, and next reads the clock at 07:00:30.
  tab = open_with(bruno_is_away(), delay: 24h * 9 + 22h - 30s)
  tab.click("Find cover for Bruno")
  wait(40s)
  tab.click(css("#cover {each(".stand-ins", ".exchanges")} li:first-child button"))
  expect tab.is_visible(refusal) and names_on(tab, 10) == ["Ana", "Bruno", "–"]
  expect tab.count(css(".find-cover")) == 0 and tab.count(css("#cover")) == 0
}

test "an exchange is refused if its other night ended seconds ago, and the cover stays open" {
  var roster = starred_team("Ana★, Bruno, Carla★")
  roster.systems[0].usual_limit = 0
  put_on_call(edit roster, 1, ["Ana", "Carla"])
  put_on_call(edit roster, 5, ["Bruno"])
  tab = open_with(roster, delay: until_nearly_seven)
  open_night(tab, 5)
  tab.click("Find cover for Bruno")
  expect listed(tab, ".exchanges")
    == ["Carla takes 1st call on Fri 5 Mar | Bruno takes 2nd call on Mon 1 Mar | Clears Pix"]
  wait(40s)
  tab.click(css("#cover .exchanges button"))
  expect tab.is_visible(refusal) and is_saved(tab, roster)
  expect tab.has_text(css("#cover"), "No other night this month can be exchanged for this one.")
}

test "the list follows its person when another tab moves them, and goes when they're removed" {
  var roster = bruno_is_away()
  tab = find_cover(roster, 10, "Bruno")
  put_on_call(edit roster, 10, ["Bruno", "Ana"])
  roster.remove_person(copy roster.people[4], march(1))
  save_elsewhere(tab, roster)
  expect listed(tab, ".stand-ins")[0]
    == "Fábio would have 1 night this month | 1st Fábio, 2nd Ana, 3rd empty"
  roster.remove_person(copy roster.people[1], march(1))
  save_elsewhere(tab, roster)
  expect tab.count(css("#cover")) == 0
}

fn with_a_trainee() -> Roster {
  var roster = starred_team("Ana★, Bruno, Carla★, João★")
  roster.people[3].is_shadowing = true
  put_on_call(edit roster, 10, ["Ana", "Bruno"])
  put_on_call(edit roster, 20, ["Carla", "João"])
  roster
}

test "an exchange is offered though it clears nothing, and keeps everyone's tally" {
  tab = find_cover(with_a_trainee(), 10, "Ana")
  expect tab.texts(css(".stand-ins b")) == ["Carla"]
  expect listed(tab, ".exchanges")
    == ["Carla takes 1st call on Wed 10 Mar | Ana takes 1st call on Sat 20 Mar"]
  tab.click("Exchange")
  expect tab.is_visible("Ana and Carla have traded places.")
  expect names_on(tab, 10) == ["Carla", "Bruno", "–"] and names_on(tab, 20) == ["Ana", "João", "–"]
  go_to(tab, "Tally")
  for row in 1..=4 { expect cells(tab, row)[2] == "1" }
}

test "no exchange brings a trainee here, or harms the other night" {
  tab = find_cover(with_a_trainee(), 10, "Bruno")
  expect tab.texts(css(".stand-ins b")) == ["Carla"] and listed(tab, ".exchanges") == []
}

test "an exchange is refused if it now brings a trainee or someone away, or the order has changed" {
  var roster = with_a_trainee()
  tab = find_cover(roster, 20, "João")
  expect listed(tab, ".exchanges")
    == ["Bruno takes 2nd call on Sat 20 Mar | João takes 2nd call on Wed 10 Mar"]
  match each(1, 2, 3) {
    1 => roster.people[1].is_shadowing = true
    2 => send_away(edit roster, "Bruno", 20, 20)
    else => put_on_call(edit roster, 20, ["Carla", "João", "Ana"])
  }

  save_elsewhere(tab, roster, is_heard: false)
  tab.click("Exchange")
  expect tab.is_visible(refusal) and is_saved(tab, roster)
}

test "exchanges are ranked by what they clear, who's tired and how far, and all can be shown" {
  var roster = starred_team("Ana★, Bruno, Carla★, Davi★")
  for day in [10, 13] { put_on_call(edit roster, day, ["Ana"]) }
  for person in ["Ana", "Davi"] { send_away(edit roster, person, 10, 10) }
  for day in [3, 12, 15, 20] { put_on_call(edit roster, day, ["Davi", "Bruno"]) }
  put_on_call(edit roster, 25, ["Bruno"])
  put_on_call(edit roster, 30, ["Carla"])
  tab = find_cover(roster, 10, "Ana")
  expect listed(tab, ".exchanges").size == 5
  tab.click("Show all 6 exchanges")
  expect listed(tab, ".exchanges").map(row => row.cut_text("Ana takes ").1 else "") == [
    "1st call on Tue 30 Mar | Clears Pix",
    "1st call on Thu 25 Mar | Clears Pix on Thu 25 Mar",
    "2nd call on Mon 15 Mar",
    "2nd call on Wed 3 Mar",
    "2nd call on Sat 20 Mar",
    "2nd call on Fri 12 Mar | Ana would have 2 nights in a row",
  ]
}
