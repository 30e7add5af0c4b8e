import test_tabs { BrowserTab, css, in_row, open_tab, wait }
import ../rules/example { example_roster }
import ../rules/fixtures { march, put_on_call, starred_team }
import ../rules/roster { Roster }
import ./pages {
  choose, flagged_days, go_to, is_saved, names_on, open_before_dawn, open_night, open_with,
  replace_in_save, saved_text, set_run_limit, until_nearly_seven,
}

with test_tabs

const best_terms = ".offers li:first-child p"
const best_button = ".offers li:first-child button"

test "an exchange of nights does what it says, and can be undone" {
  tab = open_tab("/")
  expect tab.texts(css(best_terms)) == [
    "Heitor takes 2nd call on Mon 1 Mar", "Ana takes 1st call on Tue 30 Mar",
    "Clears Fraud screening, ATM network", "Also clears Core ledger on Tue 30 Mar",
    "Ana would have 2 nights in a row",
  ]
  tab.click(css(best_button))
  expect names_on(tab, 1) == ["João", "Heitor", "Bruno"]
  expect names_on(tab, 30) == ["Ana", "Gabriela", "Iara"]
  expect tab.texts(css(".day .flags")) == ["Pix", "Pix", "2 systems"]
  tab.click("Undo")
  expect flagged_days(tab) == ["1", "5", "11", "30"]
}

test "a new order can be enough, and then nothing more is offered" {
  tab = open_tab("/")
  open_night(tab, 5)
  expect tab.is_visible("Exchanges that would help")
  tab.click("Swap order")
  expect names_on(tab, 5) == ["Diego", "Elisa", "Bruno"]
  expect not tab.is_visible("Exchanges that would help")
}

test "a double click makes one exchange" {
  tab = open_tab("/")
  open_night(tab, 11)
  tab.double_click(css(best_button))
  expect names_on(tab, 11) == ["Ana", "Elisa", "Bruno"]
}

test "more offers can be shown" {
  tab = open_tab("/")
  expect tab.count(css(".offers li")) == 3
  tab.click("Show more")
  expect tab.count(css(".offers li")) == 6
}

test "the offers go when the night is over" {
  set_time_limit(120s)
  tab = open_tab("/")
  wait(21h)
  expect tab.is_visible("Exchanges that would help")
  wait(61m)
  expect tab.is_visible("Over") and not tab.is_visible("Exchanges that would help")
}

test "a night that no exchange in its month can help says so" {
  tab = open_tab("/")
  tab.click("Next month")
  choose(tab, "First call", "João Batista")
  expect tab.count(css(".no-offers")) == 1 and tab.count(css(".offers li")) == 0
  expect tab.has_text(css(".no-offers"), "or giving someone more than 3 nights in a row.")
}

test "after midnight, the night that's under way can still be exchanged" {
  tab = open_before_dawn()
  expect tab.texts(css(".offers .success")) == ["Clears Core ledger, Boletos", "Clears Pix"]
  tab.click(css(best_button))
  expect names_on(tab, 28) == ["Bruno", "Ana", "João"]
  expect tab.is_visible("João and Bruno have traded places.")
}

test "an exchange that goes stale as it's clicked is refused, with a warning" {
  tab = open_tab("/")
  tab.click("Keep this one")
  without_ana =
    replace_in_save(tab, `"first":10,"second":1,`, `"first":10,"second":3,`, is_heard: false)
  tab.click(css(best_button))
  expect tab.is_visible("The roster has changed, so that exchange no longer works.")
  expect saved_text(tab) == without_ana
}

// Only an expert on first call is in time.
fn with_first_night(names: [Str]) -> Roster {
  var roster = starred_team("Ana★, Bruno, Carla★")
  roster.systems[0].usual_limit = 0
  put_on_call(edit roster, 1, names)
  roster
}

const first_has_ended = "The night of Mon 1 Mar has ended, so that exchange wasn't made."

test "an exchange with tonight is made just before it ends, and refused just after" {
  var roster = with_first_night(["Ana", "Carla"])
  put_on_call(edit roster, 5, ["Bruno"])
  tab = open_with(roster, delay: until_nearly_seven)
  open_night(tab, 5)
  is_in_time = each(true, false)
  wait(if is_in_time { 15s } else { 40s })
  tab.click(in_row("Carla", "Exchange"))
  if is_in_time {
    expect names_on(tab, 1) == ["Ana", "Bruno", "–"] and names_on(tab, 5) == ["Carla", "–", "–"]
  } else {
    expect is_saved(tab, roster)
    expect tab.is_visible(first_has_ended) and tab.is_disabled("Undo")
  }
}

test "tonight's order is swapped just before it ends, and not just after" {
  tab = open_with(with_first_night(["Bruno", "Ana"]), delay: until_nearly_seven)
  (delay, order, message) = each(
    (15s, "Ana, Bruno, –", "Bruno and Ana have traded places."),
    (40s, "Bruno, Ana, –", first_has_ended),
  )

  wait(delay)
  tab.click("Swap order")
  expect names_on(tab, 1).join(", ") == order
  expect tab.is_visible(message)
}

// The night that each offer gives up, and its warning.
fn all_warnings(tab: BrowserTab) -> List<Text> {
  while tab.is_visible("Show more") { tab.click("Show more") }
  (moves, warnings) = (tab.texts(css(".terms p:nth-child(2)")), tab.texts(css(".terms .warning")))
  List.filled_by(moves.size, at => "{moves[at].words().list()[6]}: {warnings[at]}").sorted()
}

test "an offer gives the length of the run, and none goes over the limit" {
  var roster = starred_team("Ana★, Carla★, Bruno")
  for day in [8, 9, 11, 20] { put_on_call(edit roster, day, ["Ana", "Carla"]) }
  put_on_call(edit roster, 10, ["Bruno"])
  tab = open_with(roster)
  open_night(tab, 10)
  within_three = all_warnings(tab)
  expect within_three == [
    "11: Ana would have 3 nights in a row", "11: Carla would have 3 nights in a row",
    "8: Ana would have 3 nights in a row", "8: Carla would have 3 nights in a row",
    "9: Ana would have 2 nights in a row", "9: Carla would have 2 nights in a row",
  ]
  set_run_limit(tab, "4")
  go_to(tab, "Roster")
  more: List<Text> = [
    "20: Ana would have 4 nights in a row",
    "20: Carla would have 4 nights in a row",
  ]
  expect all_warnings(tab) == (within_three + more).sorted()
}

test "a long system name can be read in each offer, and leaves its button in view" {
  set_time_limit(120s)
  name = "PRD_BATCH_CONCILIACAO_CONTABIL_FECHAMENTO_MENSAL"
  var roster = example_roster(march(1))
  roster.systems[4].name = name
  tab = open_with(roster)
  tab.resize(each(1280, 360), 800)
  tab.click("Find cover for João")
  expect tab.count(css(".offers li", showing: name)) == 3 and tab.has_text(css("#cover"), name)
  night = tab.bounding_box(css("#night"))
  for part in tab.bounding_boxes(css(".choices :is(p, button)")) {
    expect night.x <= part.x and part.x + part.width <= night.x + night.width
  }

  expect not tab.overflows_horizontally(css("html, #night, .choices p"))
  tab.click(css(best_button))
  expect names_on(tab, 1) == ["João", "Heitor", "Bruno"]
}
