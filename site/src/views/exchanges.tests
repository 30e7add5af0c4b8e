import test_tabs { css, open_tab, wait }
import ./pages { choose, flagged_days, names_on, open_before_dawn, open_night }

with test_tabs

const best_terms = ".offers li:first-child p"
const best_button = ".offers li:first-child button"

test "an exchange of nights does what it says, and can be undone" {
  tab = open_tab("/")
  expect tab.texts(css(best_terms)) == [
    "Heitor takes 2nd call on Mon 1 Mar", "Ana takes 1st call on Tue 30 Mar",
    "Clears Fraud screening, ATM network", "Also clears Core ledger on Tue 30 Mar",
    "Ana would have nights back to back",
  ]
  tab.click(css(best_button))
  expect names_on(tab, 1) == ["João", "Heitor", "Bruno"]
  expect names_on(tab, 30) == ["Ana", "Gabriela", "Iara"]
  expect tab.texts(css(".day .flags")) == ["Pix", "Pix", "2 systems"]
  tab.click("Undo")
  expect flagged_days(tab) == ["1", "5", "11", "30"]
}

test "a new order can be enough, and then nothing more is offered" {
  tab = open_tab("/")
  open_night(tab, 5)
  expect tab.is_visible("Exchanges that would help")
  tab.click("Swap order")
  expect names_on(tab, 5) == ["Diego", "Elisa", "Bruno"]
  expect not tab.is_visible("Exchanges that would help")
}

test "a double click makes one exchange" {
  tab = open_tab("/")
  open_night(tab, 11)
  tab.double_click(css(best_button))
  expect names_on(tab, 11) == ["Ana", "Elisa", "Bruno"]
}

test "more offers can be shown" {
  tab = open_tab("/")
  expect tab.count(css(".offers li")) == 3
  tab.click("Show more")
  expect tab.count(css(".offers li")) == 6
}

test "the offers go when the night is over" {
  set_time_limit(120s)
  tab = open_tab("/")
  wait(21h)
  expect tab.is_visible("Exchanges that would help")
  wait(61m)
  expect tab.is_visible("Over") and not tab.is_visible("Exchanges that would help")
}

test "a night that no exchange in its month can help says so" {
  tab = open_tab("/")
  tab.click("Next month")
  choose(tab, "First call", "João Batista")
  expect tab.count(css(".no-offers")) == 1 and tab.count(css(".offers li")) == 0
}

test "after midnight, the night that's under way can still be exchanged" {
  tab = open_before_dawn()
  expect tab.texts(css(".offers .success")) == ["Clears Core ledger, Boletos", "Clears Pix"]
  tab.click(css(best_button))
  expect names_on(tab, 28) == ["Bruno", "Ana", "João"]
  expect tab.is_visible("João and Bruno have traded places.")
}

test "an exchange that goes stale as it's clicked is refused, with a warning" {
  tab = open_tab("/")
  tab.click("Keep this one")
  saved = tab.stored(:unsent, "roster") else panic("nothing was saved")
  without_ana = saved.replace(`"first":10,"second":1,`, `"first":10,"second":3,`)
  tab.store(:unsent, "roster", without_ana, is_heard: false)
  tab.click(css(best_button))
  expect tab.is_visible("The roster has changed, so that exchange no longer works.")
  expect tab.stored(:unsent, "roster") == without_ana
}
