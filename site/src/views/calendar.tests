import test_tabs { css, open_tab, wait }
import ./pages { flagged_days, names_on, open_before_dawn }

with test_tabs

test "each night shows its call order and what's flagged" {
  tab = open_tab("/")
  expect names_on(tab, 1) == ["João", "Ana", "Bruno"]
  expect names_on(tab, 2) == ["Diego", "Elisa", "Fábio"]
  expect flagged_days(tab) == ["1", "5", "11", "30"]
  expect tab.texts(css(".day .flags")) == ["3 systems", "Pix", "2 systems", "Core ledger"]
  expect tab.texts(css("#day-11 .away")) == ["Diego"]
}

test "a month that isn't filled in has nobody on any night" {
  tab = open_tab("/")
  tab.click("Next month")
  expect tab.texts(css(".month")) == ["April 2027"]
  expect tab.count(css(".day .flags", text: "Nobody")) == 30
  tab.click("Tonight")
  expect tab.texts(css(".month")) == ["March 2027"]
}

test "at six in the morning in São Paulo, it's still February's last night" {
  tab = open_before_dawn()
  expect tab.texts(css(".month")) == ["February 2027"]
  expect tab.texts(css(".day[aria-current] b")) == ["28"]
  expect tab.count(css(".day.over")) == 27
  wait(61m)
  tab.click("Tonight")
  expect tab.texts(css(".month")) == ["March 2027"]
  expect tab.texts(css(".day[aria-current] b")) == ["1"]
}

test "the arrow keys move from night to night, and on into another month" {
  tab = open_tab("/")
  tab.press_in(css("#day-1"), "down")
  tab.press("right")
  expect tab.is_visible("Night of Tue 9 Mar")
  for key in ["up", "up", "left"] { tab.press(key) }
  expect tab.is_visible("Night of Mon 22 Feb") and tab.is_focused(css("#day-22"))
}

test "April begins under Thursday, and its first Monday begins a new row" {
  set_time_limit(120s)
  tab = open_tab("/")
  tab.click("Next month")
  expect tab.bounding_box(css("#day-1")).x == tab.bounding_box(css(".weekday", text: "Thu")).x
  expect tab.bounding_box(css("#day-5")).x == tab.bounding_box(css(".weekday", text: "Mon")).x
}
