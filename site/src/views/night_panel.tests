import test_tabs { BrowserTab, css, open_tab }
import ./pages { choose, flagged_days, names_on, open_night, replace_in_save }

with test_tabs

test "the list of people says how the night would stand with each" {
  tab = open_tab("/")
  tab.click("First call")
  expect tab.texts(css(".forecast")) == [
    "2 flags", "3 flags", "1 flag", "1 flag", "2 flags", "3 flags", "2 flags", "0 flags",
    "2 flags", "3 flags",
  ]
}

test "a choice changes just that night, and outlasts a reload" {
  tab = open_tab("/")
  choose(tab, "First call", "Heitor Campos")
  expect tab.is_focused("First call")
  tab.reload()
  expect names_on(tab, 1) == ["Heitor", "Ana", "Bruno"]
  expect flagged_days(tab) == ["5", "11", "30"]
}

test "choosing someone who's already on the night swaps their places" {
  tab = open_tab("/")
  open_night(tab, 2)
  choose(tab, "First call", "Fábio Menezes")
  choose(tab, "Second call", "Nobody")
  expect names_on(tab, 2) == ["Fábio", "–", "Diego"]
}

test "the call order can be rearranged by its handles" {
  tab = open_tab("/")
  tab.press_in("Move First call", "space")
  for key in ["down", "down", "space"] { tab.press(key) }
  expect names_on(tab, 1) == ["Ana", "Bruno", "João"]
}

test "marking a night tightens its limits" {
  tab = open_tab("/")
  open_night(tab, 7)
  tab.click("Is a local holiday")
  expect tab.texts(css("#day-7 .flags")) == ["ATM network"]
  open_night(tab, 8)
  expect not tab.is_checked("Is a local holiday")
  tab.click("Has month-end jobs")
  expect tab.texts(css("#day-8 .flags")) == ["2 systems"]
}

test "a change can be undone and redone" {
  tab = open_tab("/")
  expect tab.is_disabled("Undo")
  choose(tab, "First call", "Heitor Campos")
  tab.press("ctrl+z")
  expect names_on(tab, 1) == ["João", "Ana", "Bruno"]
  tab.click("Redo")
  expect names_on(tab, 1) == ["Heitor", "Ana", "Bruno"]
}

test "two tabs keep each other's changes, and neither can undo the other's" {
  (one, other) = (open_tab("/"), open_tab("/"))
  choose(one, "First call", "Heitor Campos")
  choose(other, "Third call", "Iara Pereira")
  expect names_on(one, 1) == ["Heitor", "Ana", "Iara"]
  expect one.is_disabled("Undo")
}

fn marks_on(tab: BrowserTab, day: Int) -> (Int, Int) {
  (tab.count(css("#day-{day} .month-end")), tab.count(css("#day-{day} .holiday")))
}

test "a night can have both marks, and each comes off by itself" {
  tab = open_tab("/")
  open_night(tab, 30)
  expect marks_on(tab, 30) == (1, 0) and tab.is_checked("Has month-end jobs")
  tab.click("Is a local holiday")
  expect marks_on(tab, 30) == (1, 1)
  tab.click("Has month-end jobs")
  expect marks_on(tab, 30) == (0, 1) and tab.is_checked("Is a local holiday")
  tab.click("Is a local holiday")
  expect marks_on(tab, 30) == (0, 0)
}

test "the list of people counts their nights in the month that's open" {
  tab = open_tab("/")
  tab.click("Next month")
  choose(tab, "Second call", "Bruno Tanaka")
  tab.click("First call")
  expect tab.texts(css("[role=option] small"))[..2] == ["0 nights", "1 night"]
}

test "neither Undo nor Redo erases a change that this tab hasn't heard of yet" {
  tab = open_tab("/")
  for button in ["Is a local holiday", "Has month-end jobs", "Undo"] { tab.click(button) }
  replace_in_save(tab, "Ana Ribeiro", "Rita", is_heard: false)
  tab.click(each("Undo", "Redo"))
  expect names_on(tab, 1) == ["João", "Rita", "Bruno"] and marks_on(tab, 1) == (0, 1)
  expect tab.is_disabled("Undo") and tab.is_disabled("Redo")
}
