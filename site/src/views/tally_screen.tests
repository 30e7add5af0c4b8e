import test_tabs { css }
import ./pages { cells, go_to, open_screen }

with test_tabs

test "each person's nights are counted by place and by kind" {
  tab = open_screen("Tally")
  expect tab.texts(css("thead th"))[2..]
    == ["Nights", "1st call", "2nd call", "3rd call", "Month-end", "Holidays"]
  expect cells(tab, 1)[2..] == ["11", "10", "1", "0", "1", "0"]
  expect cells(tab, 9)[2..] == ["9", "0", "0", "9", "1", "1"]
  expect tab.texts(css("tbody tr:nth-child(10) [data-place=first]")) == ["1"]
  expect tab.texts(css("tbody tr:nth-child(10) [data-place=third]")) == ["15"]
}

test "the night of 31 March ends in April, and isn't counted there" {
  tab = open_screen("Tally")
  tab.click("Next month")
  expect cells(tab, 1)[2..] == ["0", "0", "0", "0", "0", "0"]
}

test "an exchange moves a night, and keeps the total" {
  tab = open_screen("Roster")
  tab.click(css(".offers li:first-child button"))
  go_to(tab, "Tally")
  expect cells(tab, 1)[2..] == ["11", "11", "0", "0", "2", "0"]
}
