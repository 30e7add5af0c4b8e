import test_tabs { css, open_tab }
import ../rules/fixtures { put_on_call, starred_team }
import ./pages { cells, go_to, names_on, open_file, open_screen, open_with }

with test_tabs

test "each person's nights are counted by place and by kind" {
  tab = open_screen("Tally")
  expect tab.texts(css("thead th"))[2..]
    == ["Nights", "1st call", "2nd call", "3rd call", "Month-end", "Holidays"]
  expect cells(tab, 1)[2..] == ["11", "10", "1", "0", "1", "0"]
  expect cells(tab, 9)[2..] == ["9", "0", "0", "9", "1", "1"]
  expect tab.texts(css("tbody tr:nth-child(10) [data-place=first]")) == ["1"]
  expect tab.texts(css("tbody tr:nth-child(10) [data-place=third]")) == ["15"]
}

test "the night of 31 March ends in April, and isn't counted there" {
  tab = open_screen("Tally")
  tab.click("Next month")
  expect cells(tab, 1)[2..] == ["0", "0", "0", "0", "0", "0"]
}

test "an exchange moves a night, and keeps the total" {
  tab = open_screen("Roster")
  tab.click(css(".offers li:first-child button"))
  go_to(tab, "Tally")
  expect cells(tab, 1)[2..] == ["11", "11", "0", "0", "2", "0"]
}

test "a leaver keeps her past nights and their tally, in a backup too, and a new Ana has none" {
  var roster = starred_team("Ana★, Bruno")
  for day in [3, 9, 10, 20] { put_on_call(edit roster, day, ["Ana", "Bruno"]) }
  home = open_with(roster, delay: 24h * 9)
  go_to(home, "Team")
  home.click("Remove Ana")
  expect home.has_text(css("dialog"), "This empties their places from tonight on.")
  for button in ["Remove", "Add a person"] { home.click(button) }
  home.type("Name", "Ana")
  for button in ["Save", "Backups", "Download a backup", "Close"] { home.click(button) }
  laptop = open_tab("/", browser: "laptop")
  open_file(laptop, home.downloads()[0].body)
  laptop.click("Replace")

  for tab in [home, laptop] {
    go_to(tab, "Roster")
    for day in [3, 9] {
      expect names_on(tab, day) == ["Ana", "Bruno", "–"]
      expect tab.texts(css("#day-{day} .flags")) == []
    }

    for day in [10, 20] {
      expect names_on(tab, day) == ["–", "Bruno", "–"]
      expect tab.texts(css("#day-{day} .flags")) == ["Pix"]
    }

    go_to(tab, "Tally")
    expect tab.texts(css("tbody tr > :nth-child(1)")) == ["Bruno", "Ana", "Ana Has left"]
    expect tab.texts(css("tbody tr > :nth-child(3)")) == ["4", "0", "2"]
    tab.click("Next month")
    expect tab.texts(css("tbody tr > :nth-child(1)")) == ["Bruno", "Ana"]
  }
}
