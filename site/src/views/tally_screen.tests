import test_tabs { BrowserTab, css, open_tab }
import ../rules/fixtures { put_on_call, starred_team }
import ./pages {
  cells, flagged_days, go_to, names_on, open_file, open_night, open_screen, open_with, row_texts,
}

with test_tabs

test "each person's nights are counted by place and by kind" {
  tab = open_screen("Tally")
  expect tab.texts(css("thead th"))[2..]
    == ["Nights", "1st call", "2nd call", "3rd call", "Month-end", "Holidays"]
  expect cells(tab, 1)[2..] == ["11", "10", "1", "0", "1", "0"]
  expect cells(tab, 9)[2..] == ["9", "0", "0", "9", "1", "1"]
  expect tab.texts(css("tbody tr:nth-child(10) [data-place=first]")) == ["1"]
  expect tab.texts(css("tbody tr:nth-child(10) [data-place=third]")) == ["15"]
}

test "the night of 31 March ends in April, and isn't counted there" {
  tab = open_screen("Tally")
  tab.click("Next month")
  expect cells(tab, 1)[2..] == ["0", "0", "0", "0", "0", "0"]
}

test "an exchange moves a night, and keeps the total" {
  tab = open_screen("Roster")
  tab.click(css(".offers li:first-child button"))
  go_to(tab, "Tally")
  expect cells(tab, 1)[2..] == ["11", "11", "0", "0", "2", "0"]
}

test "a leaver keeps her past nights and their tally, in a backup too, and a new Ana has none" {
  var roster = starred_team("Ana★, Bruno")
  for day in [3, 9, 10, 20] { put_on_call(edit roster, day, ["Ana", "Bruno"]) }
  home = open_with(roster, delay: 24h * 9)
  go_to(home, "Team")
  home.click("Remove Ana")
  expect home.has_text(css("dialog"), "This empties their places from tonight on.")
  for button in ["Remove", "Add a person"] { home.click(button) }
  home.type("Name", "Ana")
  for button in ["Save", "Backups", "Download a backup", "Close"] { home.click(button) }
  laptop = open_tab("/", browser: "laptop")
  open_file(laptop, home.downloads()[0].body)
  laptop.click("Replace")

  for tab in [home, laptop] {
    go_to(tab, "Roster")
    for day in [3, 9] {
      expect names_on(tab, day) == ["Ana", "Bruno", "–"]
      expect tab.texts(css("#day-{day} .flags")) == []
    }

    for day in [10, 20] {
      expect names_on(tab, day) == ["–", "Bruno", "–"]
      expect tab.texts(css("#day-{day} .flags")) == ["Pix"]
    }

    go_to(tab, "Tally")
    expect tab.texts(css("tbody tr > :nth-child(1)")) == ["Bruno", "Ana", "Ana Has left"]
    expect tab.texts(css("tbody tr > :nth-child(3)")) == ["4", "0", "2"]
    tab.click("Next month")
    expect tab.texts(css("tbody tr > :nth-child(1)")) == ["Bruno", "Ana"]
  }
}

// Ana and Bruno have the 1st, and she's removed this long after midnight on the 2nd.
fn with_ana_removed_at(time_of_day: Duration) -> BrowserTab {
  var roster = starred_team("Ana★, Bruno")
  put_on_call(edit roster, 1, ["Ana", "Bruno"])
  tab = open_with(roster, delay: 15h + time_of_day)
  go_to(tab, "Team")
  for button in ["Remove Ana", "Remove"] { tab.click(button) }
  tab
}

fn nights_by_name(tab: BrowserTab) -> List<Text> {
  go_to(tab, "Tally")
  row_texts(tab, "tbody tr", "> :is(:nth-child(1), :nth-child(3))")
}

test "someone who's removed just before a night ends isn't tallied for it" {
  expect nights_by_name(with_ana_removed_at(6h + 50m)) == ["Bruno | 1"]
}

test "a leaver stays on a night that reopens, and still counts as its expert" {
  tab = with_ana_removed_at(8h)
  expect nights_by_name(tab) == ["Bruno | 1", "Ana Has left | 1"]
  go_to(tab, "Systems")
  tab.type("Ends at", "09:00")
  go_to(tab, "Roster")
  open_night(tab, 1)
  expect tab.texts(css(".day[aria-current] b")) == ["1"] and not flagged_days(tab).has("1")
  expect tab.count(css(".find-cover")) == 1 and tab.is_visible("Find cover for Bruno")
  go_to(tab, "Call sheets")
  expect cells(tab, 1)[1].starts_with("★ Ana") and cells(tab, 1)[4].starts_with("At once")
}
