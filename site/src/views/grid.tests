import test_tabs { BrowserTab, css, open_tab }
import ../rules/fixtures { pix, starred_team }
import ../rules/team { System, SystemId }
import ./pages { open_with }

with test_tabs

fn calls_in_row(tab: BrowserTab, row: Int) -> Text {
  tab.texts(css(".calls-grid tbody button"))[row * 31..(row + 1) * 31].join("")
}

test "the grid has the unanswered calls for every system and night" {
  tab = open_tab("/")
  expect tab.count(css(".calls-grid tbody button")) == 6 * 31
  expect calls_in_row(tab, 0) == "1000200000×00000000000000000000"
  expect calls_in_row(tab, 2) == "×011202011×02011002011002011002"
  expect tab.texts(css(".calls-grid button[data-verdict=late]")) == ["1", "2", "1"]
  expect tab.count(css(".calls-grid button[data-verdict=no_expert]")) == 4
}

test "a square opens its night" {
  tab = open_tab("/")
  tab.click("Core ledger, Tue 30 Mar: Gabriela, after 1 call and 10 min. 5 min late.")
  expect tab.is_visible("Night of Tue 30 Mar")
}

test "the grid's columns are the nights of the month that's open" {
  tab = open_tab("/")
  tab.click("Next month")
  expect tab.texts(css(".calls-grid thead th"))[1..] == List.filled_by(30, at => "{at + 1}")
  expect tab.count(css(".calls-grid button[data-verdict=no_expert]")) == 6 * 30
}

test "no system's name is cut short, on a desktop or a phone" {
  set_time_limit(120s)
  var roster = starred_team("Ana★")
  for name in ["Internet banking retail", "Internet banking business", "CONCILIACAO_NOTURNA_PJ"] {
    roster.save_system(System { ..pix, id: SystemId(0), name })
  }

  tab = open_with(roster)
  for width in [1280, 390] {
    tab.resize(width, 800)
    for row in 1..=4 {
      expect not tab.overflows_horizontally(
        css(".calls-grid tbody tr:nth-child({row}) > :first-child")
      )
    }
  }
}
