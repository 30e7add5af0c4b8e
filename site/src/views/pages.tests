// Helpers for the page tests, whose clock starts on Monday 1 March 2027, at 09:00 UTC. They work on
// the example roster, and their answers are worked out by hand from rules/example.stet.
import json
import test_tabs { BrowserTab, css, open_blank_tab, open_tab, role, wait }
import ../rules/roster { Roster }

// A page that's opened after this delay, at 06:59:40 on the 2nd, next reads the clock at 07:00:40.
pub const until_nearly_seven = 22h - 20s

pub fn names_on(tab: BrowserTab, day: Int) -> List<Text> { tab.texts(css("#day-{day} .name")) }

pub fn flagged_days(tab: BrowserTab) -> List<Text> { tab.texts(css(".day.flagged b")) }

pub fn open_night(tab: BrowserTab, day: Int) { tab.click(css("#day-{day}")) }

pub fn choose(tab: BrowserTab, place: Str, name: Str) {
  tab.click(place)
  tab.click(css("[role=option]", showing: name))
}

pub fn open_screen(name: Str) -> BrowserTab {
  tab = open_tab("/")
  go_to(tab, name)
  tab
}

// Opens the page on this roster, in place of the example.
pub fn open_with(roster: Roster, delay: Duration = 0s) -> BrowserTab {
  tab = open_blank_tab()
  wait(delay)
  tab.visit("/")
  tab.store(:unsent, "roster", json.encode(roster))
  tab
}

// In São Paulo it's six in the morning of 1 March, so the night of 28 February is still under way.
pub fn open_before_dawn() -> BrowserTab {
  tab = open_blank_tab()
  tab.set_time_zone("America/Sao_Paulo")
  tab.visit("/")
  tab
}

pub fn go_to(tab: BrowserTab, screen: Str) { tab.click(role(:tab, screen)) }

pub fn open_file(tab: BrowserTab, contents: [u8]) {
  tab.add_file("chosen.json", "application/json", contents)
  tab.click("Backups")
  tab.type(css("input[type=file]"), "chosen.json")
}

pub fn set_run_limit(tab: BrowserTab, entry: Str) {
  go_to(tab, "Team")
  tab.type("Most nights in a row", entry)
  tab.press("enter")
}

// A table's rows are numbered from 1.
pub fn cells(tab: BrowserTab, row: Int) -> List<Text> {
  tab.texts(css("tbody tr:nth-child({row}) > *"))
}
