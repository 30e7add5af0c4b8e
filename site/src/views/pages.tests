// Helpers for the page tests, whose clock starts on Monday 1 March 2027, at 09:00 UTC. A page opens
// on the example, from rules/example.stet, unless its test brings a roster to `open_with`.
import json
import test_tabs { BrowserTab, css, open_blank_tab, open_tab, role, wait }
import ../rules/roster { Roster }

// A page that's opened after this delay, at 06:59:40 on the 2nd, next reads the clock at 07:00:40.
pub const until_nearly_seven = 22h - 20s

pub fn names_on(tab: BrowserTab, day: Int) -> List<Text> { tab.texts(css("#day-{day} .name")) }

pub fn flagged_days(tab: BrowserTab) -> List<Text> { tab.texts(css(".day.flagged b")) }

pub fn open_night(tab: BrowserTab, day: Int) { tab.click(css("#day-{day}")) }

pub fn choose(tab: BrowserTab, place: Str, name: Str) {
  tab.click(place)
  tab.click(css("[role=option]", showing: name))
}

pub fn open_screen(name: Str) -> BrowserTab {
  tab = open_tab("/")
  go_to(tab, name)
  tab
}

// Opens the page on this roster, in place of the example.
pub fn open_with(roster: Roster, delay: Duration = 0s) -> BrowserTab {
  tab = open_blank_tab()
  wait(delay)
  tab.visit("/")
  save_elsewhere(tab, roster)
  tab
}

// In São Paulo it's six in the morning of 1 March, so the night of 28 February is still under way.
pub fn open_before_dawn() -> BrowserTab {
  tab = open_blank_tab()
  tab.set_time_zone("America/Sao_Paulo")
  tab.visit("/")
  tab
}

pub fn go_to(tab: BrowserTab, screen: Str) { tab.click(role(:tab, screen)) }

pub fn open_file(tab: BrowserTab, contents: [u8]) {
  tab.add_file("chosen.json", "application/json", contents)
  tab.click("Backups")
  tab.type(css("input[type=file]"), "chosen.json")
}

pub fn set_run_limit(tab: BrowserTab, entry: Str) {
  go_to(tab, "Team")
  tab.type("Most nights in a row", entry)
  tab.press("enter")
}

// Presses a form's Save, and returns what it's refused for.
pub fn problems_on_saving(tab: BrowserTab) -> List<Text> {
  tab.click("Save")
  tab.texts(css("dialog .alert"))
}

// A table's rows are numbered from 1.
pub fn cells(tab: BrowserTab, row: Int) -> List<Text> {
  tab.texts(css("tbody tr:nth-child({row}) > *"))
}

// The texts of one row's parts, as in "Mon 1 Mar | Ana | At once". Both are CSS selectors.
pub fn row_text(tab: BrowserTab, row: Str, parts: Str) -> Text {
  tab.texts(css("{row} {parts}")).join(" | ")
}

// The same, for each row of one list or table.
pub fn row_texts(tab: BrowserTab, rows: Str, parts: Str) -> List<Text> {
  List.filled_by(tab.count(css(rows)), at => row_text(tab, "{rows}:nth-child({at + 1})", parts))
}

pub fn saved_text(tab: BrowserTab) -> Text? { tab.stored(:unsent, "roster") }

pub fn is_saved(tab: BrowserTab, roster: Roster) -> Bool { saved_text(tab) == json.encode(roster) }

// This and the next two change the save as another tab would. The page isn't told unless
// `is_heard`.
pub fn overwrite_save(tab: BrowserTab, text: Str, is_heard: Bool = true) {
  tab.store(:unsent, "roster", text, is_heard)
}

pub fn save_elsewhere(tab: BrowserTab, roster: Roster, is_heard: Bool = true) {
  overwrite_save(tab, json.encode(roster), is_heard)
}

// Returns the new text.
pub fn replace_in_save(
  tab: BrowserTab,
  from: Str,
  to: Str,
  is_heard: Bool = true,
) -> ignorable Text {
  text = (saved_text(tab) else panic("nothing was saved")).replace(from, to)
  overwrite_save(tab, text, is_heard)
  text
}
