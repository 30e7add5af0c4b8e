import test_tabs { BrowserTab, css, open_blank_tab, open_tab }
import ./pages { choose, flagged_days, go_to, names_on, open_file, overwrite_save, replace_in_save }

with test_tabs

test "a backup carries the roster to another browser" {
  tab = open_tab("/")
  choose(tab, "First call", "Heitor Campos")
  tab.click("Backups")
  tab.click("Download a backup")
  expect tab.downloads()[0].name == "roster-2027-03-01.json"

  other = open_tab("/", browser: "laptop")
  open_file(other, tab.downloads()[0].body)
  other.click("Replace")
  expect names_on(other, 1) == ["Heitor", "Ana", "Bruno"]
}

test "the wrong file changes nothing" {
  tab = open_tab("/")
  open_file(tab, `{"milk": 2}`)
  expect tab.is_visible("That file isn't a backup of a roster, so nothing has changed.")
  tab.click("Close")
  expect names_on(tab, 1) == ["João", "Ana", "Bruno"]
}

test "a roster can be built from nothing" {
  tab = open_tab("/")
  for button in ["Start my own", "Replace", "Add your systems", "Add a system"] {
    tab.click(button)
  }

  tab.type("Name", "Payroll")
  tab.type("Usual night", "0")
  tab.click("Save")
  go_to(tab, "Roster")
  expect tab.texts(css(".badge")) == ["1 so far", "0 so far"]
  for button in ["Add your team", "Add a person"] { tab.click(button) }
  tab.type("Name", "Rita")
  for button in ["Save", "Rita knows Payroll"] { tab.click(button) }
  go_to(tab, "Roster")
  choose(tab, "First call", "Rita")
  expect flagged_days(tab).size == 30
  tab.click("Fill 92 empty places")
  expect tab.is_visible("Nobody is free for 69 places, within the limit of 3 nights in a row.")
}

test "each screen of an empty roster says so" {
  tab = open_tab("/")
  for button in ["Backups", "Start again", "Replace"] { tab.click(button) }
  for (screen, sentence) in [
    ("Team", "There's nobody on the team yet."),
    ("Systems", "There are no systems yet."),
    ("Tally", "There's nobody on the team yet."),
    ("Call sheets", "Add a system, and its call sheet will be here."),
  ] {
    go_to(tab, screen)
    expect tab.is_visible(sentence)
  }
}

test "the example's notice can be put away" {
  tab = open_tab("/")
  tab.click("Keep this one")
  tab.reload()
  expect not tab.is_visible("Keep this one")
}

test "a damaged roster isn't silently passed over" {
  tab = open_tab("/")
  overwrite_save(tab, `{"people": 3`)
  expect tab.has_text(css(".notice[role=alert]"), "couldn't be read")
}

test "a saved roster that calls someone who isn't on its team counts as damaged" {
  tab = open_tab("/")
  tab.click("Keep this one")
  replace_in_save(tab, `"first":10`, `"first":99`)
  expect tab.has_text(css(".notice[role=alert]"), "couldn't be read")
}

test "marks and hours outlast a reload" {
  tab = open_tab("/")
  tab.click("Is a local holiday")
  go_to(tab, "Systems")
  tab.type("Starts at", "22:00")
  tab.reload()
  expect tab.is_checked("Is a local holiday")
  expect tab.is_visible("22:00 until 07:00 the next morning")
}

test "a fresh start can be undone, or followed by the example" {
  tab = open_tab("/")
  choose(tab, "First call", "Heitor Campos")
  for button in ["Start my own", "Replace", "Undo"] { tab.click(button) }
  expect names_on(tab, 1) == ["Heitor", "Ana", "Bruno"]
  tab.press("ctrl+shift+z")
  expect tab.is_visible("Set up your roster")
  for button in ["Backups", "Load the example", "Replace"] { tab.click(button) }
  expect flagged_days(tab) == ["1", "5", "11", "30"]
}

test "a change that can't be saved doesn't pass in silence" {
  tab = open_tab("/")
  tab.set_storage_full(true)
  choose(tab, "First call", "Heitor Campos")
  expect tab.has_text(css("[role=alert]"), "Your changes couldn't be saved on this device.")
}

// No test can kill the browser, so this looks in the one area that Stet brings back after a crash.
test "a change is saved where it outlasts a crash" {
  tab = open_tab("/")
  choose(tab, "First call", "Heitor Campos")
  for button in ["Backups", "Download a backup"] { tab.click(button) }
  expect tab.stored(:unsent, "roster") == tab.downloads()[0].text()
}

fn open_after_upgrade(saved: Str) -> BrowserTab {
  tab = open_blank_tab()
  tab.store(:local, "roster", saved)
  tab.visit("/")
  tab
}

test "a roster that an earlier version saved is carried on, and doesn't come back once replaced" {
  tab = open_after_upgrade(
    `{"people": [{"id": 1, "name": "Rita", "wait": 5}], "next_id": 3,`
      + `"systems": [{"id": 2, "name": "Pix", "usual_limit": 0}],`
      + `"nights": {"2027-03-01": {"order": {"second": 1}}}}`
  )

  tab.click("Is a local holiday")
  tab.reload()
  expect names_on(tab, 1) == ["–", "Rita", "–"] and tab.is_checked("Is a local holiday")
  for button in ["Backups", "Start again", "Replace"] { tab.click(button) }
  tab.reload()
  expect tab.is_visible("Set up your roster")
}

const damaged = `{"people": 3`

type Saver = this_version | earlier_version

fn open_damaged(saver: Saver, text: Str = damaged) -> BrowserTab {
  if saver == :earlier_version { return open_after_upgrade(text) }
  tab = open_tab("/")
  overwrite_save(tab, text)
  tab.reload()
  tab
}

fn is_warned(tab: BrowserTab) -> Bool {
  tab.count(css(".notice", showing: "couldn't be read")) == 1
}

fn offered_text(tab: BrowserTab) -> Text {
  earlier_files = tab.downloads().size
  tab.click("Download its text")
  tab.downloads()[earlier_files].text()
}

test "a damaged roster's text is offered unchanged, through edits, fresh starts and reloads" {
  set_time_limit(120s)
  text = each(damaged, "", " João\r\n\"\\")
  tab = open_damaged(each(Saver.all), text)
  expect is_warned(tab) and offered_text(tab) == text
  tab.click("Is a local holiday")
  tab.reload()
  expect tab.is_checked("Is a local holiday") and is_warned(tab) and offered_text(tab) == text
  for button in ["Start my own", "Replace"] { tab.click(button) }
  expect is_warned(tab) and offered_text(tab) == text
}

test "if the save is damaged again before the warning is dismissed, the newest text is offered" {
  tab = open_damaged(:this_version, "first")
  tab.click("Is a local holiday")
  expect offered_text(tab) == "first"
  overwrite_save(tab, "second")
  tab.reload()
  tab.click("Has month-end jobs")
  tab.reload()
  expect offered_text(tab) == "second"
}

test "a dismissed warning stays away in every tab, until the roster is damaged again" {
  set_time_limit(120s)
  (tab, other) = (open_damaged(each(Saver.all)), open_tab("/"))
  is_edited = each(false, true)
  if is_edited { other.click("Is a local holiday") }
  tab.click("Dismiss")
  tab.reload()
  expect not is_warned(tab) and not is_warned(other)
  expect tab.is_checked("Is a local holiday") == is_edited

  again = each(damaged, "[")
  overwrite_save(tab, again, is_heard: false)
  tab.click("Has month-end jobs")
  expect is_warned(tab) and offered_text(tab) == again
}

test "opening a backup ends the warning, but not if it's refused or canceled" {
  backup = json.encode(Roster {})
  tab = open_damaged(each(Saver.all))
  open_file(tab, "[]")
  tab.click("Close")
  open_file(tab, backup)
  for button in ["Cancel", "Close"] { tab.click(button) }
  expect is_warned(tab)
  open_file(tab, backup)
  tab.click("Replace")
  tab.reload()
  expect not is_warned(tab) and tab.is_visible("Set up your roster")
}

test "dismissing the warning doesn't erase the only copy of the text" {
  tab = open_damaged(:this_version, "Rita's roster")
  tab.click("Dismiss")
  expect (tab.stored(:unsent, "unreadable") else "").contains("Rita's roster")
}

test "a damaged roster's text outlasts a spell when nothing could be saved" {
  set_time_limit(120s)
  tab = open_damaged(each(Saver.all))
  tab.set_storage_full(true)
  tab.click("Is a local holiday")
  expect offered_text(tab) == damaged
  tab.set_storage_full(false)
  tab.click(each("Has month-end jobs", "Undo"))
  tab.reload()
  expect offered_text(tab) == damaged
}

test "another program's file isn't offered as a backup because it has a next_id" {
  tab = open_tab("/")
  open_file(tab, `{"tasks": [{"id": 1}], "next_id": 2}`)
  expect tab.is_visible("That file isn't a backup of a roster, so nothing has changed.")
}

test "while nothing can be saved, Undo still takes back just one change" {
  tab = open_tab("/")
  tab.click("Keep this one")
  tab.set_storage_full(true)
  choose(tab, "First call", "Heitor Campos")
  choose(tab, "Second call", "Iara Pereira")
  tab.click("Undo")
  expect names_on(tab, 1) == ["Heitor", "Ana", "Bruno"]
}

test "the question before a fresh start says when Undo stops bringing the roster back" {
  (tab, other) = (open_tab("/"), open_tab("/"))
  tab.click("Start my own")
  question = tab.texts(css("dialog"))[0]
  tab.click("Replace")
  go_to(other, "Systems")
  other.type("Starts at", "22:00")
  expect tab.is_disabled("Undo")
  expect question.contains("another tab") and question.contains("100 more changes")
}
