import json
import test_tabs { BrowserTab, css, open_blank_tab, open_tab, wait }
import ./rules/example { example_roster }
import ./rules/fixtures { march }
import ./views/pages {
  choose, go_to, open_screen, open_with, row_texts, save_elsewhere, saved_text,
}

with test_tabs

// These are the first of a month, its last night before and after midnight, New Year's Eve and a
// leap day.
test "README.md's example runs as shown, whatever the date" {
  set_time_limit(120s)
  (delay, day, nights) = each(
    (0s, 1, 31),
    (24h * 30, 31, 31),
    (24h * 30 + 18h, 31, 31),
    (24h * 305, 31, 31),
    (24h * 365, 29, 29),
  )

  tab = open_blank_tab()
  wait(delay)
  tab.visit("/")
  for button in ["Start my own", "Replace"] { tab.click(button) }

  go_to(tab, "Systems")
  tab.click("Add a system")
  tab.type("Name", "Pix")
  tab.type("Usual night", "5")
  tab.click("Save")

  go_to(tab, "Team")
  for name in ["Ana", "Bruno"] {
    tab.click("Add a person")
    tab.type("Name", name)
    tab.click("Save")
  }

  tab.click("Ana knows Pix")

  go_to(tab, "Roster")
  choose(tab, "First call", "Bruno")
  choose(tab, "Second call", "Ana")
  expect tab.texts(css(".reach, .verdict")) == ["Ana, after 1 call and 10 min", "5 min late"]
  expect row_texts(tab, ".offers li", ".success") == ["Clears Pix"]
  tab.click("Swap order")
  expect tab.texts(css(".reach, .verdict")) == ["Ana, on the first call", "5 min spare"]

  go_to(tab, "Call sheets")
  var rows = row_texts(tab, "tbody tr", "> :not(:first-child) :is(b, span)")
  expect rows.remove(day - 1) == "★ Ana | Bruno | – | At once"
  expect rows == List.filled(nights - 1, "– | – | – | ⚑ No expert | Try Ana")
  tab.click("Print 1 sheet")
}

test "every screen fits a phone" {
  set_time_limit(120s)
  tab = open_tab("/")
  tab.resize(390, 800)
  for screen in Screen.all {
    go_to(tab, screen.label)
    expect not tab.overflows_horizontally(css("html"))
  }
}

// A table's buttons are left out, since a table may scroll sideways.
fn expect_buttons_in_view(tab: BrowserTab, width: Int) {
  expect not tab.overflows_horizontally(
    css("html, #night, dialog, .toast, [role=listbox], .profile")
  )
  for button in tab.bounding_boxes(css(":is(button, [role=button]):not(table *, [role=tab])")) {
    expect 0.0 <= button.x and button.x + button.width <= F64(width)
  }
}

// A click fails if something else covers its target.
test "no name is so long that it puts a button out of reach, on any screen or in any dialog" {
  set_time_limit(240s)
  screen = each(Screen.all)
  width = each(360, 800, 1280)
  ending = each("_CONCILIACAO_CONTABIL", " dos Santos Oliveira").repeat(8)
  var roster = example_roster(march(1))
  for edit person in roster.people { person.name = "Ana {Int(person.id)}{ending}" }
  for edit system in roster.systems { system.name += ending }
  (person, system) = (roster.people[0].name, roster.systems[0].name)
  steps: List<Text> = match screen {
    :roster => [
      "Find cover for {person}",
      css("#cover .exchanges li:first-child button"),
      "Dismiss",
      "Cover all absences",
      "Cancel",
      "First call",
    ]
    :team => [
      "{person} knows {system}",
      "Remove {person}",
      "Cancel",
      "Edit {person}",
      css("#knows"),
    ]
    :systems => ["Remove {system}", "Cancel", "Edit {system}", "Save"]
    :tally | :sheets => ["Next month"]
  }

  tab = open_with(roster)
  tab.resize(width, 800)
  go_to(tab, screen.label)
  expect_buttons_in_view(tab, width)
  for step in steps {
    tab.click(step)
    expect_buttons_in_view(tab, width)
  }
}

test "random use of any screen breaks nothing" {
  set_time_limit(240s)
  tab = open_tab("/")
  go_to(tab, each(Screen.all).label)
  tab.run_random_steps(40)
}

test "saying no to a removal or a fresh start changes nothing" {
  (screen, button) =
    each(("Team", "Remove Ana Ribeiro"), ("Systems", "Remove Pix"), ("Roster", "Start my own"))
  tab = open_tab("/")
  go_to(tab, screen)
  tab.click(button)
  tab.click("Cancel")
  expect tab.count(css("dialog")) == 0 and tab.is_disabled("Undo")
}

// Each of these ends with the example's first person and first system no longer as they were.
type Upheaval = edited | removed | replaced

fn stir_up(tab: BrowserTab, upheaval: Upheaval, is_heard: Bool) {
  var roster = json.decode<Roster>(saved_text(tab) else panic("nothing was saved"))
  match upheaval {
    :edited => {
      roster.people[0].is_shadowing = true
      roster.systems[0].usual_limit = 0
    }
    :removed => roster = Roster { next_id: roster.next_id }
    :replaced => {
      roster.people[0].name = "Rita"
      roster.systems[0].name = "Payroll"
    }
  }

  save_elsewhere(tab, roster, is_heard)
}

test "no dialog saves or removes what another tab has changed since it opened, and each says so" {
  set_time_limit(120s)
  (screen, name) = each(("Team", "Ana Ribeiro"), ("Systems", "Pix"))
  (opener, finisher) = each(("Edit", "Save"), ("Remove", "Remove"))
  tab = open_screen(screen)
  for button in ["Keep this one", "{opener} {name}"] { tab.click(button) }
  stir_up(tab, each(Upheaval.all), each(true, false))
  newest = saved_text(tab)
  tab.click(finisher)
  expect saved_text(tab) == newest
  expect tab.has_text(css("body"), "Another tab has changed {name}")
}
