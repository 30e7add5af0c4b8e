import json
import test_tabs { BrowserTab, css, open_tab }
import ./views/pages { go_to, open_screen }

with test_tabs

test "every screen fits a phone" {
  set_time_limit(120s)
  tab = open_tab("/")
  tab.resize(390, 800)
  for screen in Screen.all {
    go_to(tab, screen.label)
    expect not tab.overflows_horizontally(css("html"))
  }
}

test "random use of any screen breaks nothing" {
  set_time_limit(240s)
  tab = open_tab("/")
  go_to(tab, each(Screen.all).label)
  tab.run_random_steps(40)
}

test "saying no to a removal or a fresh start changes nothing" {
  (screen, button) =
    each(("Team", "Remove Ana Ribeiro"), ("Systems", "Remove Pix"), ("Roster", "Start my own"))
  tab = open_tab("/")
  go_to(tab, screen)
  tab.click(button)
  tab.click("Cancel")
  expect tab.count(css("dialog")) == 0 and tab.is_disabled("Undo")
}

// Each of these ends with the example's first person and first system no longer as they were.
type Upheaval = edited | removed | replaced

fn stir_up(tab: BrowserTab, upheaval: Upheaval, is_heard: Bool) {
  var roster = json.decode<Roster>(tab.stored(:unsent, "roster") else panic("nothing was saved"))
  match upheaval {
    :edited => {
      roster.people[0].is_shadowing = true
      roster.systems[0].usual_limit = 0
    }
    :removed => roster = Roster { next_id: roster.next_id }
    :replaced => {
      roster.people[0].name = "Rita"
      roster.systems[0].name = "Payroll"
    }
  }

  tab.store(:unsent, "roster", json.encode(roster), is_heard)
}

test "no dialog saves or removes what another tab has changed since it opened, and each says so" {
  set_time_limit(120s)
  (screen, name) = each(("Team", "Ana Ribeiro"), ("Systems", "Pix"))
  (opener, finisher) = each(("Edit", "Save"), ("Remove", "Remove"))
  tab = open_screen(screen)
  for button in ["Keep this one", "{opener} {name}"] { tab.click(button) }
  stir_up(tab, each(Upheaval.all), each(true, false))
  newest = tab.stored(:unsent, "roster")
  tab.click(finisher)
  expect tab.stored(:unsent, "roster") == newest
  expect tab.has_text(css("body"), "Another tab has changed {name}")
}
