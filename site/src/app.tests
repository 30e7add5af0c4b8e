import test_tabs { css, open_tab }
import ./views/pages { go_to }

with test_tabs

test "every screen fits a phone" {
  set_time_limit(120s)
  tab = open_tab("/")
  tab.resize(390, 800)
  for screen in Screen.all {
    go_to(tab, screen.label)
    expect not tab.overflows_horizontally(css("html"))
  }
}

test "random use of any screen breaks nothing" {
  set_time_limit(240s)
  tab = open_tab("/")
  go_to(tab, each(Screen.all).label)
  tab.run_random_steps(40)
}

test "saying no to a removal or a fresh start changes nothing" {
  (screen, button) =
    each(("Team", "Remove Ana Ribeiro"), ("Systems", "Remove Pix"), ("Roster", "Start my own"))
  tab = open_tab("/")
  go_to(tab, screen)
  tab.click(button)
  tab.click("Cancel")
  expect tab.count(css("dialog")) == 0 and tab.is_disabled("Undo")
}
