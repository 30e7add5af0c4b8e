import test_tabs { css }
import ./pages { cells, flagged_days, go_to, open_screen, problems_on_saving }

with test_tabs

test "a system lists its limits, and its experts without the trainee" {
  tab = open_screen("Systems")
  expect cells(tab, 1)[..5] == ["Pix", "5 min", "As usual", "0 min", "Ana, Diego, Gabriela, Heitor"]
  expect cells(tab, 6)[..4] == ["Boletos", "30 min", "10 min", "45 min"]
  tab.click("System")
  expect cells(tab, 1)[0] == "ATM network"
}

test "a new system needs a name of its own and a limit, and nobody knows it yet" {
  tab = open_screen("Systems")
  tab.click("Add a system")
  tab.type("Name", " pix ")
  tab.click("Save")
  expect tab.is_visible("Pix is already on the list.")
  tab.type("Name", "Payroll")
  tab.click("Save")
  expect tab.is_visible("Enter the limit for a usual night.")
  tab.type("Usual night", "60")
  tab.type("Month-end night", "soon")
  tab.click("Save")
  expect tab.count(css("dialog")) == 1
  tab.type("Month-end night", "15")
  tab.click("Save")
  expect cells(tab, 7)[..5] == ["Payroll", "60 min", "15 min", "As usual", "No expert"]
  go_to(tab, "Roster")
  expect flagged_days(tab).size == 31
}

test "a canceled edit is forgotten, and a saved one changes the flags" {
  tab = open_screen("Systems")
  tab.click("Edit Core ledger")
  tab.type("Usual night", "1")
  tab.click("Cancel")
  tab.click("Edit Core ledger")
  expect tab.value("Usual night") == "30"
  tab.type("Month-end night", "")
  tab.click("Save")
  go_to(tab, "Roster")
  expect flagged_days(tab) == ["1", "5", "11"]
}

test "a system that's removed takes its flags with it" {
  tab = open_screen("Systems")
  tab.click("Remove Pix")
  tab.click("Remove")
  go_to(tab, "Roster")
  expect flagged_days(tab) == ["1", "11", "30"]
}

test "if nights end at ten, then at nine it's still the night before" {
  tab = open_screen("Systems")
  tab.type("Starts at", "22:00")
  tab.type("Ends at", "10:00")
  go_to(tab, "Roster")
  tab.click("Tonight")
  expect tab.is_visible("Night of Sun 28 Feb")
    and tab.is_visible("22:00 until 10:00 the next morning")
}

test "saving a system's form untouched loses nothing" {
  tab = open_screen("Systems")
  for button in ["Edit Boletos", "Save"] { tab.click(button) }
  expect tab.count(css("dialog")) == 0 and tab.is_disabled("Undo")
}

test "a form that was left open doesn't loosen a limit that another tab has tightened" {
  (stale, other) = (open_screen("Systems"), open_screen("Systems"))
  stale.click("Edit Cards")
  other.click("Edit Cards")
  other.type("Usual night", "0")
  other.click("Save")
  stale.type("Name", "Cartões")
  stale.click("Save")
  expect cells(other, 2)[1] == "0 min"
}

test "a limit that's out of range is refused with its range, and both ends are accepted" {
  (field, column) = each(("Usual night", 1), ("Month-end night", 2), ("Holiday night", 3))
  (outside, inside) = each(("-1", "0"), ("1441", "1440"))
  tab = open_screen("Systems")
  tab.click("Edit Cards")
  tab.type(field, outside)
  tab.click("Save")
  expect tab.texts(css("dialog .alert")) == ["Each limit must be from 0 to 1440 minutes."]
  tab.type(field, inside)
  tab.click("Save")
  expect cells(tab, 2)[column] == "{inside} min"
}

test "a system's mistakes are named one at a time" {
  tab = open_screen("Systems")
  tab.click("Add a system")
  tab.type("Name", "pix")
  tab.type("Holiday night", "2000")
  expect problems_on_saving(tab) == ["Pix is already on the list."]
  tab.type("Name", "Payroll")
  expect problems_on_saving(tab) == ["Enter the limit for a usual night."]
  tab.type("Usual night", "60")
  expect problems_on_saving(tab) == ["Each limit must be from 0 to 1440 minutes."]
}
