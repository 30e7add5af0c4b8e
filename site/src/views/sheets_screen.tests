import test_tabs { BrowserTab, css }
import ../rules/example { example_roster }
import ../rules/fixtures { march }
import ../rules/team { Person, PersonId }
import ./pages { go_to, open_night, open_screen, open_with, overwrite_save, row_text }

with test_tabs

// This is the room inside A4's margins, in pixels.
const paper_width = 703
const paper_height = 1032

// A row's number is its day, unless the sheet starts with the month before.
fn line(tab: BrowserTab, row: Int) -> Text {
  row_text(tab, "tbody tr:nth-child({row})", ":is(b, span, small):not(:empty)")
}

fn put_on_paper(tab: BrowserTab) {
  tab.set_printing(true)
  tab.resize(paper_width, paper_height)
  expect tab.bounding_boxes(css("table")).all(table => table.x + table.width <= F64(paper_width))
}

fn sheet_heights(tab: BrowserTab) -> List<F64> {
  put_on_paper(tab)
  tab.bounding_boxes(css(".call-sheet")).map(sheet => sheet.height)
}

test "there's a sheet for each system" {
  tab = open_screen("Call sheets")
  expect tab.texts(css(".call-sheet h3"))
    == ["Pix", "Cards", "Fraud screening", "Core ledger", "ATM network", "Boletos"]
  expect tab.count(css("tbody tr")) == 6 * 31
  tab.click("Print 6 sheets")
}

test "a row has the numbers to call, and stars only those who can fix the system" {
  tab = open_screen("Call sheets")
  tab.type("Sheets to print", "Pix")
  expect tab.is_visible("Print 1 sheet")
  expect line(tab, 1)
    == "Mon 1 Mar"
      + " | João Batista (shadowing) | (11) 90000-0110 · wait 10 min"
      + " | ★ Ana Ribeiro | (11) 90000-0101 · wait 5 min"
      + " | Bruno Tanaka | (11) 90000-0102 · wait 10 min"
      + " | ⚑ 5 min late | limit 5 min"
  expect line(tab, 11).starts_with("Thu 11 Mar | Diego Almeida (away) |")
  expect line(tab, 11)
    .ends_with("| ⚑ No expert | limit 5 min | Try Gabriela Lima | (11) 90000-0107")
}

test "a row has its own night's limit" {
  tab = open_screen("Call sheets")
  tab.type("Sheets to print", "Boletos")
  expect line(tab, 3).ends_with("| At once | limit 30 min")
  expect line(tab, 18).starts_with("Thu 18 Mar | Holiday |")
  expect line(tab, 18).ends_with("| After 10 min | limit 45 min")
  expect line(tab, 31).starts_with("Wed 31 Mar | Month-end |")
  expect line(tab, 31).ends_with("| After 5 min | limit 10 min")
}

test "a holiday with month-end jobs says both, and has the tighter limit" {
  tab = open_screen("Roster")
  open_night(tab, 18)
  tab.click("Has month-end jobs")
  go_to(tab, "Call sheets")
  tab.type("Sheets to print", "Boletos")
  expect line(tab, 18).starts_with("Thu 18 Mar | Month-end, holiday |")
  expect line(tab, 18).ends_with("| After 10 min | limit 10 min")
  tab.type("Sheets to print", "Pix")
  expect line(tab, 18).ends_with("| At once | limit 0 min")
}

test "April's sheet says whom to call in the small hours of 1 April" {
  tab = open_screen("Call sheets")
  tab.type("Sheets to print", "Pix")
  tab.click("Next month")
  expect line(tab, 1).starts_with("Wed 31 Mar | Month-end | ★ Ana Ribeiro |")
  expect line(tab, 2)
    == "Thu 1 Apr | – | – | – | ⚑ No expert | limit 5 min | Try Ana Ribeiro | (11) 90000-0101"
}

test "a printout has only the sheets, and one fits a page of A4" {
  set_time_limit(120s)
  tab = open_screen("Call sheets")
  tab.type("Sheets to print", "Fraud screening")
  put_on_paper(tab)
  sheet = tab.bounding_box(css(".call-sheet"))
  expect sheet.y == 0.0 and sheet.height <= F64(paper_height)
}

// The example that's made on the 14th has its holiday at month-end, which widens the first column.
test "the example's sheets each fit a page, even for a month with someone to try on every night" {
  set_time_limit(120s)
  tab = open_with(example_roster(march(each(1, 14))))
  go_to(tab, "Call sheets")
  (is_april, tried) = each((false, 4), (true, 6 * 30))
  if is_april { tab.click("Next month") }
  heights = sheet_heights(tab)
  expect heights.size == 6 and heights.all(height => height <= F64(paper_height))
  expect tab.count(css(".fallback b")) == tried
}

test "a long name to try wraps no date, and doesn't push a sheet on to a second page" {
  set_time_limit(120s)
  var roster = example_roster(march(1))
  roster.people.push(Person {
    id: PersonId(roster.next_id),
    name: "Maria Aparecida dos Santos Albuquerque de Oliveira",
    phone: "+55 (11) 90000-0111",
    wait: 10,
    knows: roster.systems.map(system => system.id),
  })

  roster.next_id += 1
  tab = open_with(roster)
  go_to(tab, "Call sheets")
  expect sheet_heights(tab).all(height => height <= F64(paper_height))
  expect tab.is_visible("Try Maria Aparecida dos Santos Albuquerque de Oliveira")
  expect tab.bounding_boxes(css(".date")).all(date => date.height < 20.0)
}

test "a long phone stays in its column" {
  set_time_limit(120s)
  var roster = example_roster(march(1))
  roster.people[3].phone = "11900000104/11900000204/1133334444"
  tab = open_with(roster)
  go_to(tab, "Call sheets")
  tab.type("Sheets to print", "Pix")
  put_on_paper(tab)
  for day in [2, 5] {
    expect line(tab, day).contains("| 11900000104/11900000204/1133334444 · wait 10 min |")
    expect not tab.overflows_horizontally(css("tbody tr:nth-child({day}) :is(td, .contact)"))
  }
}

type Lengthened = one_phone | one_name | system_name | everything

// March has people on call, and April has someone to try on every night.
test "on paper, all text stays in its column and on the sheet, however long it is" {
  set_time_limit(240s)
  var roster = example_roster(march(1))
  roster.systems.truncate(1)
  lengthened = each(Lengthened.all)
  (digits, letters) = each(("/1133334444", "_WM"), (" 11 3333-4444", " de Sá"))
  repeats = each(2, 12)
  for at, edit person in roster.people {
    if lengthened == :everything or (lengthened == :one_phone and at == 0) {
      person.phone = "11900000104{digits.repeat(repeats)}"
    }

    if lengthened == :everything or (lengthened == :one_name and at == 0) {
      person.name += letters.repeat(4 * repeats)
    }
  }

  if lengthened is :everything | :system_name {
    roster.systems[0].name += letters.repeat(4 * repeats)
  }

  tab = open_with(roster)
  go_to(tab, "Call sheets")
  for _ in ["March", "April"] {
    put_on_paper(tab)
    expect tab.count(css(".fallback b")) > 0
    expect not tab.overflows_horizontally(
      css(".call-sheet :is(header, h3, th, td, small, .fallback)")
    )
    expect tab.bounding_boxes(css(".date")).all(date => date.height < 20.0)

    // No column is squeezed so far that an ordinary phone would be broken up.
    expect tab.bounding_boxes(css("th:not(:first-child)")).all(column => column.width >= 100.0)
    tab.set_printing(false)
    tab.click("Next month")
  }
}

test "each sheet says that the team is made up, until it's kept" {
  tab = open_screen("Call sheets")
  expect tab.count(css(".call-sheet", showing: "This team is made up.")) == 6
  tab.click("Keep this one")
  expect tab.count(css(".call-sheet")) == 6 and not tab.has_text(css("body"), "made up")
}

test "a made-up sheet of 32 nights says so on paper and fits its page, even under a warning" {
  set_time_limit(120s)
  tab = open_screen("Roster")
  overwrite_save(tab, "damaged")
  for button in ["Next month", "Fill 90 empty places", "Next month", "Fill 93 empty places"] {
    tab.click(button)
  }

  go_to(tab, "Call sheets")
  expect tab.is_visible("Download its text")
  put_on_paper(tab)
  expect tab.count(css("tbody tr")) == 6 * 32
  expect tab.texts(css(".call-sheet strong")) == List.filled(6, "This team is made up.")
  sheets = tab.bounding_boxes(css(".call-sheet"))
  expect sheets[0].y == 0.0 and sheets.all(sheet => sheet.height <= F64(paper_height))
}

test "a sheet says which month and hours it's for, and which column is called first" {
  tab = open_screen("Systems")
  tab.type("Starts at", "22:00")
  go_to(tab, "Call sheets")
  tab.type("Sheets to print", "Cards")
  tab.click("Next month")
  expect tab.texts(css(".call-sheet header p")) == ["Call sheet for April 2027, as of Mon 1 Mar"]
  expect tab.has_text(css(".directions"), "from 22:00 until 07:00 the next morning")
  expect tab.texts(css("thead th"))
    == ["Night of", "First call", "Second call", "Third call", "Cards expert"]
}

test "a late night stands out, as one with no expert does" {
  tab = open_screen("Call sheets")
  tab.type("Sheets to print", "Pix")
  expect tab.texts(css(".call-sheet .flagged")) == ["⚑ 5 min late", "⚑ 15 min late", "⚑ No expert"]
}

test "if another tab removes the chosen system, the other sheets come back" {
  (sheets, systems) = (open_screen("Call sheets"), open_screen("Systems"))
  sheets.type("Sheets to print", "Pix")
  for button in ["Remove Pix", "Remove"] { systems.click(button) }
  expect sheets.is_visible("Print 5 sheets")
}
