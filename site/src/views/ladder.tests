import test_tabs { BrowserTab, css, open_tab }
import ../rules/fixtures { put_on_call, starred_team }
import ../rules/team { System, SystemId }
import ./pages { choose, open_night, open_with }

with test_tabs

test "each system says who is reached, after how many calls, and whether that's in time" {
  tab = open_tab("/")
  expect tab.texts(css(".callers b")) == ["João", "Ana", "Bruno"]
  expect tab.texts(css(".callers small")) == ["at 0 min", "at 10 min", "at 15 min"]

  // João knows Pix and Cards, but he's shadowing.
  expect tab.texts(css(".ladder .system"))
    == ["Pix", "Fraud screening", "ATM network", "Cards", "Core ledger", "Boletos"]
  expect tab.texts(css(".reach")) == [
    "Ana, after 1 call and 10 min",
    "Nobody on call can fix it",
    "Nobody on call can fix it",
    "Ana, after 1 call and 10 min",
    "Bruno, after 2 calls and 15 min",
    "Bruno, after 2 calls and 15 min",
  ]
  expect tab.texts(css(".verdict"))
    == ["5 min late", "No expert", "No expert", "Just in time", "15 min spare", "15 min spare"]
}

// The first night's three waits add up to 25 minutes.
fn drawn_minutes(tab: BrowserTab, selector: Str) -> Text {
  minute = tab.bounding_box(css(".callers")).width / 25.0
  tab.bounding_boxes(css(selector)).map(box => (box.width / minute).to_fixed(0)).join(" ")
}

test "the waits and the limits are drawn to scale" {
  set_time_limit(120s)
  tab = open_tab("/")
  expect drawn_minutes(tab, ".callers i") == "10 5 10"
  expect drawn_minutes(tab, ".callers span") == "0 10 15"
  expect drawn_minutes(tab, ".track .waited") == "10 25 25 10 15 15"
  expect drawn_minutes(tab, ".track .allowed") == "5 20 25 10 25 25"
}

test "someone who's away is waited for in vain, and an empty place isn't waited for" {
  tab = open_tab("/")
  open_night(tab, 11)
  expect tab.texts(css(".ladder .system"))[..3] == ["Pix", "Fraud screening", "Cards"]
  expect tab.texts(css(".reach"))[..3]
    == ["Nobody on call can fix it", "Nobody on call can fix it", "Elisa, after 1 call and 10 min"]
  choose(tab, "First call", "Nobody")
  expect tab.texts(css(".reach"))[2] == "Elisa, on the first call"
}

test "an empty night says so" {
  tab = open_tab("/")
  tab.click("Next month")
  expect tab.is_visible("Nobody is on call, so no system has an expert.")
}

test "each name and time on the timeline can be read, however short the wait" {
  set_time_limit(120s)
  waits = each([2, 30, 30], [30, 2, 2], [1440, 1, 1])
  var roster = starred_team("Ana★, Bruno, Maximiliano")
  for at, edit person in roster.people { person.wait = waits[at] }
  put_on_call(edit roster, 1, ["Ana", "Bruno", "Maximiliano"])
  tab = open_with(roster)
  tab.resize(390, 800)
  expect tab.texts(css(".callers p"))
    == ["Ana at 0 min", "Bruno at {waits[0]} min", "Maximiliano at {waits[0] + waits[1]} min"]
  line = tab.bounding_box(css(".callers"))
  labels = tab.bounding_boxes(css(".callers p"))
  for at, label in labels {
    expect not tab.overflows_horizontally(css(".callers li:nth-child({at + 1}) p"))
    expect line.x <= label.x and label.x + label.width <= line.x + line.width + 0.5
    expect labels[..at].all(other => not other.overlaps(label))
  }
}

test "of 25 systems, the only flag comes first, and its exchanges are on the screen" {
  set_time_limit(120s)
  var roster = starred_team("Ana★, Bruno")
  for number in 2..=25 {
    usual_limit = if number == 19 { 0 } else { 10 }
    roster.save_system(System { id: SystemId(0), name: "System {number}", usual_limit })
  }

  roster.people[0].knows = roster.systems.map(system => system.id)
  put_on_call(edit roster, 1, ["Bruno", "Ana"])
  tab = open_with(roster)
  tab.resize(1280, 800)
  names = tab.texts(css(".ladder .system"))
  expect names.size == 25 and names[..3] == ["System 19", "Pix", "System 2"]
  (rungs, offer) = (tab.bounding_boxes(css(".ladder li")), tab.bounding_box(css(".offers li")))
  expect rungs[0].y < offer.y < rungs[1].y and offer.y + offer.height < 800.0
}
