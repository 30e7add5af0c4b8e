import ./fixtures { ana, bruno, carla, davi, january, ledger, pix, roster_with, trainee }
import ./team { PersonId }

fn lengths(offer: Offer) -> List<(PersonId, Int)> {
  offer.runs.map(run => (run.person, run.nights()))
}

test "a new order on the same night is offered once" {
  found = offers(roster_with([(8, [bruno, ana])]), january(8), january(1))
  expect found.map(offer => (offer.exchange.there.person, offer.clears)) == [(ana.id, [pix])]
}

test "a night without flags has no offers" {
  roster = roster_with([(8, [davi, ana]), (9, [davi, bruno])])
  expect offers(roster, january(8), january(1)) == []
}

test "the offer that clears more comes first, though it's further away" {
  roster = roster_with([(8, [carla]), (10, [davi, ana]), (20, [ana, bruno, davi])])
  found = offers(roster, january(8), january(1))
  expect found.map(offer => offer.exchange.there.date.day) == [20, 10]
  expect found.map(offer => offer.clears) == [[pix, ledger], [pix]]
}

test "an offer of two nights in a row says so, and comes last" {
  roster = roster_with([(8, [carla]), (10, [davi, ana]), (11, [carla]), (20, [davi, ana])])
  found = offers(roster, january(8), january(1))
  expect found.map(offer => offer.exchange.there.date.day) == [20, 10]
  expect found.map(lengths) == [[], [(carla.id, 2)]]
}

test "a neighboring night counts though it's in another month, for either person" {
  (edge, beyond) = each((1, 0), (31, 32))
  to_edge = roster_with([(15, [carla]), (edge, [davi, ana]), (beyond, [carla])])
  expect offers(to_edge, january(15), january(1)).map(lengths) == [[(carla.id, 2)]]
  at_edge = roster_with([(edge, [carla]), (15, [davi, ana]), (beyond, [ana])])
  expect offers(at_edge, january(edge), january(1)).map(lengths) == [[(ana.id, 2)]]
}

test "a night in another month is never offered" {
  roster = roster_with([(31, [carla]), (32, [davi, ana])])
  expect offers(roster, january(31), january(1)) == []
}

test "the night that someone gives up doesn't count as one in a row" {
  roster = roster_with([(8, [carla]), (9, [davi, ana])])
  expect offers(roster, january(8), january(1)).map(lengths) == [[]]
}

test "an offer says what it clears on the other night" {
  roster = roster_with([(8, [trainee]), (12, [bruno, davi])])
  found = offers(roster, january(8), january(1))
  expect found.map(offer => (offer.clears, offer.clears_there)) == [([ledger], [pix])]
}

test "of equal offers, the nearest night comes first, whether it's before or after" {
  roster = roster_with([(8, [carla]), (2, [davi, ana]), (5, [davi, ana]), (12, [davi, ana])])
  expect offers(roster, january(8), january(1)).map(offer => offer.exchange.there.date.day)
    == [5, 12, 2]
}

test "this night's flags matter most, then the other night's, and then who's tired" {
  plain = offers(roster_with([(8, [carla]), (10, [davi, ana])]), january(8), january(1))[0]
  run = Run { person: ana.id, first: january(7), last: january(8) }
  helps_there = Offer { ..plain, clears_there: [pix, ledger], runs: [run] }
  helps_here = Offer {
    ..plain,
    clears: [pix, ledger],
    runs: [run, Run { ..run, person: carla.id }],
  }

  expect helps_here.rank() < helps_there.rank() and helps_there.rank() < plain.rank()
}

test "a leaver isn't offered, though their last night is under way again" {
  var roster = roster_with([(8, [bruno, ana])])
  roster.remove_person(each(ana, bruno), january(9))
  expect offers(roster, january(8), january(8)) == []
}
