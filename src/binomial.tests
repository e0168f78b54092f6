import ./model

test "four guessers in a triangle test get three or more right 9 times in 81" {
  chance = Tally.of(Fraction { part: 1, whole: 3 }, 4, 3).at_least()
  expect "{chance.ways} in {chance.total}" == "9 in 81"
}

fn expect_textbook_odds(tally: Tally) {
  counts = model.distribution(tally.odds.part, tally.odds.whole, tally.trays)
  total = model.total(counts)
  expect tally.at_least() == Chance { ways: model.total(counts[tally.right..]), total }
  expect tally.at_most() == Chance { ways: model.total(counts[..tally.right + 1]), total }
}

test "a tally agrees with the textbook formula" (odds: Fraction, answers: List<Bool>) {
  var tally = Tally(odds)
  for is_right in answers { tally = tally.with_answer(is_right) }
  expect_textbook_odds(tally)
}

test "it agrees for a large panel, and for tasters who are never or always right" {
  odds = Fraction { part: each(0, 16, 30), whole: 30 }
  expect_textbook_odds(Tally.of(odds, 300, each(0, 151, 300)))
}
