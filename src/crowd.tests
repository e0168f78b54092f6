import ./model { Question }

test "a taster who guesses half of the time gets both of two trays wrong 4 times in 18" {
  crowd = Crowd { share: Fraction { part: 1, whole: 2 }, guess: Fraction { part: 1, whole: 3 } }
  chance = crowd.at_most([2], 0)
  expect "{chance.ways} in {chance.total}" == "4 in 18"
}

fn expect_model_odds(question: Question, trays: [Size]) {
  crowd = Crowd {
    share: Fraction { part: question.noticers, whole: 100 },
    guess: question.method.guess(),
  }

  counts = question.totals(question.noticers, trays)
  for right in 0..counts.size {
    expect crowd.at_most(trays, right)
      == Chance { ways: model.total(counts[..right + 1]), total: model.total(counts) }
  }
}

test "the odds are the model's, however many trays each taster answered" (
  question: Question,
  trays: model.SmallTasting,
) {
  expect_model_odds(question, trays.map(count => Size(count)))
}

test "they are for long tastings too, and if everyone notices" {
  question = Question { method: :triangle, false_alarm: 5, miss: 10, noticers: each(1, 30, 100) }
  expect_model_odds(question, [25, 1, 0, 25, 24, 13, 2, 25])
}
