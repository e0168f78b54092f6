import big { Integer }
import ./model { Question }
import ./samples { Between, design_for, stated }

fn verdict_on(design: Design, tasters: Int, right: Int) -> Verdict {
  weigh(design, Score.full(tasters, right)).verdict
}

test "every score gets the model's verdict" (question: Question, tasters: Between<0, 30>) {
  for right in 0..=tasters {
    expect verdict_on(design_for(question), tasters, right).text == question.verdict(tasters, right)
  }
}

test "the lowest scores that show a difference are those in the usual tables" {
  triangle = stated(:triangle, "5%", "5%", "30%")
  duo_trio = stated(:duo_trio, "5%", "5%", "30%")
  (design, tasters, right) = each(
    (triangle, 6, 5),
    (triangle, 24, 13),
    (triangle, 60, 27),
    (duo_trio, 10, 9),
    (duo_trio, 40, 26),
  )
  expect verdict_on(design, tasters, right) == :different
  expect verdict_on(design, tasters, right - 1) != :different
}

test "a small panel that does no better than guessing is undecided" {
  expect verdict_on(stated(:triangle, "5%", "5%", "30%"), 12, 4) == :undecided
  expect verdict_on(stated(:triangle, "5%", "5%", "30%"), 120, 40) == :similar
}

test "a chance that equals its limit is within it" {
  expect verdict_on(stated(:duo_trio, "3.125%", "5%", "30%"), 5, 5) == :different
  expect verdict_on(stated(:duo_trio, "3.12499999999999%", "5%", "30%"), 5, 5) == :undecided
  expect verdict_on(stated(:duo_trio, "5%", "1%", "80%"), 2, 0) == :similar
  expect verdict_on(stated(:duo_trio, "5%", "0.99999999999999%", "80%"), 2, 0) == :undecided
}

test "a small but real difference is a difference" {
  findings = weigh(stated(:triangle, "5%", "5%", "30%"), Score.full(300, 120))
  expect findings.similarity.is_enough and findings.verdict == :different
}

test "oils that too many can tell apart seldom pass as similar, however many that is" (
  question: Question,
  tasters: Between<0, 30>,
  true_share: model.WholeShare,
) {
  chances = question.scores(max(true_share, question.noticers), tasters)
  passing = List
    .filled_by(tasters + 1, right => right)
    .filter(right => verdict_on(design_for(question), tasters, right) == :similar)
  expect model.is_rare(passing.map(right => chances[right]), chances, question.miss)
}

test "however many trays each taster answers, the verdicts are the model's, and false passes are rare" (
  question: Question,
  tasting: model.SmallTasting,
  true_share: model.WholeShare,
) {
  design = design_for(question, 5)
  trays = tasting.map(count => Size(count))
  alike = question.totals(0, trays)
  unlike = question.totals(question.noticers, trays)
  chances = question.totals(max(true_share, question.noticers), trays)
  var passing = List<Integer>()
  for right, chance in chances {
    verdict = weigh(design, Score { trays, right }).verdict
    expect verdict.text == question.judge(alike, unlike, right)
    if verdict == :similar { passing.push(chance) }
  }

  expect model.is_rare(passing, chances, question.miss)
}
