import big { Integer }
import ./model { Question }
import ./samples { Between, design_for }

fn comparison(some_counts: [Integer], all_counts: [Integer], limit: Int) -> Text {
  side = if model.is_rare(some_counts, all_counts, limit) { "within" } else { "over" }
  "{model.figure(some_counts, all_counts)}, which is {side} your limit of {limit}%"
}

test "each chance in a score's report is the model's, under its own heading" (
  question: Question,
  tasters: Between<1, 20>,
  pick: u8,
) {
  Question { false_alarm, miss, noticers, .. } = question
  right = Int(pick) % (tasters + 1)
  alike = question.scores(0, tasters)
  unlike = question.scores(noticers, tasters)
  differs = if model.is_rare(alike[right..], alike, false_alarm) { "yes" } else { "no" }
  is_similar = if model.is_rare(unlike[..right + 1], unlike, miss) { "yes" } else { "no" }

  design = design_for(question)
  score = Score.full(tasters, right)
  expect describe_findings(design, score, verdict.weigh(design, score)).contains("""
    Right answers: {right} of {tasters}

    Evidence of a difference: {differs}
      If nobody could tell, the chance of {right} or more right
      would be {comparison(alike[right..], alike, false_alarm)}.
    Evidence of similarity: {is_similar}
      If {noticers}% of people could tell, the chance of {right} or fewer right
      would be {comparison(unlike[..right + 1], unlike, miss)}.

    Conclusion: {question.verdict(tasters, right)}
    """)
}

test "each chance in a plan is the model's, under its own heading" (
  question: Question,
  tasters: Between<1, 20>,
) {
  Question { false_alarm, miss, noticers, .. } = question
  alike = question.scores(0, tasters)
  unlike = question.scores(noticers, tasters)
  var threshold = 0
  while not model.is_rare(alike[threshold..], alike, false_alarm) { threshold += 1 }

  expect describe_chosen_panel(panel.of_size(design_for(question), tasters)).contains("""
      If nobody can tell, the chance of a false alarm
      is {comparison(alike[threshold..], alike, false_alarm)}.
      If {noticers}% of people can tell, the chance of missing it
      is {comparison(unlike[..threshold], unlike, miss)}.
    """)
}

test "a plan's headline, threshold and larger sizes are the model's" (
  question: Question,
  tasters: Between<1, 20>,
) {
  text = describe_chosen_panel(panel.of_size(design_for(question), tasters))
  expect text.contains(match question.threshold(tasters) {
    some(threshold) => """
      A panel of {tasters} meets both limits.
        {threshold} or more right means different. {threshold - 1} or fewer means similar enough.
      """
    none => "A panel of {tasters} can't meet both limits."
  })

  larger =
    List.filled_by(10, at => tasters + 1 + at).filter(size => question.threshold(size) is not none)
  listed = if larger.is_empty() { "none" } else { larger.map(size => "{size}").join(", ") }
  expect text.ends_with("up to {tasters + 10} that meet both limits: {listed}")
}
