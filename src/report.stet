// Puts results into words.
import ./design { Design }
import ./method { Method }
import ./percent { Percent }
import ./verdict { Evidence, Findings, Score }

fn introduce(method: Method) -> Text {
  guess = method.guess()
  "{method.title} test: {method.task}. A guess is right {guess.part} time in {guess.whole}."
}

pub fn describe_odds(method: Method) -> Text {
  orders = method.orders().map(order => order.text())
  guesses = method.right_guesses()
  """
    {introduce(method)}

    There are {orders.size} serving orders: {orders.join(" ")}
    Each has {method.answers().size} possible answers, and {guesses.part} of those {guesses.whole} are right.
    """
}

fn describe_evidence(evidence: Evidence, limit: Percent) -> Text {
  comparison = if evidence.is_enough { "within" } else { "over" }
  "{evidence.chance.text_beside(limit)}, which is {comparison} your limit of {limit}"
}

fn yes_or_no(evidence: Evidence) -> Str {
  if evidence.is_enough { "yes" } else { "no" }
}

fn explain_verdict(design: Design, findings: Findings) -> Text {
  match findings.verdict {
    :different if findings.similarity.is_enough => "Some people can tell the oils apart, though the evidence is that fewer than {design.noticers} can."
    :different => "Some people can tell the oils apart."
    :similar => "Fewer than {design.noticers} of people can tell the oils apart."
    :undecided => "No difference was shown, but that doesn't show that the oils are alike."
  }
}

pub fn describe_findings(design: Design, score: Score, findings: Findings) -> Text {
  """
    {introduce(design.method)}
    Right answers: {score.right} of {score.tasters}

    Evidence of a difference: {yes_or_no(findings.difference)}
      If nobody could tell, the chance of {score.right} or more right
      would be {describe_evidence(findings.difference, design.false_alarm)}.
    Evidence of similarity: {yes_or_no(findings.similarity)}
      If {design.noticers} of people could tell, the chance of {score.right} or fewer right
      would be {describe_evidence(findings.similarity, design.miss)}.

    Conclusion: {findings.verdict.text}
      {explain_verdict(design, findings)}
    """
}
