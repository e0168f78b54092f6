// Puts results into words.
import ./design { Design, Rounds }
import ./layout
import ./method { Method }
import ./panel { Booths, Panel, max_tasters }
import ./percent { Chance, Percent }
import ./results { Results }
import ./verdict { Evidence, Findings, Score }

const larger_sizes_shown = 10

pub const low_score_caution = """
  Caution: even guessers would score this low less than 1 time in 100.
    Check the instructions, the pouring and the sheet before you rely on it.
  """

pub const unchecked_notice = """
  This sheet wasn't checked against the one that was printed.
  To check it, add the --seed and --tasters that it was printed with.
  """

fn introduce(method: Method) -> Text {
  guess = method.guess()
  "{method.title} test: {method.task}. A guess is right {guess.part} time in {guess.whole}."
}

pub fn describe_odds(method: Method) -> Text {
  orders = method.orders().map(order => order.text())
  guesses = method.right_guesses()
  """
    {introduce(method)}

    There are {orders.size} serving orders: {orders.join(" ")}
    Each has {method.answers().size} possible answers, and {guesses.part} of those {guesses.whole} are right.
    """
}

fn compare(chance: Chance, limit: Percent) -> Text {
  comparison = if chance.meets(limit) { "within" } else { "over" }
  "{chance.text_beside(limit)}, which is {comparison} your limit of {limit}"
}

fn yes_or_no(evidence: Evidence) -> Str {
  if evidence.is_enough { "yes" } else { "no" }
}

fn explain_verdict(design: Design, findings: Findings) -> Text {
  match findings.verdict {
    :different if findings.similarity.is_enough => "Some people can tell the oils apart, though the evidence is that fewer than {design.noticers} can."
    :different => "Some people can tell the oils apart."
    :similar => "Fewer than {design.noticers} of people can tell the oils apart."
    :undecided => "No difference was shown, but that doesn't show that the oils are alike."
  }
}

pub fn describe_findings(design: Design, score: Score, findings: Findings) -> Text {
  claim result.ends_with(low_score_caution) == findings.is_far_below_guessing

  source = if design.rounds == 1 {
    ""
  } else {
    ", from {score.trays.size.with_noun("taster", "tasters")}"
  }

  text = """
    {introduce(design.method)}
    Right answers: {score.right} of {score.trays.sum()}{source}

    Evidence of a difference: {yes_or_no(findings.difference)}
      If nobody could tell, the chance of {score.right} or more right
      would be {compare(findings.difference.chance, design.false_alarm)}.
    Evidence of similarity: {yes_or_no(findings.similarity)}
      If {design.noticers} of people could tell, the chance of {score.right} or fewer right
      would be {compare(findings.similarity.chance, design.miss)}.

    Conclusion: {findings.verdict.text}
      {explain_verdict(design, findings)}
    """
  if findings.is_far_below_guessing { "{text}\n\n{low_score_caution}" } else { text }
}

// Lists what about a sheet could make its odds wrong: trays with no answer, and unbalanced orders.
pub fn remarks_on_sheet(design: Design, results: Results) -> List<Text> {
  var remarks = List<Text>()
  if results.unanswered > 0 {
    noun = if design.rounds == 1 { "taster" } else { "tray" }
    remarks.push("""
      Left out: {results.unanswered.with_noun(noun, "{noun}s")} with no answer.
        That's only fair if they didn't taste. Anyone who tasted has to answer, even by guessing.
      """)
  }

  if not results.is_balanced(design.method) {
    remarks.push("""
      Caution: the serving orders that were answered aren't balanced.
        If tasters tend to favor one position, that could sway the result.
      """)
  }

  remarks
}

pub fn describe_tasters(results: Results) -> Text {
  lines = results.tasters.map((_, taster) => "  {taster.name}: {taster.right} of {taster.answered}")
  "By taster:\n{lines.join("\n")}"
}

fn describe_thresholds(panel: Panel) -> Text {
  threshold = panel.threshold()
  different = if threshold > panel.trays() {
    "No score from so few tasters would mean different."
  } else {
    "{threshold} or more right means different."
  }

  if panel.is_enough() {
    "{different} {threshold - 1} or fewer means similar enough."
  } else {
    "{different} The tasting may end undecided."
  }
}

// Says which of the next few sizes would also do, since adding a taster can break a limit.
fn describe_larger_panels(panel: Panel) -> Text {
  var larger = panel, sizes = List<Text>()
  for _ in 0..min(larger_sizes_shown, max_tasters(panel.design.rounds) - panel.tasters()) {
    larger = larger.grown()
    if larger.is_enough() { sizes.push("{larger.tasters()}") }
  }

  listed = if sizes.is_empty() { "none" } else { sizes.join(", ") }
  "Larger sizes up to {larger.tasters()} that meet both limits: {listed}"
}

fn describe_panel(panel: Panel, headline: Str) -> Text {
  design = panel.design
  workload = if design.rounds == 1 {
    ""
  } else {
    "\n  Each tastes {design.rounds} rounds, which makes {panel.trays()} trays."
  }

  text = """
    {introduce(design.method)}

    {headline}{workload}
      {describe_thresholds(panel)}
      If nobody can tell, the chance of a false alarm
      is {compare(panel.false_alarm(), design.false_alarm)}.
      If {design.noticers} of people can tell, the chance of missing it
      is {compare(panel.miss(), design.miss)}.
    """
  if panel.tasters() == max_tasters(design.rounds) {
    text
  } else {
    "{text}\n\n{describe_larger_panels(panel)}"
  }
}

pub fn describe_smallest_panel(panel: Panel) -> Text {
  describe_panel(panel, "The smallest panel that meets both limits is {panel.tasters()}.")
}

pub fn describe_chosen_panel(panel: Panel) -> Text {
  outcome = if panel.is_enough() { "meets both limits" } else { "can't meet both limits" }
  describe_panel(panel, "A panel of {panel.tasters()} {outcome}.")
}

pub fn describe_fewest_rounds(panel: Panel) -> Text {
  "Fewest rounds: {panel.design.rounds}\n\n{describe_chosen_panel(panel)}"
}

// Unlike `with_noun`, this writes no commas, so that the number can be given to --tasters.
fn counted(count: Int, noun: Str) -> Text {
  if count == 1 { "1 {noun}" } else { "{count} {noun}s" }
}

pub fn describe_sittings(panel: Panel, booths: Booths) -> Text {
  tasters = counted(panel.tasters(), "taster")
  sittings = counted(panel.tasters() / booths, "sitting")
  """
    For full sittings of {booths}, invite {tasters}, which makes {sittings}.
      {describe_thresholds(panel)}
    """
}

// Says what to do with a sheet that has just been printed.
pub fn describe_printing(method: Method, tasters: Int, seed: u64, rounds: Rounds) -> Text {
  (values, rounds_option) = if rounds == 1 {
    ("both values", "")
  } else {
    ("these values", " --rounds {rounds}")
  }

  """
    Keep this sheet from the tasters. To print it again, use --seed {seed}.
    Keep {values} for score, which checks the sheet with them: --seed {seed} --tasters {tasters}{rounds_option}
    Under "answer", write {layout.answer_form(method)}.
    """
}
