import cli
import ./design { Design, Risk }
import ./method { Method }
import ./percent { Percent }
import ./report
import ./verdict { Score }

// Plans and scores tastings that ask whether two oils can be told apart.
// TEST is triangle, tetrad or duo-trio.
type Command =
  | odds(test: Method)                    // show how often a guess is right, and why
  | score(test: Method, Limits, Answers)  // conclude different, similar enough or undecided

data Limits {
  false_alarm: Risk,  // the limit on finding a difference that nobody can taste, such as 5%
  miss: Risk,         // the limit on missing one that too many can, such as 10%
  noticers: Percent,  // the share of people who notice that would be too many, such as 30%
}

type Count = Int where it >= 0, "can't be negative"
type PanelSize = Int where it >= 1, "must be at least 1"

data Answers {
  right: Count,        // how many tasters were right
  tasters: PanelSize,  // how many answered
} where right <= tasters, "--right is more than --tasters"

Command is cli.Cli

Limits is cli.Cli {
  false_alarm as "--alpha --false-alarm PERCENT",
  miss as "--beta --miss PERCENT",
  noticers as "--pd --noticers PERCENT"
}

fn Limits.design(self, method: Method) -> Design { Design(method, @false_alarm, @miss, @noticers) }

fn run_score(design: Design, answers: Answers) {
  score = Score { tasters: answers.tasters, right: answers.right }
  Console.print(report.describe_findings(design, score, verdict.weigh(design, score)))
}

fn main() -> u8 {
  command = cli.read<Command>("tasters", reject_repeats: true) catch e { return cli.report(e) }
  match command {
    :odds(method) => Console.print(report.describe_odds(method))
    :score(method, limits, answers) => run_score(limits.design(method), answers)
  }

  0
}
