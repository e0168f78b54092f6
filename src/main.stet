import cli
import io
import ./design { Design, Risk }
import ./method { Method }
import ./panel
import ./percent { Percent }
import ./report
import ./sheet
import ./verdict { Score }

// Plans and scores tastings that ask whether two oils can be told apart.
// TEST is triangle, tetrad or duo-trio.
type Command =
  | odds(test: Method)  // show how often a guess is right, and why
  | plan(test: Method, Limits, Plan)  // find the panel size for your error limits
  | orders(test: Method, Serving)  // print balanced serving orders, as a CSV sheet to fill in
  | score(test: Method, Limits, Answers)  // conclude different, similar enough or undecided

data Limits {
  false_alarm: Risk,  // the limit on finding a difference that nobody can taste, such as 5%
  miss: Risk,         // the limit on missing one that too many can, such as 10%
  noticers: Percent,  // the share of people who notice that would be too many, such as 30%
}

type Count = Int where it >= 0, "can't be negative"
type PanelSize = Size where it >= 1, "must be at least 1"

data Plan {
  tasters: PanelSize?,  // check a panel of this size, in place of finding the smallest
}

data Serving {
  tasters: PanelSize,  // how many will taste
  seed: u64?,          // print the same sheet as an earlier run that had this seed
}

data Answers {
  right: Count,        // how many tasters were right
  tasters: PanelSize,  // how many answered
} where right <= tasters, "--right is more than --tasters"

Command is cli.Cli

Limits is cli.Cli {
  false_alarm as "--alpha --false-alarm PERCENT",
  miss as "--beta --miss PERCENT",
  noticers as "--pd --noticers PERCENT"
}

fn Limits.design(self, method: Method) -> Design { Design(method, @false_alarm, @miss, @noticers) }

// A search that gets this far has taken a second or so, and slows down as it goes.
const progress_interval = 20_000

fn report_progress(too_few: Int) {
  if too_few > 0 and too_few % progress_interval == 0 {
    Log.line("tasters: still searching, as it takes more than {too_few} tasters")
  }
}

fn run_plan(design: Design, plan: Plan) {
  Console.print(match plan.tasters {
    some(tasters) => report.describe_chosen_panel(panel.of_size(design, tasters))
    none => report.describe_smallest_panel(panel.smallest(design, report_progress))
  })
}

fn run_orders(method: Method, serving: Serving) {
  seed = serving.seed else u64(Random.below(1_000_000_000))
  io.with_stdout(add => add(sheet.write(method, serving.tasters, seed)))
  io.print_error("""
    Keep this sheet from the tasters. To print it again, use --seed {seed}.
    Under "answer", write {sheet.answer_form(method)}.
    """)
}

fn run_score(design: Design, answers: Answers) {
  score = Score { tasters: answers.tasters, right: answers.right }
  Console.print(report.describe_findings(design, score, verdict.weigh(design, score)))
}

fn main() -> u8 {
  command = cli.read<Command>("tasters", reject_repeats: true) catch e { return cli.report(e) }
  match command {
    :odds(method) => Console.print(report.describe_odds(method))
    :plan(method, limits, plan) => run_plan(limits.design(method), plan)
    :orders(method, serving) => run_orders(method, serving)
    :score(method, limits, answers) => run_score(limits.design(method), answers)
  }

  0
}
