import cli
import io
import system
import ./checklist
import ./counting
import ./design { Design, Goal, Rounds }
import ./marking { Row }
import ./method { Method }
import ./mistake { Mistake }
import ./panel { Booths, Panel, largest_panel, max_tasters }
import ./percent { Percent }
import ./printing
import ./refusal { Refusal }
import ./report
import ./results { Results }
import ./risk { Risk }
import ./sheet
import ./verdict { Score }

// Whatever is typed or read, no larger panel is ever scored or served. Panel's claims cover plans.
claim before verdict.weigh(design, score) { score.trays.size <= largest_panel(design.rounds) }

claim before printing.write(_, tasters, _, rounds) { tasters <= largest_panel(rounds) }

// Plans and scores tastings that ask whether two oils can be told apart.
// TEST is triangle, tetrad or duo-trio.
// A panel has 1 to 20000 tasters, or up to 100 for several rounds.
type Command =
  | odds(test: Method)  // show how often a guess is right, and why
  | plan(test: Method, Limits, Plan)  // find the panel size for your error limits
  | orders(test: Method, Serving)  // print balanced serving orders, as a CSV sheet to fill in
  | score(test: Method, Limits, Answers)  // conclude different, similar enough or undecided

data Limits {
  false_alarm: Risk,  // the limit on finding a difference that nobody can taste, such as 5%
  miss: Risk,         // the limit on missing one that too many can, such as 10%
  noticers: Percent,  // the share of people who notice that would be too many, such as 30%
}

type Count = Int where it >= 0, "can't be negative"

// The value of --tasters. Its range depends on --rounds, so any integer is read, and left for
// `check_size`. One that doesn't fit in an Int is read as the largest that does.
type Headcount = Int where true

Headcount is Shown, FromText {
  misfit = "has to be an integer"

  fn text(self) -> Text { "{Int(self)}" }

  fn read(text: Str) -> Headcount? {
    text.parse_int() catch problem {
      if problem is :malformed { return none }
      Int.max_value()
    }
  }
}

type PlanRounds = fixed(Rounds) | fewest

PlanRounds is Shown {
  fn text(self) -> Text {
    match self {
      :fixed(rounds) => "{rounds}"
      :fewest => "fewest"
    }
  }
}

PlanRounds is FromText {
  misfit = "must be from 1 to 25, or fewest"

  fn read(text: Str) -> PlanRounds? {
    if text == "fewest" { :fewest } else { :fixed(try Rounds.of(try text.to_int())) }
  }
}

data Plan {
  tasters: Headcount?,  // check a panel of this size, in place of finding the smallest
  // how many trays each taster gets, from 1 to 25, or fewest to find that for --tasters
  rounds: PlanRounds = :fixed(1),
  booths: Booths?,  // round the smallest panel up to full sittings of this many
} where tasters is none or booths is none, "--booths can't be used with --tasters"

data Serving {
  tasters: Headcount,  // how many will taste
  rounds: Rounds = 1,  // how many trays each taster gets
  seed: u64?,          // print the same sheet as an earlier run that had this seed
}

data Answers {
  sheet: cli.FileOrDash?,  // the sheet from `orders`, filled in, or - for standard input
  // with no sheet, how many answers were right: only for when each taster answered every round
  right: Count?,
  tasters: Headcount?,  // how many the sheet was printed for, or with no sheet, how many answered
  rounds: Rounds = 1,   // how many trays each taster got
  seed: u64?,           // with --tasters, check the sheet against the one that this seed printed
}

Command is cli.Cli
Plan is cli.Cli { tasters as "--tasters N", rounds as "--rounds N" }
Serving is cli.Cli { tasters as "--tasters N" }
Answers is cli.Cli { sheet as "SHEET", tasters as "--tasters N" }

Limits is cli.Cli {
  false_alarm as "--alpha --false-alarm PERCENT",
  miss as "--beta --miss PERCENT",
  noticers as "--pd --noticers PERCENT"
}

fn Limits.goal(self, method: Method) -> Goal {
  claim result.method == method and result.noticers == @noticers
  claim result.false_alarm == @false_alarm and result.miss == @miss

  Goal { method, false_alarm: @false_alarm, miss: @miss, noticers: @noticers }
}

fn check_size(tasters: Int?, largest: Int) {
  if tasters is some(size) and not (1 <= size <= largest) {
    fail cli.invalid("tasters", "--tasters: must be at least 1, and at most {largest}")
  }
}

fn plan_sittings(smallest: Panel, booths: Booths) -> Text {
  invited = smallest.in_full_sittings(booths)
    else fail Refusal.no_full_sittings(smallest.design.rounds, booths)
  report.describe_sittings(invited, booths)
}

fn run_plan(design: Design, tasters: Int?, booths: Booths?) {
  claim before report.describe_smallest_panel(proposed) {
    proposed.design == design
      and panel.meets_limits(design, proposed.tasters(), proposed.threshold())
      and every fewer in 0..proposed.tasters() { panel.is_too_few(design, fewer) }
  }

  claim before report.describe_chosen_panel(chosen) {
    chosen.design == design and tasters == chosen.tasters()
  }

  // Nobody is told to invite a panel that leaves a booth empty, breaks a limit or is needlessly
  // large.
  claim before report.describe_sittings(invited, seats) {
    booths == seats
      and invited.design == design
      and invited.tasters() % seats == 0
      and panel.meets_limits(design, invited.tasters(), invited.threshold())
      and panel.no_sittings_will_do(design, seats, 0, invited.tasters())
  }

  claim if succeeds and tasters is none and booths is not none { report.describe_sittings called }
  claim if fails { Console.print never called }

  spec largest = largest_panel(design.rounds)
  claim if fails {
    match (tasters, booths) {
      (some(size), _) => size < 1 or size > largest
      (none, none) => every size in 0..=largest { panel.is_too_few(design, size) }
      (none, some(seats)) => panel.no_sittings_will_do(design, seats, 0, largest + 1)
    }
  }

  check_size(tasters, max_tasters(design.rounds))
  Console.print(match tasters {
    some(size) => report.describe_chosen_panel(panel.of_size(design, size))
    none => {
      smallest = panel.smallest(design) else fail Refusal.no_panel(design.rounds)
      text = report.describe_smallest_panel(smallest)
      if booths is some(seats) { "{text}\n\n{plan_sittings(smallest, seats)}" } else { text }
    }
  })
}

fn run_fewest_rounds(goal: Goal, tasters: Int?) {
  claim before report.describe_fewest_rounds(proposed) {
    tasters is some(size) and proposed.has_fewest_rounds(goal, size)
  }

  claim if fails and tasters is some(size) and 1 <= size <= largest_panel(25) {
    every rounds in 1..=25 { panel.is_too_few(goal.in_rounds(rounds), size) }
  }

  size = tasters else fail cli.invalid("tasters", "--rounds fewest needs --tasters")
  check_size(size, panel.max_tasters_for_several_rounds)
  found = panel.with_fewest_rounds(goal, size) else fail Refusal.no_rounds(size)
  Console.print(report.describe_fewest_rounds(found))
}

fn run_orders(method: Method, serving: Serving) {
  claim if succeeds {
    io.printed() is some(output)
      and printing.is_balanced_sheet(
        method,
        serving.tasters * serving.rounds,
        serving.rounds,
        output,
      )
  }

  claim if succeeds and serving.seed is some(given) {
    if printing.write(method, serving.tasters, given, serving.rounds) returns text {
      io.printed() == text
    }
  }

  check_size(serving.tasters, max_tasters(serving.rounds))
  seed = serving.seed else u64(Random.below(1_000_000_000))
  io.with_stdout(add => add(printing.write(method, serving.tasters, seed, serving.rounds)))
  io.print_error(report.describe_printing(method, serving.tasters, seed, serving.rounds))
}

fn load_sheet(design: Design, file: cli.FileOrDash, take printed: List<Row>?) -> Results {
  bytes = io.reader_or_stdin(file.path()).read_all() catch e { fail Refusal.unreadable_sheet(e) }

  read_answers(design, bytes, printed) catch e {
    fail Refusal.bad_sheet(e, design.method, design.rounds)
  }
}

fn read_answers(design: Design, bytes: [u8], take printed: List<Row>?) -> Results {
  text = bytes.utf8() else fail Mistake.not_utf8
  results = sheet.read(design.method, text, printed, design.rounds)
  if results.trials.is_empty() { fail Mistake.no_answers }
  results
}

fn print_findings(design: Design, score: Score) {
  claim io.printed() is some(output)
    and output.ends_with("{report.low_score_caution}\n")
      == design.is_far_below_guessing(score.trays.sum(), score.right)

  Console.print(report.describe_findings(design, score, verdict.weigh(design, score)))
}

fn run_score(design: Design, answers: Answers) {
  // What's weighed is the count that was given, or else the count of the sheet that was read.
  claim before verdict.weigh(asked, _) { asked == design }
  claim before verdict.weigh(_, score) {
    if answers.sheet is none {
      answers.tasters is some(tasters)
        and score.trays == design.trays_each(tasters)
        and answers.right == score.right
    } else {
      any io.Reader.read_all(_, _) returned bytes {
        bytes.utf8() is some(text)
          and if sheet.rows_in(design.method, text, design.rounds) returns rows {
            counting.can_be_trusted(design.method, design.rounds, rows)
              and counting.is_complete(design.rounds, rows)
              and counting.has_trays_of(score.trays, rows)
              and score.trays.sum() == rows.count(row => row.is_answered())
              and score.right == rows.count(row => row.is_right(design.method))
          }
      }
    }
  }

  // Given a seed or a size, a sheet is only weighed if it has the trays that `orders` prints.
  claim before verdict.weigh(_, _) {
    if answers.sheet is not none and (answers.seed is not none or answers.tasters is not none) {
      answers.seed is some(seed)
        and answers.tasters is some(tasters)
        and any io.Reader.read_all(_, _) returned bytes {
          bytes.utf8() is some(text)
            and if sheet.rows_in(design.method, text, design.rounds) returns rows
                and sheet.rows_in(
                  design.method,
                  printing.write(design.method, tasters, seed, design.rounds),
                  design.rounds,
                ) returns printed {
                  checklist.has_printed_trays(rows, printed)
                }
        }
    }
  }

  // Nothing is printed unless a count was weighed, and the report is about that count.
  claim before Console.print(_) { verdict.weigh returned _ }
  claim before report.describe_findings(asked, score, findings) {
    any verdict.weigh(weighed_design, weighed_score) returned weighed {
      (weighed_design, weighed_score, weighed) == (asked, score, findings)
    }
  }

  check_size(answers.tasters, max_tasters(design.rounds))
  match (answers.sheet, answers.right, answers.tasters) {
    (some(file), none, _) => {
      printed = match (answers.tasters, answers.seed) {
        (some(tasters), some(seed)) =>
          some(sheet.printed_rows(design.method, tasters, seed, design.rounds))
        (none, none) => none
        else => fail cli.invalid("tasters", "to check a sheet, give both --seed and --tasters")
      }

      results = load_sheet(design, file, printed)
      print_findings(design, results.score())
      for remark in report.remarks_on_sheet(design, results) { Console.print("\n{remark}") }
      if design.rounds > 1 { Console.print("\n{report.describe_tasters(results)}") }
      if answers.seed is none { io.print_error(report.unchecked_notice) }
    }
    (none, some(right), some(tasters)) => {
      if answers.seed is not none { fail cli.invalid("tasters", "--seed needs a sheet to check") }
      if right > tasters * design.rounds {
        trays: LogLine = if design.rounds == 1 { "--tasters" } else { "--tasters times --rounds" }
        fail cli.invalid("tasters", "--right is more than {trays}")
      }

      print_findings(design, Score.full(tasters, right, design.rounds))
    }
    else => fail cli.invalid("tasters", "give either a sheet, or both --right and --tasters")
  }
}

fn run() {
  match cli.read<Command>("tasters", reject_repeats: true) {
    :odds(method) => Console.print(report.describe_odds(method))
    :plan(method, limits, plan) => match plan.rounds {
      :fixed(rounds) => run_plan(limits.goal(method).in_rounds(rounds), plan.tasters, plan.booths)
      :fewest => run_fewest_rounds(limits.goal(method), plan.tasters)
    }
    :orders(method, serving) => run_orders(method, serving)
    :score(method, limits, answers) =>
      run_score(limits.goal(method).in_rounds(answers.rounds), answers)
  }
}

fn main() -> u8 {
  run() catch e {
    return match e {
      cli.Error(problem) => cli.report(problem)
      Refusal(refusal) =>
        io.report(refusal.exit_code(), "tasters: {system.unquoted_line(refusal.message())}")
      io.Error(problem) => io.report(101, "tasters: the output was lost: {problem}")
    }
  }

  0
}
