// Runs each command. options.stet reads the command line, and report.stet and refusal.stet have the
// wording.
import cli
import io
import system
import ./checklist
import ./counting
import ./design { Design, Goal }
import ./marking { Row }
import ./method { Method }
import ./mistake { Mistake }
import ./options { Answers, Command, PrintedWith, Serving, check_size }
import ./panel { Booths, Panel, largest_panel, max_tasters }
import ./printing
import ./refusal { Refusal }
import ./report
import ./results { Results }
import ./sheet
import ./verdict { Score }

// Whatever is typed or read, no larger panel is ever scored or served. Panel's claims cover plans.
claim before verdict.weigh(design, score) { score.trays.size <= largest_panel(design.rounds) }

claim before printing.write(_, tasters, _, rounds) { tasters <= largest_panel(rounds) }

fn main() -> u8 {
  run() catch e {
    return match e {
      cli.Error(problem) => cli.report(problem)
      Refusal(refusal) =>
        io.report(refusal.exit_code(), "tasters: {system.unquoted_line(refusal.message())}")
      io.Error(problem) => io.report(101, "tasters: the output was lost: {problem}")
    }
  }

  0
}

fn run() {
  match cli.read<Command>("tasters", reject_repeats: true) {
    :odds(method) => Console.print(report.describe_odds(method))
    :plan(method, limits, plan) => match plan.rounds {
      :fixed(rounds) => run_plan(limits.goal(method).in_rounds(rounds), plan.tasters, plan.booths)
      :fewest => run_fewest_rounds(limits.goal(method), plan.tasters)
    }
    :orders(method, serving) => run_orders(method, serving)
    :score(method, limits, answers) =>
      run_score(limits.goal(method).in_rounds(answers.rounds), answers)
  }
}

fn run_plan(design: Design, tasters: Int?, booths: Booths?) {
  claim before report.describe_smallest_panel(proposed) {
    proposed.design == design
      and panel.meets_limits(design, proposed.tasters(), proposed.threshold())
      and every fewer in 0..proposed.tasters() { panel.is_too_few(design, fewer) }
  }

  claim before report.describe_chosen_panel(chosen) {
    chosen.design == design and tasters == chosen.tasters()
  }

  // Nobody is told to invite a panel that leaves a booth empty, breaks a limit or is needlessly
  // large.
  claim before report.describe_sittings(invited, seats) {
    booths == seats
      and invited.design == design
      and invited.tasters() % seats == 0
      and panel.meets_limits(design, invited.tasters(), invited.threshold())
      and panel.no_sittings_will_do(design, seats, 0, invited.tasters())
  }

  claim if succeeds and tasters is none and booths is not none { report.describe_sittings called }
  claim if fails { Console.print never called }

  spec largest = largest_panel(design.rounds)
  claim if fails {
    match (tasters, booths) {
      (some(size), _) => size < 1 or size > largest
      (none, none) => every size in 0..=largest { panel.is_too_few(design, size) }
      (none, some(seats)) => panel.no_sittings_will_do(design, seats, 0, largest + 1)
    }
  }

  check_size(tasters, max_tasters(design.rounds))
  Console.print(match tasters {
    some(size) => report.describe_chosen_panel(panel.of_size(design, size))
    none => {
      smallest = panel.smallest(design) else fail Refusal.no_panel(design.rounds)
      text = report.describe_smallest_panel(smallest)
      if booths is some(seats) { "{text}\n\n{plan_sittings(smallest, seats)}" } else { text }
    }
  })
}

fn plan_sittings(smallest: Panel, booths: Booths) -> Text {
  invited = smallest.in_full_sittings(booths)
    else fail Refusal.no_full_sittings(smallest.design.rounds, booths)
  report.describe_sittings(invited, booths)
}

fn run_fewest_rounds(goal: Goal, tasters: Int?) {
  claim before report.describe_fewest_rounds(proposed) {
    tasters is some(size) and proposed.has_fewest_rounds(goal, size)
  }

  claim if fails and tasters is some(size) and 1 <= size <= largest_panel(25) {
    every rounds in 1..=25 { panel.is_too_few(goal.in_rounds(rounds), size) }
  }

  size = options.size_for_fewest_rounds(tasters)
  found = panel.with_fewest_rounds(goal, size) else fail Refusal.no_rounds(size)
  Console.print(report.describe_fewest_rounds(found))
}

fn run_orders(method: Method, serving: Serving) {
  claim if succeeds {
    io.printed() is some(output)
      and printing.is_balanced_sheet(
        method,
        serving.tasters * serving.rounds,
        serving.rounds,
        output,
      )
  }

  claim if succeeds and serving.seed is some(given) {
    if printing.write(method, serving.tasters, given, serving.rounds) returns text {
      io.printed() == text
    }
  }

  check_size(serving.tasters, max_tasters(serving.rounds))
  seed = serving.seed else u64(Random.below(1_000_000_000))
  io.with_stdout(add => add(printing.write(method, serving.tasters, seed, serving.rounds)))
  io.print_error(report.describe_printing(method, serving.tasters, seed, serving.rounds))
}

fn run_score(design: Design, answers: Answers) {
  proved require design.rounds == answers.rounds

  // What's weighed is the count that was given, or else the count of the sheet that was read.
  claim before verdict.weigh(asked, _) { asked == design }
  claim before verdict.weigh(_, score) {
    if answers.sheet is none {
      answers.tasters is some(tasters)
        and score.trays == design.trays_each(tasters)
        and answers.right == score.right
    } else {
      any io.Reader.read_all(_, _) returned bytes {
        bytes.utf8() is some(text)
          and if sheet.rows_in(design.method, text, design.rounds) returns rows {
            counting.can_be_trusted(design.method, design.rounds, rows)
              and counting.is_complete(design.rounds, rows)
              and counting.has_trays_of(score.trays, rows)
              and score.trays.sum() == rows.count(row => row.is_answered())
              and score.right == rows.count(row => row.is_right(design.method))
          }
      }
    }
  }

  // Given a seed or a size, a sheet is only weighed if it has the trays that `orders` prints.
  claim before verdict.weigh(_, _) {
    if answers.sheet is not none and (answers.seed is not none or answers.tasters is not none) {
      answers.seed is some(seed)
        and answers.tasters is some(tasters)
        and any io.Reader.read_all(_, _) returned bytes {
          bytes.utf8() is some(text)
            and if sheet.rows_in(design.method, text, design.rounds) returns rows
                and sheet.rows_in(
                  design.method,
                  printing.write(design.method, tasters, seed, design.rounds),
                  design.rounds,
                ) returns printed {
                  checklist.has_printed_trays(rows, printed)
                }
        }
    }
  }

  // Nothing is printed unless a count was weighed, and the report is about that count.
  claim before Console.print(_) { verdict.weigh returned _ }
  claim before report.describe_findings(asked, score, findings) {
    any verdict.weigh(weighed_design, weighed_score) returned weighed {
      (weighed_design, weighed_score, weighed) == (asked, score, findings)
    }
  }

  match answers.source() {
    :count(score) => print_findings(design, score)
    :sheet(file, check) => score_sheet(design, file, check)
  }
}

fn score_sheet(design: Design, file: cli.FileOrDash, check: PrintedWith?) {
  printed = check.map(
    original => sheet.printed_rows(design.method, original.tasters, original.seed, design.rounds)
  )
  results = load_sheet(design, file, printed)
  print_findings(design, results.score())
  for remark in report.remarks_on_sheet(design, results) { Console.print("\n{remark}") }
  if design.rounds > 1 { Console.print("\n{report.describe_tasters(results)}") }
  if check is none { io.print_error(report.unchecked_notice) }
}

fn load_sheet(design: Design, file: cli.FileOrDash, take printed: List<Row>?) -> Results {
  bytes = io.reader_or_stdin(file.path()).read_all() catch e { fail Refusal.unreadable_sheet(e) }

  read_answers(design, bytes, printed) catch e {
    fail Refusal.bad_sheet(e, design.method, design.rounds)
  }
}

fn read_answers(design: Design, bytes: [u8], take printed: List<Row>?) -> Results {
  text = bytes.utf8() else fail Mistake.not_utf8
  results = sheet.read(design.method, text, printed, design.rounds)
  if results.trials.is_empty() { fail Mistake.no_answers }
  results
}

fn print_findings(design: Design, score: Score) {
  claim io.printed() is some(output)
    and output.ends_with("{report.low_score_caution}\n")
      == design.is_far_below_guessing(score.trays.sum(), score.right)

  Console.print(report.describe_findings(design, score, verdict.weigh(design, score)))
}
