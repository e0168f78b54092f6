// The command line, and which of its options go together. The comments on the commands and their
// fields are what --help prints.
import cli
import ./design { Goal, Rounds }
import ./method { Method }
import ./panel { Booths, max_tasters, max_tasters_for_several_rounds }
import ./percent { Percent }
import ./risk { Risk }
import ./verdict { Score }

// Plans and scores tastings that ask whether two oils can be told apart.
// TEST is triangle, tetrad or duo-trio.
// A panel has 1 to 20000 tasters, or up to 100 for several rounds.
pub type Command =
  | odds(test: Method)  // show how often a guess is right, and why
  | plan(test: Method, Limits, Plan)  // find the panel size for your error limits
  | orders(test: Method, Serving)  // print balanced serving orders, as a CSV sheet to fill in
  | score(test: Method, Limits, Answers)  // conclude different, similar enough or undecided

pub data Limits {
  false_alarm: Risk,  // the limit on finding a difference that nobody can taste, such as 5%
  miss: Risk,         // the limit on missing one that too many can, such as 10%
  noticers: Percent,  // the share of people who notice that would be too many, such as 30%
}

pub Limits is cli.Cli {
  false_alarm as "--alpha --false-alarm PERCENT",
  miss as "--beta --miss PERCENT",
  noticers as "--pd --noticers PERCENT"
}

pub fn Limits.goal(self, method: Method) -> Goal {
  claim result.method == method and result.noticers == @noticers
  claim result.false_alarm == @false_alarm and result.miss == @miss

  Goal { method, false_alarm: @false_alarm, miss: @miss, noticers: @noticers }
}

// The value of --tasters. Its range depends on --rounds, so any integer is read, and left for
// `check_size`. One that doesn't fit in an Int is read as the largest that does.
pub type Headcount = Int where true

pub Headcount is Shown, FromText {
  misfit = "has to be an integer"

  fn text(self) -> Text { "{Int(self)}" }

  fn read(text: Str) -> Headcount? {
    text.parse_int() catch problem {
      if problem is :malformed { return none }
      Int.max_value()
    }
  }
}

pub type PlanRounds = fixed(Rounds) | fewest

pub PlanRounds is Shown {
  fn text(self) -> Text {
    match self {
      :fixed(rounds) => "{rounds}"
      :fewest => "fewest"
    }
  }
}

pub PlanRounds is FromText {
  misfit = "must be from 1 to 25, or fewest"

  fn read(text: Str) -> PlanRounds? {
    if text == "fewest" { :fewest } else { :fixed(try Rounds.of(try text.to_int())) }
  }
}

pub data Plan {
  tasters: Headcount?,  // check a panel of this size, in place of finding the smallest
  // how many trays each taster gets, from 1 to 25, or fewest to find that for --tasters
  rounds: PlanRounds = :fixed(1),
  booths: Booths?,  // round the smallest panel up to full sittings of this many
} where tasters is none or booths is none, "--booths can't be used with --tasters"

pub data Serving {
  tasters: Headcount,  // how many will taste
  rounds: Rounds = 1,  // how many trays each taster gets
  seed: u64?,          // print the same sheet as an earlier run that had this seed
}

type Count = Int where it >= 0, "can't be negative"

pub data Answers {
  sheet: cli.FileOrDash?,  // the sheet from `orders`, filled in, or - for standard input
  // with no sheet, how many answers were right: only for when each taster answered every round
  right: Count?,
  tasters: Headcount?,  // how many the sheet was printed for, or with no sheet, how many answered
  rounds: Rounds = 1,   // how many trays each taster got
  seed: u64?,           // with --tasters, check the sheet against the one that this seed printed
}

pub Command is cli.Cli
pub Plan is cli.Cli { tasters as "--tasters N", rounds as "--rounds N" }
pub Serving is cli.Cli { tasters as "--tasters N" }
pub Answers is cli.Cli { sheet as "SHEET", tasters as "--tasters N" }

pub fn check_size(tasters: Int?, largest: Int) {
  if tasters is some(size) and not (1 <= size <= largest) {
    fail wrong_options("--tasters: must be at least 1, and at most {largest}")
  }
}

// Returns the panel that --rounds fewest is asked about.
pub fn size_for_fewest_rounds(tasters: Int?) -> Int {
  size = tasters else fail wrong_options("--rounds fewest needs --tasters")
  check_size(size, max_tasters_for_several_rounds)
  size
}

// The values that a sheet was printed with, besides its test and its rounds.
pub data PrintedWith { tasters: Size, seed: u64 }

// Where `score` gets its answers from.
pub type Source = count(Score) | sheet(cli.FileOrDash, check: PrintedWith?)

pub fn Answers.source(self) -> Source {
  check_size(@tasters, max_tasters(@rounds))
  match (@sheet, @right, @tasters, @seed) {
    (some(file), none, none, none) => :sheet(file, none)
    (some(file), none, some(tasters), some(seed)) => :sheet(file, PrintedWith { tasters, seed })
    (some(_), none, _, _) => fail wrong_options("to check a sheet, give both --seed and --tasters")
    (none, some(right), some(tasters), none) => :count(full_score(tasters, right, @rounds))
    (none, some(_), some(_), some(_)) => fail wrong_options("--seed needs a sheet to check")
    else => fail wrong_options("give either a sheet, or both --right and --tasters")
  }
}

fn full_score(tasters: Size, right: Count, rounds: Rounds) -> Score {
  if right > tasters * rounds {
    trays: LogLine = if rounds == 1 { "--tasters" } else { "--tasters times --rounds" }
    fail wrong_options("--right is more than {trays}")
  }

  Score.full(tasters, right, rounds)
}

fn wrong_options(message: LogLine) -> cli.Error { cli.invalid("tasters", message) }
