import cli
import ./method { Method }
import ./report

// Plans and scores tastings that ask whether two oils can be told apart.
// TEST is triangle, tetrad or duo-trio.
type Command =
  | odds(test: Method)  // show how often a guess is right, and why

Command is cli.Cli

fn main() -> u8 {
  command = cli.read<Command>("tasters", reject_repeats: true) catch e { return cli.report(e) }
  match command {
    :odds(method) => Console.print(report.describe_odds(method))
  }

  0
}
