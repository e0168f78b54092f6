// Wrong command lines, and the help.
import server/scenarios { CommandResult, run_command }
import ../main { with_tool }
import ./expected { limits, no_answer, refused }

const commands: List<Text> = [
  "plan triangle {limits}",
  "orders triangle --seed 7",
  "score triangle {limits} --right 5",
]

// The range of --tasters

fn size_refused(largest: Int) -> CommandResult {
  refused("--tasters: must be at least 1, and at most {largest}")
}

test "in one round, no command takes an empty panel, or one of more than 20000" with scenarios {
  command = each(
    "orders triangle --seed 7",
    "plan triangle {limits}",
    "score triangle {limits} --right 19",
    "score triangle {limits} --right 0",
    "score triangle {limits} a.csv --seed 7",
  )
  tasters = each("0", "20001", "10000000", "100000000000", "100000000000000000000")
  with_tool(() => {
    expect run_command("{command} --tasters {tasters}") == size_refused(20_000)
  })
}

test "in several rounds, no command takes an empty panel, or one of more than 100" with scenarios {
  tasters = each("0", "101", "20001", "99999999999999999999999")
  with_tool(() => {
    for command in commands {
      expect run_command("{command} --tasters {tasters} --rounds 2") == size_refused(100)
    }

    for rounds in ["3", "fewest"] {
      expect run_command("plan triangle {limits} --rounds {rounds} --tasters {tasters}")
        == size_refused(100)
    }
  })
}

test "a size that's refused is told the largest panel that the same command takes" with scenarios {
  (command, rounds) = each(
    ("plan triangle {limits}", each("1", "2", "25", "fewest")),
    ("orders triangle --seed 7", each("1", "2", "25")),
    ("score triangle {limits} --right 5", each("1", "2", "25")),
    ("score triangle {limits} a.csv --seed 7", each("1", "2", "25")),
  )
  largest = if rounds == "1" { 20_000 } else { 100 }
  with_tool(() => {
    for digits in [6, 18, 19, 20, 40, 5000] {
      for size in ["9".repeat(digits), "+{"9".repeat(digits)}", "-{"9".repeat(digits)}"] {
        for options in [
          "--tasters {size} --rounds {rounds}",
          "--rounds {rounds} --tasters={size}",
        ] {
          expect run_command("{command} {options}") == size_refused(largest)
        }
      }
    }
  })
}

test "a size has to be an integer" with scenarios {
  size = each("many", "2.5", "1e2", "+", "+-5", "99999999999999999999999x")
  with_tool(() => {
    expect run_command("{each(commands)} --tasters {size}")
      == refused("--tasters has to be an integer")
  })
}

// Rounds and booths

test "no command takes more than 25 rounds" with scenarios {
  command = each(commands)
  with_tool(() => {
    for rounds in ["0", "26", "-1", "2.5", "many"] {
      result = run_command("{command} --tasters 12 --rounds {rounds}")
      expect result.exit_code == 2 and result.stdout == "" and result.stderr.contains("--rounds")
    }
  })
}

test "one round changes nothing" with scenarios {
  command = "{each(commands)} --tasters {each(12, 101, 20_001)}"
  with_tool(() => {
    expect run_command("{command} --rounds 1") == run_command(command)
  })
}

test "the fewest rounds are only found for a given panel" with scenarios {
  with_tool(() => {
    expect run_command("plan triangle {limits} --rounds fewest")
      == refused("--rounds fewest needs --tasters")
  })
}

test "booths are from 1 to 100, and only for a plan that finds its own size" with scenarios {
  with_tool(() => {
    for options in ["--tasters 55", "--tasters 0", "--tasters 12 --rounds fewest"] {
      expect run_command("plan triangle {limits} {options} --booths 5")
        == refused("--booths can't be used with --tasters")
    }

    expect run_command("plan triangle {limits} --rounds fewest --booths 5")
      == refused("--rounds fewest needs --tasters")
    for booths in ["0", "101", "-1", "2.5", "many", "100000000000000000000"] {
      result = run_command("plan triangle {limits} --booths {booths}")
      expect result.exit_code == 2 and result.stdout == "" and result.stderr.contains("--booths")
    }

    for command in ["orders triangle", "score triangle {limits} --right 5"] {
      result = run_command("{command} --tasters 12 --booths 4")
      expect result.exit_code == 2 and result.stderr.contains("unknown option --booths")
    }
  })
}

// Limits

test "score refuses counts and limits that make no sense" with scenarios {
  with_tool(() => {
    expect run_command("score triangle {limits} --right 5 --tasters 4")
      == refused("--right is more than --tasters")
    expect run_command("score triangle --alpha 100% --beta 0.1 --pd 0.3 --right 1 --tasters 2")
      == refused("--false-alarm: must be below 100%")
    expect run_command("score triangle --alpha 5% --pd 30% --right 1 --tasters 2")
      == refused("--miss is needed")
  })
}

test "a risk of 0 isn't told that 100% would do" with scenarios {
  with_tool(() => {
    range = "must be above 0% and below 100%, written as 2.5% or 0.025, to at most 14 places"
    expect run_command("plan triangle --false-alarm 0 --miss 10% --noticers 30%")
      == refused("--false-alarm {range}")
    expect run_command("plan triangle --false-alarm 5% --miss 0 --noticers 30%")
      == refused("--miss {range}")
  })
}

test "a limit's refusal allows 100% exactly when the option does" with scenarios {
  command = each("plan triangle --tasters 9", "score triangle --right 3 --tasters 9")
  (option, others) = each(
    ("--false-alarm", "--miss 10% --noticers 30%"),
    ("--alpha", "--miss 10% --noticers 30%"),
    ("--miss", "--false-alarm 5% --noticers 30%"),
    ("--beta", "--false-alarm 5% --noticers 30%"),
    ("--noticers", "--false-alarm 5% --miss 10%"),
  )
  with_tool(() => {
    whole = run_command("{command} {others} {option} 100%")
    is_allowed = whole.exit_code == 0
    expect is_allowed or whole.stderr.contains("below 100%")
    for value in ["0", "0%", "-5%", "100.01%", "1", "5", "2,5%", "many", "0.000000000000015%"] {
      result = run_command("{command} {others} {option} {value}")
      expect result.exit_code == 2
      expect result.stderr.contains("at most 100%") == is_allowed
      expect result.stderr.contains("below 100%") == not is_allowed
    }
  })
}

// Where score's answers come from

test "score needs its answers from exactly one place" with scenarios {
  with_tool(() => {
    expect run_command("score triangle {limits} {each("", "--right 3", "a.csv --right 3")}")
      == refused("give either a sheet, or both --right and --tasters")
    expect run_command("score triangle {limits} a.csv")
      == no_answer("\"a.csv\": no such file or folder")
  })
}

test "a check needs a sheet, a seed and a size, and no count" with scenarios {
  (arguments, message) = each(
    ("a.csv --tasters 9", "to check a sheet, give both --seed and --tasters"),
    ("a.csv --seed 7", "to check a sheet, give both --seed and --tasters"),
    ("--right 3 --tasters 9 --seed 7", "--seed needs a sheet to check"),
    ("--tasters 9 --seed 7", "give either a sheet, or both --right and --tasters"),
    ("a.csv --right 3 --tasters 9", "give either a sheet, or both --right and --tasters"),
    ("a.csv --right 3 --tasters 9 --seed 7", "give either a sheet, or both --right and --tasters"),
  )
  with_tool(() => {
    expect run_command("score triangle {limits} {arguments}") == refused(message)
  })
}

test "the help says that --right is only for a tasting with no round left out" with scenarios {
  with_tool(() => {
    help = run_command("score --help").stdout.lines()
    expect help.any(
      line => line.starts_with("  --right N ")
        and line.contains("only for when each taster answered every round")
    )
  })
}
