// These tests run the real main on a simulated machine.
import csv
import random { Rng }
import server/scenarios { CommandResult, run_command, write_file }
import ./model { Question }
import ./samples { Between }

fn with_tool(scene: fn()) { scenarios.run(main, autostart: false, scene) }

fn printed(text: Str) -> CommandResult { CommandResult { stdout: "{text}\n" } }

fn refused(message: Str) -> CommandResult {
  CommandResult { exit_code: 2, stderr: "tasters: {message} (see --help)\n" }
}

const limits = "--false-alarm 5% --miss 10% --noticers 30%"
const bad_size = "--tasters: must be at least 1, and at most 20000"

test "odds shows where the odds of a guess come from" with scenarios {
  with_tool(() => {
    expect run_command("odds duo-trio") == printed("""
      Duo-trio test: match one of two cups to a reference. A guess is right 1 time in 2.

      There are 4 serving orders: A:AB A:BA B:AB B:BA
      Each has 2 possible answers, and 4 of those 8 are right.
      """)
    expect run_command("odds hexagon").exit_code == 2
  })
}

test "score shows each kind of evidence, and then concludes" with scenarios {
  with_tool(() => {
    expect run_command("score triangle {limits} --right 14 --tasters 40") == printed("""
      Triangle test: pick the odd cup from three. A guess is right 1 time in 3.
      Right answers: 14 of 40

      Evidence of a difference: no
        If nobody could tell, the chance of 14 or more right
        would be 47.03%, which is over your limit of 5%.
      Evidence of similarity: yes
        If 30% of people could tell, the chance of 14 or fewer right
        would be 1.51%, which is within your limit of 10%.

      Conclusion: similar enough
        Fewer than 30% of people can tell the oils apart.
      """)
  })
}

test "score explains each of the other conclusions" with scenarios {
  (counts, conclusion, explanation) = each(
    ("--right 4 --tasters 12", "undecided", "that doesn't show that the oils are alike."),
    ("--right 9 --tasters 12", "different", "Some people can tell the oils apart."),
    ("--right 120 --tasters 300", "different", "though the evidence is that fewer than 30% can."),
  )
  with_tool(() => {
    output = run_command("score tetrad {limits} {counts}").stdout
    expect output.contains("\nConclusion: {conclusion}\n") and output.ends_with("{explanation}\n")
  })
}

test "score refuses counts and limits that make no sense" with scenarios {
  with_tool(() => {
    expect run_command("score triangle {limits} --right 5 --tasters 4")
      == refused("--right is more than --tasters")
    expect run_command("score triangle {limits} --right 0 --tasters 0") == refused(bad_size)
    expect run_command("score triangle --alpha 100% --beta 0.1 --pd 0.3 --right 1 --tasters 2")
      == refused("--false-alarm: must be below 100%")
    expect run_command("score triangle --alpha 5% --pd 30% --right 1 --tasters 2")
      == refused("--miss is needed")
  })
}

test "plan gives the smallest panel, its real risks and the next sizes that would do"
    with scenarios {
  with_tool(() => {
    expect run_command("plan triangle {limits}") == printed("""
      Triangle test: pick the odd cup from three. A guess is right 1 time in 3.

      The smallest panel that meets both limits is 53.
        24 or more right means different. 23 or fewer means similar enough.
        If nobody can tell, the chance of a false alarm
        is 4.69%, which is within your limit of 5%.
        If 30% of people can tell, the chance of missing it
        is 9.49%, which is within your limit of 10%.

      Larger sizes up to 63 that meet both limits: 55, 57, 58, 59, 60, 61, 62, 63
      """)
  })
}

test "plan checks a size of the producer's choosing" with scenarios {
  (tasters, expected) = each(
    (55, "A panel of 55 meets both limits.\n  25 or more right means different. 24 or fewer means"),
    (
      54,
      "A panel of 54 can't meet both limits.\n  25 or more right means different. The tasting may",
    ),
    (54, "is 12.06%, which is over your limit of 10%."),
    (2, "No score from so few tasters would mean different."),
    (2, "Larger sizes up to 12 that meet both limits: none"),
  )
  with_tool(() => {
    expect run_command("plan triangle {limits} --tasters {tasters}").stdout.contains(expected)
  })
}

test "orders prints a sheet, and says how to fill it in" with scenarios {
  with_tool(() => {
    result = run_command("orders duo-trio --tasters 5 --seed 7")
    expect result.exit_code == 0
    expect result.stdout == """
      taster,order,cup1,cup2,answer
      1,B:BA,154,194,
      2,A:BA,463,237,
      3,A:AB,587,758,
      4,B:AB,945,892,
      5,A:AB,506,605,

      """
    expect result.stderr.contains("write the code of the cup that matches the reference.")
    expect result.stderr.contains(
      "Keep both values for score, which checks the sheet with them: --seed 7 --tasters 5\n"
    )
  })
}

test "without a seed each sheet is new, and names the seed that repeats it" with scenarios {
  with_tool(() => {
    first = run_command("orders tetrad --tasters 9")
    expect run_command("orders tetrad --tasters 9").stdout != first.stdout
    rest = first.stderr.cut_text("--seed ").1 else panic("it names the seed")
    (seed, _) = rest.cut('.')
    expect run_command("orders tetrad --tasters 9 --seed {seed}") == first
  })
}

const header = "taster,order,cup1,cup2,answer\n"

test "a sheet, from a file or a pipe, scores just as its counts do" with scenarios {
  text = header + "1,A:AB,101,202,101\n2,B:AB,303,404,303\n3,B:BA,505,606,505\n"
  with_tool(() => {
    write_file("sheet.csv", text)
    counted = run_command("score duo-trio {limits} --right 2 --tasters 3")
    expect counted.exit_code == 0
    expect counted.stderr == ""
    unchecked = CommandResult { ..counted, stderr: "{report.unchecked_notice}\n" }
    expect run_command("score duo-trio {limits} sheet.csv") == unchecked
    expect run_command("score duo-trio {limits} -", input: text) == unchecked
  })
}

test "score points out missing answers, and orders that ended up unbalanced" with scenarios {
  text = header + "1,A:AB,101,202,101\n2,B:AB,303,404,\n3,A:AB,505,606,505\n"
  with_tool(() => {
    output = run_command("score duo-trio {limits} -", input: text).stdout
    expect output.contains("Right answers: 2 of 2\n")
    expect output.contains("Left out: 1 taster with no answer.")
    expect output.contains("Caution: the serving orders that were answered aren't balanced.")
  })
}

test "a sheet that can't be scored gives no conclusion" with scenarios {
  (rows, message) = each(
    (concat(["1,A:AB,101,202,\n"]), "the sheet has no answers"),
    (concat(["Za", [0xef], "d,A:AB,101,202,101\n"]), "the sheet must be saved as CSV in UTF-8"),
    (concat(["1,AAB,101,202,101\n"]), "line 2: the order must be one of A:AB A:BA B:AB B:BA"),
  )
  with_tool(() => {
    expect run_command("score duo-trio {limits} -", input: concat([header, rows]))
      == CommandResult { exit_code: 1, stderr: "tasters: {message}\n" }
  })
}

test "score needs its answers from exactly one place" with scenarios {
  with_tool(() => {
    expect run_command("score triangle {limits} {each("", "--right 3", "a.csv --right 3")}")
      == refused("give either a sheet, or both --right and --tasters")
    expect run_command("score triangle {limits} a.csv")
      == CommandResult { exit_code: 2, stderr: "tasters: \"a.csv\": no such file or folder\n" }
  })
}

fn printed_rows(test_name: Str, tasters: Int, seed: u64) -> List<List<Text>> {
  csv.rows(run_command("orders {test_name} --tasters {tasters} --seed {seed}").stdout, ',')
}

fn score_rows(arguments: Str, rows: [List<Text>]) -> CommandResult {
  run_command("score {arguments} {limits} -", input: rows.map(row => row.join(",")).join("\n"))
}

fn sort_column(edit rows: [List<Text>], column: Int) {
  for at, cell in rows.map(row => copy row[column]).sorted() { rows[at][column] = cell }
}

fn sheet_refused(message: Str) -> CommandResult {
  CommandResult { exit_code: 1, stderr: "tasters: {message}\n" }
}

const doubt = "or else --seed or --tasters is wrong"

test "sorting the order column alone doesn't turn different into similar enough" with scenarios {
  with_tool(() => {
    var rows = printed_rows("triangle", 53, 7)
    for edit row in rows[1..] {
      order = row[1]
      odd_cup = order.find(if order.count("A") == 1 { 'A' } else { 'B' }) else panic("it has both")
      row[5] = row[2 + odd_cup]
    }

    arguments = "triangle --seed 7 --tasters 53"
    expect score_rows(arguments, rows).stdout.contains("Right answers: 53 of 53\n")

    sort_column(edit rows[1..], 1)
    expect score_rows("triangle", rows).stdout.contains("Right answers: 16 of 53\n")
    expect score_rows(arguments, rows)
      == sheet_refused("line 3: no tray was printed with this order and these codes, {doubt}")
  })
}

const four_of_six = """
  taster,order,cup1,cup2,cup3,answer
  1,AAB,885,155,195,195
  2,BBA,463,237,588,463
  3,ABB,758,945,893,758
  4,BAA,506,605,332,605
  """

test "with no seed or size, a sheet is scored, and is said to be unchecked" with scenarios {
  with_tool(() => {
    result = run_command("score triangle {limits} -", input: four_of_six)
    expect result.exit_code == 0
    expect result.stdout == """
      Triangle test: pick the odd cup from three. A guess is right 1 time in 3.
      Right answers: 2 of 4

      Evidence of a difference: no
        If nobody could tell, the chance of 2 or more right
        would be 40.75%, which is over your limit of 5%.
      Evidence of similarity: no
        If 30% of people could tell, the chance of 2 or fewer right
        would be 63.6%, which is over your limit of 10%.

      Conclusion: undecided
        No difference was shown, but that doesn't show that the oils are alike.

      """
    expect result.stderr.contains("wasn't checked")
    expect result.stderr.contains("--seed and --tasters")
  })
}

test "deleted rows are noticed" with scenarios {
  with_tool(() => {
    expect run_command("score triangle {limits} - --seed 7 --tasters 6", input: four_of_six)
      == sheet_refused(
        "the sheet is missing 2 trays, including the one printed for taster 5, {doubt}"
      )
  })
}

type Slip = move_row | delete_row | copy_row | swap_cups | swap_cells | sort_a_column
type Slips = List<Slip> where it.size <= 3

// A tray here is the cells of a row from its order to its last code.
fn Slip.apply(self, edit trays: List<List<Text>>, edit rng: Rng) {
  (row, other_row) = (rng.below(trays.size), rng.below(trays.size))
  width = trays[0].size
  column = rng.below(width)
  match self {
    :move_row => trays.swap(row, other_row)
    :delete_row => _ = trays.remove(row)
    :copy_row => trays.insert(other_row, copy trays[row])
    :swap_cups => trays[row].swap(1 + rng.below(width - 2), width - 1)
    :swap_cells => {
      (one, other) = (copy trays[row][column], copy trays[other_row][column])
      trays[row][column] = other
      trays[other_row][column] = one
    }
    :sort_a_column => sort_column(edit trays, column)
  }
}

test "a checked sheet gets its usual report if it has the printed trays, and otherwise none" (
  tasters: Between<4, 12>,
  seed: u64,
  slips: Slips,
) with scenarios {
  test_name = each("triangle", "tetrad", "duo-trio")
  with_tool(() => {
    original = printed_rows(test_name, tasters, seed)
    printed_trays = original[1..].map(row => copy row[1..row.size - 1])
    var rng = random.new(seed), trays = copy printed_trays, rows: List<List<Text>> = [original[0]]
    for slip in slips { slip.apply(edit trays, edit rng) }
    for at, tray in trays {
      picks = if at % 3 == 2 { 0 } else if test_name == "tetrad" { 2 } else { 1 }
      rows.push(["guest {at}"] + tray + [tray[1..1 + picks].join("+")])
    }

    result = score_rows("{test_name} --seed {seed} --tasters {tasters}", rows)
    var absent = copy printed_trays
    for at, tray in trays {
      position = absent.find(tray) else {
        expect result.exit_code == 1 and result.stdout == ""
        expect result.stderr.starts_with("tasters: line {at + 2}: ")
        return
      }

      _ = absent.remove(position)
    }

    if absent.is_empty() {
      expect result == CommandResult { stdout: score_rows(test_name, rows).stdout }
    } else {
      expect result.exit_code == 1 and result.stdout == ""
      expect result.stderr.contains("missing {absent.size} tray")
      expect original[1..].any(
        row => absent.has(copy row[1..row.size - 1]) and result.stderr.contains("taster {row[0]},")
      )
    }
  })
}

test "a check needs a sheet, a seed and a size, and no count" with scenarios {
  (arguments, message) = each(
    ("a.csv --tasters 9", "to check a sheet, give both --seed and --tasters"),
    ("a.csv --seed 7", "to check a sheet, give both --seed and --tasters"),
    ("--right 3 --tasters 9 --seed 7", "--seed needs a sheet to check"),
    ("--tasters 9 --seed 7", "give either a sheet, or both --right and --tasters"),
    ("a.csv --right 3 --tasters 9", "give either a sheet, or both --right and --tasters"),
    ("a.csv --right 3 --tasters 9 --seed 7", "give either a sheet, or both --right and --tasters"),
  )
  with_tool(() => {
    expect run_command("score triangle {limits} {arguments}") == refused(message)
  })
}

test "a checked sheet may have moved rows, names, notes and a taster who didn't come"
    with scenarios {
  text = """
    notes;taster;order;cup1;cup2;cup3;cup4;answer
    ;Khadija;ABAB;136;631;259;533;136+259
    ;Amina;AABB;587;758;945;893;587+758
    ;Nadia;ABBA;926;482;420;720;
    ;Salma;ABBA;240;221;255;687;240+221
    ;Driss;BABA;178;224;841;986;178+841
    ;Youssef;BBAA;506;605;332;521;506+605
    ;Omar;BAAB;700;353;775;218;700+218
    """
  with_tool(() => {
    write_file("sheet.csv", text)
    expect run_command("score tetrad {limits} sheet.csv --seed 7 --tasters 7") == printed("""
      Tetrad test: sort four cups into two pairs. A guess is right 1 time in 3.
      Right answers: 5 of 6

      Evidence of a difference: yes
        If nobody could tell, the chance of 5 or more right
        would be 1.79%, which is within your limit of 5%.
      Evidence of similarity: no
        If 30% of people could tell, the chance of 5 or fewer right
        would be 97.7%, which is over your limit of 10%.

      Conclusion: different
        Some people can tell the oils apart.

      Left out: 1 taster with no answer.
        That's only fair if they didn't taste. Anyone who tasted has to answer, even by guessing.
      """)
  })
}

test "a checked sheet is refused by its first bad row, of whichever kind" with scenarios {
  (rows, message) = each(
    (
      "3,A:AB,193,463,193\n4,A:BA,885,155,155",
      "line 5: this tray is on the sheet more often than it was printed, {doubt}",
    ),
    (
      "3,B:AB,193,463,\n3,A:AB,193,463,193",
      "line 4: no tray was printed with this order and these codes, {doubt}",
    ),
    (
      "2,B:AB,193,463,\n3,B:AB,193,463,193",
      "line 4: this taster is also on line 3, and may only taste once without --rounds",
    ),
    (
      "3, a:ab ,193\u{200f}, 463,",
      "the sheet is missing 1 tray, which was printed for taster 4, {doubt}",
    ),
  )
  text = "{header}1,B:BA,982,991,982\n2,A:BA,885,155,155\n{rows}\n"
  with_tool(() => {
    expect run_command("score duo-trio {limits} - --seed 7 --tasters 4", input: text)
      == sheet_refused(message)
  })
}

test "no command takes a panel of more than 20000" with scenarios {
  command = each(
    "orders triangle --seed 7",
    "plan triangle {limits}",
    "score triangle {limits} --right 19",
    "score triangle {limits} a.csv --seed 7",
  )
  tasters = each("20001", "10000000", "100000000000", "100000000000000000000")
  with_tool(() => {
    expect run_command("{command} --tasters {tasters}") == refused(bad_size)
  })
}

test "a search that finds no panel gives up, and suggests looser limits" with scenarios {
  with_tool(() => {
    expect run_command("plan triangle --false-alarm 5% --miss 10% --noticers 0.3%")
      == CommandResult {
        exit_code: 2,
        stderr: "tasters: no panel of up to 20000 meets both limits, so try looser ones: "
          + "a larger --noticers, --false-alarm or --miss\n",
      }
  })
}

test "a sheet of more than 20000 tasters is refused, even if few of them answered" with scenarios {
  var text = "{header}1,A:AB,101,202,101\n"
  for taster in 2..=20_001 { text.add("{taster},A:AB,101,202,\n") }
  with_tool(() => {
    expect run_command(
      "score duo-trio {limits} - {each("", "--seed 7 --tasters 20000")}",
      input: text,
    ) == sheet_refused("line 20002: a sheet can't have more than 20000 tasters")
  })
}

test "the list of larger sizes stops at 20000" with scenarios {
  with_tool(() => {
    expect run_command("plan triangle {limits} --tasters 19997") == printed("""
      Triangle test: pick the odd cup from three. A guess is right 1 time in 3.

      A panel of 19997 meets both limits.
        6776 or more right means different. 6775 or fewer means similar enough.
        If nobody can tell, the chance of a false alarm
        is 4.99%, which is within your limit of 5%.
        If 30% of people can tell, the chance of missing it
        is under 0.01%, which is within your limit of 10%.

      Larger sizes up to 20000 that meet both limits: 19998, 19999, 20000
      """)
    expect run_command("plan triangle {limits} --tasters 20000").stdout
      .ends_with("is under 0.01%, which is within your limit of 10%.\n")
  })
}

test "plan finds the smallest panel for several rounds" with scenarios {
  with_tool(() => {
    expect run_command("plan triangle {limits} --rounds 6") == printed("""
      Triangle test: pick the odd cup from three. A guess is right 1 time in 3.

      The smallest panel that meets both limits is 15.
        Each tastes 6 rounds, which makes 90 trays.
        38 or more right means different. 37 or fewer means similar enough.
        If nobody can tell, the chance of a false alarm
        is 4.87%, which is within your limit of 5%.
        If 30% of people can tell, the chance of missing it
        is 9.5%, which is within your limit of 10%.

      Larger sizes up to 25 that meet both limits: 16, 17, 18, 19, 20, 21, 22, 23, 24, 25
      """)
  })
}

test "plan checks a size over several rounds, and lists larger ones up to 100" with scenarios {
  (arguments, expected) = each(
    (
      "--tasters 12 --rounds 5",
      "A panel of 12 can't meet both limits.\n  Each tastes 5 rounds, which makes 60 trays.\n  27 or more right means different. The tasting may",
    ),
    ("--tasters 12 --rounds 5", "is 18.7%, which is over your limit of 10%."),
    ("--tasters 1 --rounds 2", "No score from so few tasters would mean different."),
    ("--tasters 1 --rounds 3", "3 or more right means different."),
    ("--tasters 98 --rounds 2", "Larger sizes up to 100 that meet both limits: 99, 100\n"),
  )
  with_tool(() => {
    expect run_command("plan triangle {limits} {arguments}").stdout.contains(expected)
  })
}

test "a search over several rounds stops at 100 tasters" with scenarios {
  with_tool(() => {
    expect run_command("plan triangle {limits} --tasters 100 --rounds 2").stdout
      .ends_with("which is within your limit of 10%.\n")
    result = run_command("plan triangle --false-alarm 5% --miss 10% --noticers 10% --rounds 2")
    expect result.exit_code == 2 and result.stdout == ""
    expect result.stderr.contains("no panel of up to 100 meets both limits")
  })
}

const commands: List<Text> = [
  "plan triangle {limits}",
  "orders triangle --seed 7",
  "score triangle {limits} --right 5",
]

test "no command takes more than 25 rounds, or more than 100 tasters for several" with scenarios {
  command = each(commands)
  with_tool(() => {
    for tasters in [0, 101, 20_001] {
      expect run_command("{command} --tasters {tasters} --rounds 2")
        == refused("--tasters: must be at least 1, and at most 100")
    }

    for rounds in ["0", "26", "-1", "2.5", "many"] {
      result = run_command("{command} --tasters 12 --rounds {rounds}")
      expect result.exit_code == 2 and result.stdout == "" and result.stderr.contains("--rounds")
    }
  })
}

test "one round changes nothing" with scenarios {
  command = "{each(commands)} --tasters {each(12, 101, 20_001)}"
  with_tool(() => {
    expect run_command("{command} --rounds 1") == run_command(command)
  })
}

test "plan finds the fewest rounds for a panel" with scenarios {
  with_tool(() => {
    expect run_command("plan triangle {limits} --tasters 12 --rounds fewest") == printed("""
      Fewest rounds: 11

      Triangle test: pick the odd cup from three. A guess is right 1 time in 3.

      A panel of 12 meets both limits.
        Each tastes 11 rounds, which makes 132 trays.
        54 or more right means different. 53 or fewer means similar enough.
        If nobody can tell, the chance of a false alarm
        is 4.13%, which is within your limit of 5%.
        If 30% of people can tell, the chance of missing it
        is 8.61%, which is within your limit of 10%.

      Larger sizes up to 22 that meet both limits: 13, 14, 15, 16, 17, 18, 19, 20, 21, 22
      """)
  })
}

test "the fewest rounds may be 1, or as many as 25" with scenarios {
  (arguments, rounds) = each(
    ("triangle {limits} --tasters 100", 1),
    // A guesser gets 25 of 25 in a duo-trio 0.00000298% of the time.
    ("duo-trio --alpha 0.000003% --beta 1% --pd 100% --tasters 1", 25),
  )
  with_tool(() => {
    expect run_command("plan {arguments} --rounds fewest").stdout
      == "Fewest rounds: {rounds}\n\n{run_command("plan {arguments} --rounds {rounds}").stdout}"
  })
}

test "if no number of rounds will do, plan suggests more tasters" with scenarios {
  with_tool(() => {
    expect run_command("plan triangle {limits} --tasters 6 --rounds fewest") == CommandResult {
      exit_code: 2,
      stderr: "tasters: a panel of 6 can't meet both limits in up to 25 rounds, so try more tasters, "
        + "or looser limits: a larger --noticers, --false-alarm or --miss\n",
    }
  })
}

test "the fewest rounds are only found for a given panel of up to 100" with scenarios {
  with_tool(() => {
    expect run_command("plan triangle {limits} --rounds fewest")
      == refused("--rounds fewest needs --tasters")
    expect run_command("plan triangle {limits} --rounds fewest --tasters {each(0, 101)}")
      == refused("--tasters: must be at least 1, and at most 100")
  })
}

test "orders prints a sheet round by round, and says to keep the number of rounds" with scenarios {
  with_tool(() => {
    result = run_command("orders duo-trio --tasters 3 --rounds 2 --seed 7")
    expect result.exit_code == 0
    expect result.stdout == """
      taster,round,order,cup1,cup2,answer
      1,1,B:BA,154,194,
      2,1,A:BA,463,237,
      3,1,A:AB,587,758,
      1,2,B:AB,945,892,
      2,2,A:AB,506,605,
      3,2,A:BA,331,520,

      """
    expect result.stderr.contains(
      "Keep these values for score, which checks the sheet with them: --seed 7 --tasters 3 --rounds 2\n"
    )
    expect run_command("orders duo-trio --tasters 3 --rounds fewest").exit_code == 2
  })
}

test "five trays each from 12 tasters are weaker evidence than one each from 60" with scenarios {
  with_tool(() => {
    expect run_command("score triangle {limits} --right 26 --tasters 60").stdout
      .contains("would be 7.75%")
    expect run_command("score triangle {limits} --right 26 --tasters 12 --rounds 5") == printed("""
      Triangle test: pick the odd cup from three. A guess is right 1 time in 3.
      Right answers: 26 of 60, from 12 tasters

      Evidence of a difference: no
        If nobody could tell, the chance of 26 or more right
        would be 6.81%, which is over your limit of 5%.
      Evidence of similarity: no
        If 30% of people could tell, the chance of 26 or fewer right
        would be 18.7%, which is over your limit of 10%.

      Conclusion: undecided
        No difference was shown, but that doesn't show that the oils are alike.
      """)
  })
}

test "a count over several rounds may be as high as the number of trays" with scenarios {
  with_tool(() => {
    command = "score triangle {limits} --tasters 1"
    expect run_command("{command} --rounds 3 --right 3").stdout
      .contains("Right answers: 3 of 3, from 1 taster\n")
    expect run_command("{command} --rounds 3 --right 4")
      == refused("--right is more than --tasters times --rounds")
    expect run_command("{command} --rounds fewest --right 1").exit_code == 2
  })
}

test "a sheet of several rounds is scored by the trays that each taster answered" with scenarios {
  text = """
    taster,round,order,cup1,cup2,cup3,answer
    Amina,1,AAB,604,331,520,520
    AMINA,2,BAB,178,224,841,178
    Amina,3,AAB,143,769,838,143
    Driss,1,BBA,240,221,255,240
    Driss,2,ABB,985,926,483,
    Driss,3,BBA,795,716,662,795
    Nadia,1,ABA,631,258,532,631
    Nadia,2,BAB,603,259,699,603
    Nadia,3,ABB,562,821,927,821
    Omar,1,BAA,774,216,138,
    Omar,2,ABA,984,898,295,
    Omar,3,AAB,653,840,192,
    Salma,1,ABB,686,701,354,701
    Salma,2,BAA,418,719,928,418
    Salma,3,ABA,856,342,971,342
    """
  with_tool(() => {
    write_file("sheet.csv", text)
    expect run_command(
      "score triangle --alpha 5% --beta 10% --pd 50% sheet.csv --seed 7 --tasters 5 --rounds 3"
    )
      == printed("""
        Triangle test: pick the odd cup from three. A guess is right 1 time in 3.
        Right answers: 3 of 11, from 4 tasters

        Evidence of a difference: no
          If nobody could tell, the chance of 3 or more right
          would be 76.59%, which is over your limit of 5%.
        Evidence of similarity: yes
          If 50% of people could tell, the chance of 3 or fewer right
          would be 4.58%, which is within your limit of 10%.

        Conclusion: similar enough
          Fewer than 50% of people can tell the oils apart.

        Left out: 4 trays with no answer.
          That's only fair if they didn't taste. Anyone who tasted has to answer, even by guessing.

        By taster:
          Amina: 1 of 3
          Driss: 0 of 2
          Nadia: 0 of 3
          Omar: 0 of 0
          Salma: 2 of 3
        """)
  })
}

const five_of_six = """
  taster,round,order,cup1,cup2,answer
  Amina,1,B:BA,154,194,154
  Driss,1,A:BA,463,237,463
  Salma,1,A:AB,587,758,587
  Amina,2,B:AB,945,892,945
  Salma,2,A:BA,331,520,331
  """

test "a sheet of several rounds is refused by a bad row, or else a missing tray, or else a gap"
    with scenarios {
  check = "--rounds 2 --seed 7 --tasters 3"
  gap = "Driss has no row for round 2, so a row is missing or a name is misspelled"
  or_else = "or else --rounds, --seed or --tasters is wrong"
  (row, options, message) = each(
    ("Dris,2,A:AB,506,605,506", check, gap),
    ("", "--rounds 2", gap),
    (
      "",
      check,
      "the sheet is missing 1 tray, which was printed for taster 2 in round 2, {or_else}",
    ),
    (
      "Dris,2,A:AB,605,506,506",
      check,
      "line 7: no tray was printed with this order and these codes, {or_else}",
    ),
    (
      "Amina,2,A:AB,506,605,506",
      "--rounds 2",
      "line 7: this taster is also on line 5, and may only taste once in each round",
    ),
    (
      "Driss,2,A:AB,506,605,506",
      "",
      "line 5: this taster is also on line 2, and may only taste once without --rounds",
    ),
  )
  with_tool(() => {
    expect run_command("score duo-trio {limits} - {options}", input: "{five_of_six}\n{row}")
      == sheet_refused(message)
  })
}

test "with booths, plan gives its usual report, and then a panel that fills every sitting"
    with scenarios {
  (arguments, booths, invitation, threshold) = each(
    ("triangle {limits}", 5, "55 tasters, which makes 11 sittings", 25),
    ("tetrad --alpha 5% --beta 20% --pd 50%", 8, "16 tasters, which makes 2 sittings", 9),
    ("duo-trio --alpha 5% --beta 20% --pd 50%", 30, "30 tasters, which makes 1 sitting", 20),
    ("triangle {limits} --rounds 6", 4, "16 tasters, which makes 4 sittings", 41),
    ("triangle --alpha 50% --beta 50% --pd 100%", 1, "1 taster, which makes 1 sitting", 1),
    // Nine sittings would make 54, which breaks the limit on a miss.
    ("triangle {limits}", 6, "60 tasters, which makes 10 sittings", 27),
  )
  with_tool(() => {
    expect run_command("plan {arguments} --booths {booths}") == printed("""
      {run_command("plan {arguments}").stdout}
      For full sittings of {booths}, invite {invitation}.
        {threshold} or more right means different. {threshold - 1} or fewer means similar enough.
      """)
  })
}

test "if no full sittings will do, plan prints no report, and suggests other booths"
    with scenarios {
  // The smallest panel is 90. Two sittings of 60 are too many, and three of 31 break a limit.
  booths = each(60, 31)
  with_tool(() => {
    expect run_command("plan triangle --alpha 5% --beta 10% --pd 17% --rounds 2 --booths {booths}")
      == CommandResult {
        exit_code: 2,
        stderr: "tasters: no panel of up to 100 fills sittings of {booths} and meets both limits, "
          + "so try another --booths, or looser limits: a larger --noticers, --false-alarm or --miss\n",
      }
  })
}

test "booths don't change the refusal of limits that no panel meets" with scenarios {
  command = "plan triangle --false-alarm 5% --miss 10% --noticers 10% --rounds 2"
  with_tool(() => {
    expect run_command("{command} --booths 5") == run_command(command)
  })
}

test "booths are from 1 to 100, and only for a plan that finds its own size" with scenarios {
  with_tool(() => {
    for options in ["--tasters 55", "--tasters 0", "--tasters 12 --rounds fewest"] {
      expect run_command("plan triangle {limits} {options} --booths 5")
        == refused("--booths can't be used with --tasters")
    }

    expect run_command("plan triangle {limits} --rounds fewest --booths 5")
      == refused("--rounds fewest needs --tasters")
    for booths in ["0", "101", "-1", "2.5", "many", "100000000000000000000"] {
      result = run_command("plan triangle {limits} --booths {booths}")
      expect result.exit_code == 2 and result.stdout == "" and result.stderr.contains("--booths")
    }

    for command in ["orders triangle", "score triangle {limits} --right 5"] {
      result = run_command("{command} --tasters 12 --booths 4")
      expect result.exit_code == 2 and result.stderr.contains("unknown option --booths")
    }
  })
}

const too_low = """
  Caution: even guessers would score this low less than 1 time in 100.
    Check the instructions, the pouring and the sheet before you rely on it.
  """

test "a score far below guessing keeps its conclusion, and gets a caution" with scenarios {
  (arguments, caution) = each(
    ("duo-trio --right 0 --tasters 40", "\n{too_low}\n"),
    // Guessers get 9 or fewer 0.64% of the time, and 10 or fewer 1.53%.
    ("triangle --right 9 --tasters 53", "\n{too_low}\n"),
    ("triangle --right 10 --tasters 53", ""),
  )
  with_tool(() => {
    result = run_command("score {arguments} {limits}")
    expect result.exit_code == 0 and result.stderr == ""
    expect result.stdout.ends_with(
      "Conclusion: similar enough\n  Fewer than 30% of people can tell the oils apart.\n{caution}"
    )
  })
}

test "the caution about a low score comes before a sheet's other remarks" with scenarios {
  text = """
    taster,round,order,cup1,cup2,answer
    Amina,1,B:BA,236,587,587
    Driss,1,A:BA,758,945,945
    Salma,1,A:AB,892,506,506
    Karim,1,B:AB,604,331,604
    Amina,2,A:AB,519,241,241
    Driss,2,A:BA,220,255,220
    Salma,2,B:AB,686,701,686
    Karim,2,B:BA,352,774,774
    Amina,3,A:BA,215,137,215
    Driss,3,B:AB,631,258,631
    Salma,3,B:BA,531,179,179
    Karim,3,A:AB,223,841,
    """
  with_tool(() => {
    expect run_command("score duo-trio {limits} - --seed 7 --tasters 4 --rounds 3", input: text)
      == printed("""
        Duo-trio test: match one of two cups to a reference. A guess is right 1 time in 2.
        Right answers: 1 of 11, from 4 tasters

        Evidence of a difference: no
          If nobody could tell, the chance of 1 or more right
          would be 99.96%, which is over your limit of 5%.
        Evidence of similarity: yes
          If 30% of people could tell, the chance of 1 or fewer right
          would be 0.15%, which is within your limit of 10%.

        Conclusion: similar enough
          Fewer than 30% of people can tell the oils apart.

        {too_low}

        Left out: 1 tray with no answer.
          That's only fair if they didn't taste. Anyone who tasted has to answer, even by guessing.

        By taster:
          Amina: 0 of 3
          Driss: 1 of 3
          Salma: 0 of 3
          Karim: 0 of 2
        """)
  })
}

test "whatever the limits and rounds, just the scores that guessers seldom sink to get a caution" (
  question: Question,
  tasters: Between<4, 12>,
  rounds: Between<1, 4>,
) with scenarios {
  Question { method, false_alarm, miss, noticers } = question
  command = "score {method.name.replace("_", "-")} --tasters {tasters} --rounds {rounds} "
    + "--alpha {false_alarm}% --beta {miss}% --pd {noticers}%"
  with_tool(() => {
    for right in 0..=tasters * rounds / 2 {
      result = run_command("{command} --right {right}")
      expect result.exit_code == 0
      expect result.stdout.count(too_low) == Int(question.needs_caution(tasters * rounds, right))
    }
  })
}

test "the caution about a low score follows any conclusion" with scenarios {
  (risks, conclusion) =
    each(("--alpha 99.9% --beta 10%", "different"), ("--alpha 5% --beta 0.000001%", "undecided"))
  with_tool(() => {
    output = run_command("score triangle {risks} --pd 30% --right 9 --tasters 53").stdout
    expect output.contains("\nConclusion: {conclusion}\n") and output.ends_with("\n\n{too_low}\n")
  })
}

test "ditto marks don't hide a taster if the line between them ends in a lone CR" with scenarios {
  text = "taster,order,cup1,cup2,cup3,answer,notes\n1,AAB,885,155,195,195,bitter\n"
    + "2,BBA,463,237,588,588,\"\r3,ABB,758,945,893,945,\"\n4,BAA,506,605,332,506,\n"
  with_tool(() => {
    expect run_command("score triangle {limits} -", input: text) == sheet_refused(
      "line 3: a quote isn't closed on this line, so another taster's row is inside its cell"
    )
  })
}

test "a name with a curly apostrophe isn't another taster" with scenarios {
  text = """
    taster,order,cup1,cup2,cup3,answer
    M'hamed,AAB,885,155,195,195
    M\u{2019}hamed,BBA,463,237,588,588
    Amina,ABB,758,945,893,758
    """
  with_tool(() => {
    expect run_command("score triangle {limits} - --seed 7 --tasters 3", input: text)
      == sheet_refused(
        "line 3: this taster is also on line 2, and may only taste once without --rounds"
      )
  })
}

test "names that look alike share their rounds, and are spelled as in their first rows"
    with scenarios {
  text = """
    taster,round,order,cup1,cup2,cup3,answer
    M\u{2019}hamed,1,AAB,587,758,945,945
    Fatima-Zahra,1,BBA,892,506,605,892
    محمد,1,ABB,331,520,242,331
    كريم,1,BAA,220,255,686,255
    M\u{2bc}hamed,2,ABA,700,353,775,353
    Fatima\u{2011}Zahra,2,BAB,215,137,632,137
    محم\u{640}د,2,ABB,257,532,180,532
    \u{6a9}ر\u{6cc}م,2,BAA,223,841,986,841
    """
  with_tool(() => {
    expect run_command("score triangle {limits} - --seed 7 --tasters 4 --rounds 2", input: text)
      == printed("""
        Triangle test: pick the odd cup from three. A guess is right 1 time in 3.
        Right answers: 4 of 8, from 4 tasters

        Evidence of a difference: no
          If nobody could tell, the chance of 4 or more right
          would be 25.87%, which is over your limit of 5%.
        Evidence of similarity: no
          If 30% of people could tell, the chance of 4 or fewer right
          would be 55.13%, which is over your limit of 10%.

        Conclusion: undecided
          No difference was shown, but that doesn't show that the oils are alike.

        By taster:
          M\u{2019}hamed: 2 of 2
          Fatima-Zahra: 1 of 2
          محمد: 1 of 2
          كريم: 0 of 2
        """)
  })
}

test "a search over several rounds that gives up suggests other rounds before looser limits"
    with scenarios {
  command = "plan triangle --false-alarm 5% --miss 10% --noticers 15%"
  with_tool(() => {
    expect run_command("{command} --rounds 2") == CommandResult {
      exit_code: 2,
      stderr: "tasters: no panel of up to 100 meets both limits, so try another number of --rounds, "
        + "or looser limits: a larger --noticers, --false-alarm or --miss\n",
    }

    expect run_command("{command} --rounds 3").stdout.contains("meets both limits is 82.")
  })
}

test "a risk of 0 isn't told that 100% would do" with scenarios {
  with_tool(() => {
    range = "must be above 0% and below 100%, written as 2.5% or 0.025, to at most 14 places"
    expect run_command("plan triangle --false-alarm 0 --miss 10% --noticers 30%")
      == refused("--false-alarm {range}")
    expect run_command("plan triangle --false-alarm 5% --miss 0 --noticers 30%")
      == refused("--miss {range}")
  })
}

test "a size that's too large for an Int is told the largest panel for its rounds" with scenarios {
  with_tool(() => {
    expect run_command("plan triangle {limits} --rounds 3 --tasters 99999999999999999999999")
      == refused("--tasters: must be at least 1, and at most 100")
  })
}

test "a search that gives up suggests other rounds exactly when it had several" with scenarios {
  set_time_limit(120s)
  (rounds, booths) = (each(1, 2, 3, 25), each("", "--booths 5"))
  with_tool(() => {
    result = run_command("plan triangle --alpha 5% --beta 10% --pd 1% --rounds {rounds} {booths}")
    (advice, looser) = result.stderr.cut_text("looser")
    expect result.exit_code == 2 and looser is not none
    expect advice.contains("--rounds") == (rounds > 1)
  })
}

test "a limit's refusal allows 100% exactly when the option does" with scenarios {
  command = each("plan triangle --tasters 9", "score triangle --right 3 --tasters 9")
  (option, others) = each(
    ("--false-alarm", "--miss 10% --noticers 30%"),
    ("--alpha", "--miss 10% --noticers 30%"),
    ("--miss", "--false-alarm 5% --noticers 30%"),
    ("--beta", "--false-alarm 5% --noticers 30%"),
    ("--noticers", "--false-alarm 5% --miss 10%"),
  )
  with_tool(() => {
    whole = run_command("{command} {others} {option} 100%")
    is_allowed = whole.exit_code == 0
    expect is_allowed or whole.stderr.contains("below 100%")
    for value in ["0", "0%", "-5%", "100.01%", "1", "5", "2,5%", "many", "0.000000000000015%"] {
      result = run_command("{command} {others} {option} {value}")
      expect result.exit_code == 2
      expect result.stderr.contains("at most 100%") == is_allowed
      expect result.stderr.contains("below 100%") == not is_allowed
    }
  })
}

test "a size that's refused is told the largest panel that the same command takes" with scenarios {
  (command, rounds) = each(
    ("plan triangle {limits}", each("1", "2", "25", "fewest")),
    ("orders triangle --seed 7", each("1", "2", "25")),
    ("score triangle {limits} --right 5", each("1", "2", "25")),
    ("score triangle {limits} a.csv --seed 7", each("1", "2", "25")),
  )
  largest = if rounds == "1" { 20_000 } else { 100 }
  with_tool(() => {
    for digits in [6, 18, 19, 20, 40, 5000] {
      for size in ["9".repeat(digits), "+{"9".repeat(digits)}", "-{"9".repeat(digits)}"] {
        for options in [
          "--tasters {size} --rounds {rounds}",
          "--rounds {rounds} --tasters={size}",
        ] {
          expect run_command("{command} {options}")
            == refused("--tasters: must be at least 1, and at most {largest}")
        }
      }
    }
  })
}

test "a size has to be an integer" with scenarios {
  size = each("many", "2.5", "1e2", "+", "+-5", "99999999999999999999999x")
  with_tool(() => {
    expect run_command("{each(commands)} --tasters {size}")
      == refused("--tasters has to be an integer")
  })
}

test "the help says that --right is only for a tasting with no round left out" with scenarios {
  with_tool(() => {
    help = run_command("score --help").stdout.lines()
    expect help.any(
      line => line.starts_with("  --right N ")
        and line.contains("only for when each taster answered every round")
    )
  })
}
