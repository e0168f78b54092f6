// Checking a filled sheet against the one that its seed printed.
import csv
import random { Rng }
import server/scenarios { CommandResult, run_command, write_file }
import ../main { with_tool }
import ../sample_sheets { plain_header }
import ../samples { Between }
import ./expected { limits, printed, sheet_refused }

const doubt = "or else --seed or --tasters is wrong"

fn printed_rows(test_name: Str, tasters: Int, seed: u64) -> List<List<Text>> {
  csv.rows(run_command("orders {test_name} --tasters {tasters} --seed {seed}").stdout, ',')
}

fn score_rows(arguments: Str, rows: [List<Text>]) -> CommandResult {
  run_command("score {arguments} {limits} -", input: rows.map(row => row.join(",")).join("\n"))
}

fn sort_column(edit rows: [List<Text>], column: Int) {
  for at, cell in rows.map(row => copy row[column]).sorted() { rows[at][column] = cell }
}

const four_of_six = """
  taster,order,cup1,cup2,cup3,answer
  1,AAB,885,155,195,195
  2,BBA,463,237,588,463
  3,ABB,758,945,893,758
  4,BAA,506,605,332,605
  """

test "with no seed or size, a sheet is scored, and is said to be unchecked" with scenarios {
  with_tool(() => {
    result = run_command("score triangle {limits} -", input: four_of_six)
    expect result.exit_code == 0
    expect result.stdout == """
      Triangle test: pick the odd cup from three. A guess is right 1 time in 3.
      Right answers: 2 of 4

      Evidence of a difference: no
        If nobody could tell, the chance of 2 or more right
        would be 40.75%, which is over your limit of 5%.
      Evidence of similarity: no
        If 30% of people could tell, the chance of 2 or fewer right
        would be 63.6%, which is over your limit of 10%.

      Conclusion: undecided
        No difference was shown, but that doesn't show that the oils are alike.

      """
    expect result.stderr.contains("wasn't checked")
    expect result.stderr.contains("--seed and --tasters")
  })
}

test "a checked sheet may have moved rows, names, notes and a taster who didn't come"
    with scenarios {
  text = """
    notes;taster;order;cup1;cup2;cup3;cup4;answer
    ;Khadija;ABAB;136;631;259;533;136+259
    ;Amina;AABB;587;758;945;893;587+758
    ;Nadia;ABBA;926;482;420;720;
    ;Salma;ABBA;240;221;255;687;240+221
    ;Driss;BABA;178;224;841;986;178+841
    ;Youssef;BBAA;506;605;332;521;506+605
    ;Omar;BAAB;700;353;775;218;700+218
    """
  with_tool(() => {
    write_file("sheet.csv", text)
    expect run_command("score tetrad {limits} sheet.csv --seed 7 --tasters 7") == printed("""
      Tetrad test: sort four cups into two pairs. A guess is right 1 time in 3.
      Right answers: 5 of 6

      Evidence of a difference: yes
        If nobody could tell, the chance of 5 or more right
        would be 1.79%, which is within your limit of 5%.
      Evidence of similarity: no
        If 30% of people could tell, the chance of 5 or fewer right
        would be 97.7%, which is over your limit of 10%.

      Conclusion: different
        Some people can tell the oils apart.

      Left out: 1 taster with no answer.
        That's only fair if they didn't taste. Anyone who tasted has to answer, even by guessing.
      """)
  })
}

test "deleted rows are noticed" with scenarios {
  with_tool(() => {
    expect run_command("score triangle {limits} - --seed 7 --tasters 6", input: four_of_six)
      == sheet_refused(
        "the sheet is missing 2 trays, including the one printed for taster 5, {doubt}"
      )
  })
}

test "sorting the order column alone doesn't turn different into similar enough" with scenarios {
  with_tool(() => {
    var rows = printed_rows("triangle", 53, 7)
    for edit row in rows[1..] {
      order = row[1]
      odd_cup = order.find(if order.count("A") == 1 { 'A' } else { 'B' }) else panic("it has both")
      row[5] = row[2 + odd_cup]
    }

    arguments = "triangle --seed 7 --tasters 53"
    expect score_rows(arguments, rows).stdout.contains("Right answers: 53 of 53\n")

    sort_column(edit rows[1..], 1)
    expect score_rows("triangle", rows).stdout.contains("Right answers: 16 of 53\n")
    expect score_rows(arguments, rows)
      == sheet_refused("line 3: no tray was printed with this order and these codes, {doubt}")
  })
}

test "a checked sheet is refused by its first bad row, of whichever kind" with scenarios {
  (rows, message) = each(
    (
      "3,A:AB,193,463,193\n4,A:BA,885,155,155",
      "line 5: this tray is on the sheet more often than it was printed, {doubt}",
    ),
    (
      "3,B:AB,193,463,\n3,A:AB,193,463,193",
      "line 4: no tray was printed with this order and these codes, {doubt}",
    ),
    (
      "2,B:AB,193,463,\n3,B:AB,193,463,193",
      "line 4: this taster is also on line 3, and may only taste once without --rounds",
    ),
    (
      "3, a:ab ,193\u{200f}, 463,",
      "the sheet is missing 1 tray, which was printed for taster 4, {doubt}",
    ),
  )
  text = "{plain_header}\n1,B:BA,982,991,982\n2,A:BA,885,155,155\n{rows}\n"
  with_tool(() => {
    expect run_command("score duo-trio {limits} - --seed 7 --tasters 4", input: text)
      == sheet_refused(message)
  })
}

const five_of_six = """
  taster,round,order,cup1,cup2,answer
  Amina,1,B:BA,154,194,154
  Driss,1,A:BA,463,237,463
  Salma,1,A:AB,587,758,587
  Amina,2,B:AB,945,892,945
  Salma,2,A:BA,331,520,331
  """

test "a sheet of several rounds is refused by a bad row, or else a missing tray, or else a gap"
    with scenarios {
  check = "--rounds 2 --seed 7 --tasters 3"
  gap = "Driss has no row for round 2, so a row is missing or a name is misspelled"
  or_else = "or else --rounds, --seed or --tasters is wrong"
  (row, options, message) = each(
    ("Dris,2,A:AB,506,605,506", check, gap),
    ("", "--rounds 2", gap),
    (
      "",
      check,
      "the sheet is missing 1 tray, which was printed for taster 2 in round 2, {or_else}",
    ),
    (
      "Dris,2,A:AB,605,506,506",
      check,
      "line 7: no tray was printed with this order and these codes, {or_else}",
    ),
    (
      "Amina,2,A:AB,506,605,506",
      "--rounds 2",
      "line 7: this taster is also on line 5, and may only taste once in each round",
    ),
    (
      "Driss,2,A:AB,506,605,506",
      "",
      "line 5: this taster is also on line 2, and may only taste once without --rounds",
    ),
  )
  with_tool(() => {
    expect run_command("score duo-trio {limits} - {options}", input: "{five_of_six}\n{row}")
      == sheet_refused(message)
  })
}

type Slip = move_row | delete_row | copy_row | swap_cups | swap_cells | sort_a_column
type Slips = List<Slip> where it.size <= 3

// A tray here is the cells of a row from its order to its last code.
fn Slip.apply(self, edit trays: List<List<Text>>, edit rng: Rng) {
  (row, other_row) = (rng.below(trays.size), rng.below(trays.size))
  width = trays[0].size
  column = rng.below(width)
  match self {
    :move_row => trays.swap(row, other_row)
    :delete_row => _ = trays.remove(row)
    :copy_row => trays.insert(other_row, copy trays[row])
    :swap_cups => trays[row].swap(1 + rng.below(width - 2), width - 1)
    :swap_cells => {
      (one, other) = (copy trays[row][column], copy trays[other_row][column])
      trays[row][column] = other
      trays[other_row][column] = one
    }
    :sort_a_column => sort_column(edit trays, column)
  }
}

test "a checked sheet gets its usual report if it has the printed trays, and otherwise none" (
  tasters: Between<4, 12>,
  seed: u64,
  slips: Slips,
) with scenarios {
  test_name = each("triangle", "tetrad", "duo-trio")
  with_tool(() => {
    original = printed_rows(test_name, tasters, seed)
    printed_trays = original[1..].map(row => copy row[1..row.size - 1])
    var rng = random.new(seed), trays = copy printed_trays, rows: List<List<Text>> = [original[0]]
    for slip in slips { slip.apply(edit trays, edit rng) }
    for at, tray in trays {
      picks = if at % 3 == 2 { 0 } else if test_name == "tetrad" { 2 } else { 1 }
      rows.push(["guest {at}"] + tray + [tray[1..1 + picks].join("+")])
    }

    result = score_rows("{test_name} --seed {seed} --tasters {tasters}", rows)
    var absent = copy printed_trays
    for at, tray in trays {
      position = absent.find(tray) else {
        expect result.exit_code == 1 and result.stdout == ""
        expect result.stderr.starts_with("tasters: line {at + 2}: ")
        return
      }

      _ = absent.remove(position)
    }

    if absent.is_empty() {
      expect result == CommandResult { stdout: score_rows(test_name, rows).stdout }
    } else {
      expect result.exit_code == 1 and result.stdout == ""
      expect result.stderr.contains("missing {absent.size} tray")
      expect original[1..].any(
        row => absent.has(copy row[1..row.size - 1]) and result.stderr.contains("taster {row[0]},")
      )
    }
  })
}
