import random { Rng }
import ./results { Taster }
import ./sample_sheets {
  Response, filled_rows, mistake_in, one_of, plain_header, plain_row, read_unchecked, respond,
  saved, sheet_of_rounds, with_shuffled_columns,
}
import ./samples { Between }
import ./verdict { Score }

// Filled sheets

test "a filled sheet scores as it was answered" (
  method: Method,
  responses: List<Response>,
  seed: u64,
) {
  text = filled_rows(method, responses, seed).map(row => row.join(",")).join("\n")

  // The claim on `read` would say nothing about a sheet that `rows_in` couldn't read.
  expect rows_in(method, text, 1).size == responses.size

  results = read_unchecked(method, text)
  answered = responses.filter(response => response != :absent)
  expect results.trials.map(trial => trial.is_right) == answered.map(response => response == :right)
  expect results.unanswered == responses.size - answered.size
}

test "a sheet may have been through a spreadsheet" {
  text = "\u{feff}Answer ;Taster;Order;Cup1;Cup2;Cup3;Cup4;Notes\r\n"
    + "404 + 303;Amina;aabb;101;202;303;404;\"bitter; green\"\r\n"
    + ";;;;;;;\r\n"
    + "101+202;يوسف;ABAB;101;202;303;404;\r\n"
  expect read_unchecked(:tetrad, text).score() == Score.full(2, 1)

  codes: List<Text> = ["101", "202", "303", "404"]
  expect rows_in(:tetrad, text, 1) == [
    Row { name: "Amina", name_key: "amina", round: 1, order: "AABB", codes, picks: ["404", "303"] },
    Row { name: "يوسف", name_key: "يوسف", round: 1, order: "ABAB", codes, picks: ["101", "202"] },
  ]
}

test "a printed sheet of several rounds passes its check, and each taster gets their own answers" (
  method: Method,
  tasters: Between<1, 9>,
  rounds: Between<2, 25>,
  seed: u64,
) {
  var rng = random.new(seed), rows = csv.rows(printing.write(method, tasters, seed, rounds), ',')
  rng.shuffle(edit rows[1..])
  var expected = Map<Text, Taster>()
  for edit row in rows[1..] {
    key = "guest {row[0]}"
    row[0] = if rng.below(2) == 0 { key } else { key.upper_ascii() }
    response = Response.all[rng.below(3)]
    last = row.size - 1
    row[last] = respond(row[2], row[3..last], response)

    edit taster = expected.get_or_insert(key, Taster { name: row[0] })
    taster.answered += Int(response != :absent)
    taster.right += Int(response == :right)
  }

  text = saved(rows, each(',', ';'))
  results = read(method, text, printed_rows(method, tasters, seed, rounds), rounds)
  expect results.tasters.values() == expected.values()
  expect results.score().trays
    == expected.values().map(taster => taster.answered).filter(count => count > 0)
  expect results.score().right == expected.values().sum(taster => taster.right)
}

test "a tray that was printed twice has to be there twice" {
  twice = "{plain_header}\n{plain_row}\n2,A:AB,101,202,\n"
  printed = rows_in(:duo_trio, twice, 1)
  expect read(:duo_trio, twice, printed, 1).score() == Score.full(1, 1)
  expect read(:duo_trio, "{twice}3,A:AB,101,202,", printed, 1) fails :wrong_trays(
    :once_too_often(4)
  )

  (kept, gone) = each(("1", "2"), ("2", "1"), ("Amina", "1"))
  expect read(:duo_trio, "{plain_header}\n{kept},A:AB,101,202,", printed, 1) fails :wrong_trays(
    :missing(1, row)
  ) and row.name_key == gone
}

// Columns, separators and empty rows

test "columns are found by name, wherever they've been moved" (seed: u64) {
  table = csv.rows(
    """
      taster,order,cup1,cup2,cup3,answer,notes
      Amina,AAB,101,202,303,303,101
      Omar, aba ,101, 202 ,303, 202 ,
      Salma,ABB,101,202,303,202,101
      Idris,BAB,101,202,303, ,202
      """,
    ',',
  )
  var rng = random.new(seed)
  rows = with_shuffled_columns(table, edit rng)
  separator = each(",", ";", "\t", "|")
  results = read_unchecked(:triangle, rows.map(row => row.join(separator)).join("\n"))
  expect results.trials.map(trial => trial.is_right) == [true, true, false]
  expect results.unanswered == 1
}

test "an empty row is skipped, wherever it is and however many cells it has" {
  text = each(
    "{plain_header}\n{plain_row}\n \n",
    "{plain_header}\n,,\n{plain_row}\n",
    ",,,,\n{plain_header}\n{plain_row}\n",
  )
  expect read_unchecked(:duo_trio, text).score() == Score.full(1, 1)
}

test "what's in an added column isn't taken for the separator" {
  text = "{plain_header},amer;piquant;fruité;vert;mûr;rance\n{plain_row},amer;vert\n"
  expect read_unchecked(:duo_trio, text).score() == Score.full(1, 1)
}

test "added columns may share a name" {
  text = "{plain_header},notes,notes\n{plain_row},bitter,green\n"
  expect read_unchecked(:duo_trio, text).score() == Score.full(1, 1)
}

fn tasting_note(edit rng: Rng) -> Text {
  word = one_of(["amer, ", "amer;", "amer|", "amer\t", "\"amer\"", "amer,\n"], edit rng)
  word.repeat(rng.below(10))
}

test "added columns, empty rows and the separator make no difference to what's read" (
  method: Method,
  responses: List<Response>,
  seed: u64,
) {
  plain = filled_rows(method, responses, seed)
  var rng = random.new(seed), rows = copy plain
  for _ in 0..rng.below(4) {
    column = rng.below(rows[0].size + 1)
    for edit row in rows { row.insert(column, tasting_note(edit rng)) }
  }

  for _ in 0..rng.below(4) {
    empty = List.filled_by(rng.below(12) + 1, _ => one_of(["", " ", "\u{a0}"], edit rng))
    rows.insert(rng.below(rows.size + 1), empty)
  }

  expect read_unchecked(method, saved(rows, each(',', ';', '\t', '|')))
    == read_unchecked(method, saved(plain, ','))
}

expect mistake_in(:duo_trio, "") == "line 1: there's no column named taster"
expect mistake_in(:duo_trio, "{plain_header}\n1,A:AB,101").starts_with("line 2: ")

test "a column that's missing or repeated is named, whatever the separator" {
  all = columns(:tetrad, 1)
  column = each(all)
  (header, message) = each(
    (all.filter(name => name != column), "there's no column named {column}"),
    (all + [" {column.upper_ascii()}"], "more than one column is named {column}"),
  )
  expect mistake_in(:tetrad, saved([["", ""], header], each(',', ';', '\t', '|')))
    == "line 2: {message}"
}

test "several rounds need one round column, and one round ignores any" {
  expect mistake_in(:duo_trio, "{plain_header}\n{plain_row}", rounds: 2)
    == "line 1: there's no column named round"

  text = "{plain_header},round,Round\n{plain_row},7,late"
  expect mistake_in(:duo_trio, text, rounds: 2) == "line 1: more than one column is named round"

  expect read_unchecked(:duo_trio, text).score() == Score.full(1, 1)
}

// Invisible characters

test "two cups' codes can't differ only in what nobody can see" {
  expect mistake_in(:duo_trio, "{plain_header}\n1,A:AB,101,101\u{200f},101")
    == "line 2: each cup needs a code of its own"
}

test "a direction mark doesn't spoil a heading, an order, an answer or an empty row" {
  text = "\u{200f}{plain_header}\n1,\u{200e}A:AB,101,202,101\u{200f}\n\u{200f},,,,\n"
  expect read_unchecked(:duo_trio, text).score() == Score.full(1, 1)
}

// What a sheet comes to: its results, or else why it's refused.
type Outcome = scored(Results) | refused(Mistake)

fn outcome(method: Method, rows: [List<Text>]) -> Outcome {
  :scored(read_unchecked(method, saved(rows, ',')) catch e { return :refused(e) })
}

test "an invisible character in any cell changes neither a score nor a refusal" (
  method: Method,
  responses: [Response; 3],
  seed: u64,
) {
  var rng = random.new(seed), rows = filled_rows(method, responses, seed)
  width = rows[0].size
  rows.push(List.filled_by(width, _ => ""))

  // A cell that's copied from above or beside may repeat a taster, a code or a heading.
  (row, column) = (rng.below(rows.size), rng.below(width))
  (up, left) = each((0, 0), (1, 0), (0, 1))
  rows[row][column] = rows[max(row - up, 0)][max(column - left, 0)]

  expected = outcome(method, rows)
  unseen = one_of(
    ["\u{1}", "\u{1f}", "\u{7f}", "\u{ad}", "\u{61c}", "\u{200b}", "\u{200f}", "\u{2067}"],
    edit rng,
  )
  at = rng.below(rows[row][column].size + 1)
  rows[row][column].insert(at, unseen)
  expect outcome(method, rows) == expected
}

// Rows that are refused

test "a row that can't be trusted is refused, with its line" {
  bad_answer = "the answer must be the code of the odd cup, from 101 202 303"
  (row, message) = each(
    ("Omar,AAB,101,202,303,330", bad_answer),
    ("Omar,AAB,101,202,303,3", bad_answer),
    ("Omar,AAB,101,202,303,101+303", bad_answer),
    ("Omar,AAA,101,202,303,303", "the order must be one of AAB ABA ABB BAA BAB BBA"),
    ("Omar,AAB,101,303,303,303", "each cup needs a code of its own"),
    ("Omar,AAB,101,,303,303", "each cup needs a code of its own"),
    (",AAB,101,202,303,303", "the taster is blank"),
    (
      " AMINA,AAB,101,202,303,303",
      "this taster is also on line 2, and may only taste once without --rounds",
    ),
  )
  text = "taster,order,cup1,cup2,cup3,answer\nAmina,ABA,404,505,606,505\n{row}\n"
  expect mistake_in(:triangle, text) == "line 3: {message}"
}

test "a tetrad's answer is two different cups" {
  answer = each("101", "101+101", "101+", "101+202+303")
  text = "taster,order,cup1,cup2,cup3,cup4,answer\n1,AABB,101,202,303,404,{answer}"
  expect mistake_in(:tetrad, text)
    .starts_with("line 2: the answer must be the codes of either pair")
}

test "a sheet is only read as the test that it's for" {
  (written_for, read_as) = (each(Method.all), each(Method.all))
  expect (mistake_in(read_as, printing.write(written_for, 6, 1, 1)) == "none")
    == (read_as == written_for)
}

test "a row with a cell too many is refused, since its answer may be in either" {
  expect mistake_in(:duo_trio, "{plain_header}\n{plain_row},202")
    == "line 2: a row has a different number of cells than the header"
}

test "the rows above some broken CSV aren't scored without the rest" {
  row = each("2,B:AB,303,404,\"404", "2,B:AB,303,404,4\"04", "2,B:AB,303,404,404\r3")
  expect mistake_in(:duo_trio, "{plain_header}\n{plain_row}\n{row}").starts_with("line 3: ")
}

test "a sheet of several rounds may have 100 tasters, and no more" {
  entries = List.filled_by(202, at => "{at / 2},{at % 2 + 1}")
  text = sheet_of_rounds(entries[..200].map(entry => entry[..]))
  expect read_unchecked(:duo_trio, text, rounds: 2).score() == Score.full(100, 200, 2)
  expect read_unchecked(
    :duo_trio,
    text.replace("\n7,2", "\nseven,2"),
    rounds: 2,
  ) fails :missing_round("7", 2)

  expect mistake_in(:duo_trio, sheet_of_rounds(entries.map(entry => entry[..])), rounds: 2)
    == "line 202: a sheet can't have more than 100 tasters, which for 2 rounds is 200 rows"
}
