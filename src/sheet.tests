import csv
import random { Rng }
import ./printing { write }
import ./results { Taster }
import ./verdict { Score }
import ./samples { Between }

test "a sheet has balanced orders, and different three-digit codes for each taster's cups" (
  method: Method,
  tasters: u8,
  seed: u64,
) {
  rows = csv.rows(write(method, tasters, seed, 1), ',')
  expect rows.size == Int(tasters) + 1
  for at, row in rows[1..] {
    expect row.size == method.cup_count + 3 and row[0] == "{at + 1}" and row.last() == ""
    codes = row[2..row.size - 1]
    expect Set.of(codes).size == codes.size
    expect codes.all(code => code.to_int() is some(number) and 100 <= number <= 999)
  }

  orders = method.orders()
  for order in orders {
    uses = rows.count(row => row[1] == order.text())
    expect Int(tasters) / orders.size <= uses <= Int(tasters).ceil_div(orders.size)
  }
}

test "a taster who goes by the cups' codes does no better or worse than a guess" {
  method = each(Method.all)
  var rows = csv.rows(write(method, 3000, 1, 1), ',')
  by_last_digit = each(false, true)
  for edit row in rows[1..] {
    last = row.size - 1
    codes = row[2..last].sorted_by(code => if by_last_digit { code[2] } else { code[0] })
    row[last] = codes[..method.pick_count].join("+")
  }

  // This allows about four standard deviations.
  right = read_unchecked(method, saved(rows, ',')).score().right
  expect (right - 3000 / method.guess().whole).abs() <= 100
}

// Reads a sheet without checking it against a printed one.
fn read_unchecked(method: Method, text: Str, rounds: Rounds = 1) -> Results {
  read(method, text, none, rounds)
}

type Response = right | wrong | absent

// Answers as a taster would who knows which oil is in each cup, going by the order's letters alone.
fn respond(order: Str, codes: [Text], response: Response) -> Text {
  if response == :absent { return "" }
  letters = order.bytes.last_items(codes.size)
  if codes.size == 4 {
    partner = [1, 2, 3].first_where(at => (letters[at] == letters[0]) == (response == :right))
    return "{codes[partner else panic("there are two of each")]}+{codes[0]}"
  }

  wanted = if codes.size == 2 { order[0] } else if order.count("A") == 1 { 'A' } else { 'B' }
  codes[
    letters.find_where(letter => (letter == wanted) == (response == :right))
      else panic("both oils are served")
  ]
}

fn filled_rows(method: Method, responses: [Response], seed: u64) -> List<List<Text>> {
  var rows = csv.rows(write(method, responses.size, seed, 1), ',')
  for at, response in responses {
    edit row = rows[at + 1]
    last = row.size - 1
    row[last] = respond(row[1], row[2..last], response)
  }

  rows
}

test "a filled sheet scores as it was answered" (
  method: Method,
  responses: List<Response>,
  seed: u64,
) {
  text = filled_rows(method, responses, seed).map(row => row.join(",")).join("\n")

  // The claim on `read` would say nothing about a sheet that `rows_in` couldn't read.
  expect rows_in(method, text, 1).size == responses.size

  results = read_unchecked(method, text)
  answered = responses.filter(response => response != :absent)
  expect results.trials.map(trial => trial.is_right) == answered.map(response => response == :right)
  expect results.unanswered == responses.size - answered.size
}

test "a sheet may have been through a spreadsheet" {
  text = "\u{feff}Answer ;Taster;Order;Cup1;Cup2;Cup3;Cup4;Notes\r\n"
    + "404 + 303;Amina;aabb;101;202;303;404;\"bitter; green\"\r\n"
    + ";;;;;;;\r\n"
    + "101+202;يوسف;ABAB;101;202;303;404;\r\n"
  expect read_unchecked(:tetrad, text).score() == Score.full(2, 1)

  codes: List<Text> = ["101", "202", "303", "404"]
  expect rows_in(:tetrad, text, 1) == [
    Row { name: "Amina", name_key: "amina", round: 1, order: "AABB", codes, picks: ["404", "303"] },
    Row { name: "يوسف", name_key: "يوسف", round: 1, order: "ABAB", codes, picks: ["101", "202"] },
  ]
}

test "columns are found by name, wherever they've been moved" (seed: u64) {
  table = csv.rows(
    """
      taster,order,cup1,cup2,cup3,answer,notes
      Amina,AAB,101,202,303,303,101
      Omar, aba ,101, 202 ,303, 202 ,
      Salma,ABB,101,202,303,202,101
      Idris,BAB,101,202,303, ,202
      """,
    ',',
  )
  var rng = random.new(seed), moved = List.filled_by(table[0].size, at => at)
  rng.shuffle(edit moved)
  separator = each(",", ";", "\t", "|")
  results =
    read_unchecked(:triangle, table.map(row => moved.map(at => row[at]).join(separator)).join("\n"))
  expect results.trials.map(trial => trial.is_right) == [true, true, false]
  expect results.unanswered == 1
}

const plain_header = "taster,order,cup1,cup2,answer"
const plain_row = "1,A:AB,101,202,101"

test "an empty row is skipped, wherever it is and however many cells it has" {
  text = each(
    "{plain_header}\n{plain_row}\n \n",
    "{plain_header}\n,,\n{plain_row}\n",
    ",,,,\n{plain_header}\n{plain_row}\n",
  )
  expect read_unchecked(:duo_trio, text).score() == Score.full(1, 1)
}

test "what's in an added column isn't taken for the separator" {
  text = "{plain_header},amer;piquant;fruité;vert;mûr;rance\n{plain_row},amer;vert\n"
  expect read_unchecked(:duo_trio, text).score() == Score.full(1, 1)
}

test "added columns may share a name" {
  text = "{plain_header},notes,notes\n{plain_row},bitter,green\n"
  expect read_unchecked(:duo_trio, text).score() == Score.full(1, 1)
}

fn saved(rows: [List<Text>], separator: csv.Separator) -> Text {
  var writer = csv.Writer.for_programs(separator)
  for row in rows { writer.write_row(row) }
  writer.take_text()
}

fn one_of(texts: [Str], edit rng: Rng) -> Text { texts[rng.below(texts.size)] }

fn tasting_note(edit rng: Rng) -> Text {
  word = one_of(["amer, ", "amer;", "amer|", "amer\t", "\"amer\"", "amer,\n"], edit rng)
  word.repeat(rng.below(10))
}

test "added columns, empty rows and the separator make no difference to what's read" (
  method: Method,
  responses: List<Response>,
  seed: u64,
) {
  plain = filled_rows(method, responses, seed)
  var rng = random.new(seed), rows = copy plain
  for _ in 0..rng.below(4) {
    column = rng.below(rows[0].size + 1)
    for edit row in rows { row.insert(column, tasting_note(edit rng)) }
  }

  for _ in 0..rng.below(4) {
    empty = List.filled_by(rng.below(12) + 1, _ => one_of(["", " ", "\u{a0}"], edit rng))
    rows.insert(rng.below(rows.size + 1), empty)
  }

  expect read_unchecked(method, saved(rows, each(',', ';', '\t', '|')))
    == read_unchecked(method, saved(plain, ','))
}

fn mistake_in(method: Method, text: Str, rounds: Rounds = 1) -> Text {
  _ = read_unchecked(method, text, rounds) catch e { return e.message(method, rounds) }
  "none"
}

test "a row that can't be trusted is refused, with its line" {
  bad_answer = "the answer must be the code of the odd cup, from 101 202 303"
  (row, message) = each(
    ("Omar,AAB,101,202,303,330", bad_answer),
    ("Omar,AAB,101,202,303,3", bad_answer),
    ("Omar,AAB,101,202,303,101+303", bad_answer),
    ("Omar,AAA,101,202,303,303", "the order must be one of AAB ABA ABB BAA BAB BBA"),
    ("Omar,AAB,101,303,303,303", "each cup needs a code of its own"),
    ("Omar,AAB,101,,303,303", "each cup needs a code of its own"),
    (",AAB,101,202,303,303", "the taster is blank"),
    (
      " AMINA,AAB,101,202,303,303",
      "this taster is also on line 2, and may only taste once without --rounds",
    ),
  )
  text = "taster,order,cup1,cup2,cup3,answer\nAmina,ABA,404,505,606,505\n{row}\n"
  expect mistake_in(:triangle, text) == "line 3: {message}"
}

test "ditto marks in the notes don't make tasters vanish" {
  text = """
    {plain_header},notes
    1,A:AB,101,202,101,bitter
    2,A:BA,101,202,202,"
    3,B:AB,101,202,202,
    4,B:BA,101,202,101,"
    """
  expect mistake_in(:duo_trio, text)
    == "line 3: a quote isn't closed on this line, so another taster's row is inside its cell"
}

expect mistake_in(:duo_trio, sheet_for("\"", "\"")).starts_with("line 2: a quote isn't closed")

test "wherever quotes are typed, a sheet is either refused or has all of its answers counted" (
  method: Method,
  responses: List<Response>,
  seed: u64,
) {
  plain = filled_rows(method, responses, seed).map(row => row + [""])
  var rng = random.new(seed), moved = List.filled_by(plain[0].size, at => at)
  rng.shuffle(edit moved)
  var rows = plain.map(row => moved.map(at => copy row[at]))
  for _ in 0..=rng.below(2) {
    (opening, closing, column) = (rng.below(rows.size), rng.below(rows.size), rng.below(moved.size))
    rows[opening][column].insert(0, "\"")
    rows[closing][column].add("\"")
  }

  (separator, line_end) = (one_of([",", ";", "\t", "|"], edit rng), each("\n", "\r\n"))
  results = read_unchecked(method, rows.map(row => row.join(separator)).join(line_end)) catch _ {
    return
  }

  expect results == read_unchecked(method, saved(plain, ','))
}

const line_endings: List<Text> = [
  "\n",
  "\r\n",
  "\r",
  "\n\r",
  "\r\r\n",
  "\u{b}",
  "\u{c}",
  "\u{85}",
  "\u{2028}",
  "\u{2029}",
]

test "however each line ends, a sheet is either refused or has all of its answers counted" (
  method: Method,
  responses: [Response; 4],
  seed: u64,
) {
  plain = filled_rows(method, responses, seed).map(row => row + [""])
  var rng = random.new(seed), moved = List.filled_by(plain[0].size, at => at)
  rng.shuffle(edit moved)
  separator = one_of([",", ";", "\t", "|"], edit rng)

  // The lines from `first` up to `last` have the odd ending, and quotes may join them into one.
  first = rng.below(plain.size - 1)
  last = first + 1 + rng.below(plain.size - 1 - first)
  (usual, odd) = (one_of(["\n", "\r\n"], edit rng), each(line_endings))
  for quoted in 0..=moved.size {
    var text = ""
    for at, row in plain {
      var cells = moved.map(column => copy row[column])
      if quoted < cells.size and at == first { cells[quoted].insert(0, "\"") }
      if quoted < cells.size and at == last { cells[quoted].add("\"") }
      text.add("{cells.join(separator)}{if first <= at < last { odd } else { usual }}")
    }

    results = read_unchecked(method, text) catch _ { continue }
    expect results == read_unchecked(method, saved(plain, ','))
  }
}

test "line endings that CSV doesn't know can't join all of the rows in groups" (
  method: Method,
  responses: [Response; 5],
  seed: u64,
) {
  plain = filled_rows(method, responses, seed)
  lines = plain.map(row => "{row.join(",")},notes")
  (odd, group_size) = (each("\u{b}", "\u{c}", "\u{85}", "\u{2028}", "\u{2029}"), each(2, 3, 6))
  text = lines.chunks(group_size).map(group => group.join(odd)).join("\n")
  expect mistake_in(method, text)
    == "line 1: a taster's row has run into the header, so save the sheet with LF or CR LF line endings"
}

test "a heading may have several lines" {
  text = "{plain_header},\"tasting{each(line_endings)}notes\"\n{plain_row},bitter\n"
  expect read_unchecked(:duo_trio, text).score() == Score.full(1, 1)
}

test "whether a note is taken for a row doesn't depend on how its lines end" (seed: u64) {
  var rng = random.new(seed), note = ""
  for _ in 0..rng.below(12) {
    note.add(one_of(["A:AB,", "A:AB\n", "amer,", ",", "\n"], edit rng))
  }

  ending = each(line_endings.filter(one => one.char_count() == 1 or one == "\r\n"))
  sheet = "{plain_header},notes\n{plain_row},"
  expect mistake_in(:duo_trio, "{sheet}\"{note.replace("\n", ending)}\"")
    == mistake_in(:duo_trio, "{sheet}\"{note}\"")
}

test "a note of several lines is accepted, even if it mentions an order" {
  note = each("bitter, green, almond,\nartichoke, tomato, pepper", "served late,\nA:AB")
  text = "{plain_header},notes\n{plain_row},\"{note}\"\n"
  expect read_unchecked(:duo_trio, text).score() == Score.full(1, 1)
}

fn sheet_for(first: Str, second: Str) -> Text {
  "taster,order,cup1,cup2,answer\n{first},A:AB,101,202,101\n{second},B:AB,303,404,404\n"
}

test "a taster can't count twice through a difference that nobody can see" {
  (first, second) = each(
    ("يوسف", "يوسف\u{200f}"),
    ("7", "\u{200e} 7"),
    ("Amina B", "Amina\u{a0}B"),
    ("Amina B", "Amina  B"),
    ("Zaïd", "Zai\u{308}d"),
    ("Amina", "Amina\u{7f}"),
    ("علي", "\u{fecb}\u{fee0}\u{fef2}"),  // These are its letters' joined forms, as a PDF has them.
    ("Safia", "Sa\u{fb01}a"),
  )
  expect mistake_in(:duo_trio, sheet_for(first, second))
    == "line 3: this taster is also on line 2, and may only taste once without --rounds"
}

expect mistake_in(:duo_trio, sheet_for("Amina", "\u{200f}")) == "line 3: the taster is blank"
expect mistake_in(:duo_trio, sheet_for("Amina", "\u{640}")) == "line 3: the taster is blank"

test "two cups' codes can't differ only in what nobody can see" {
  expect mistake_in(:duo_trio, "{plain_header}\n1,A:AB,101,101\u{200f},101")
    == "line 2: each cup needs a code of its own"
}

test "a direction mark doesn't spoil a heading, an order, an answer or an empty row" {
  text = "\u{200f}{plain_header}\n1,\u{200e}A:AB,101,202,101\u{200f}\n\u{200f},,,,\n"
  expect read_unchecked(:duo_trio, text).score() == Score.full(1, 1)
}

// What a sheet comes to: its results, or else why it's refused.
type Outcome = scored(Results) | refused(Mistake)

fn outcome(method: Method, rows: [List<Text>]) -> Outcome {
  :scored(read_unchecked(method, saved(rows, ',')) catch e { return :refused(e) })
}

test "an invisible character in any cell changes neither a score nor a refusal" (
  method: Method,
  responses: [Response; 3],
  seed: u64,
) {
  var rng = random.new(seed), rows = filled_rows(method, responses, seed)
  width = rows[0].size
  rows.push(List.filled_by(width, _ => ""))

  // A cell that's copied from above or beside may repeat a taster, a code or a heading.
  (row, column) = (rng.below(rows.size), rng.below(width))
  (up, left) = each((0, 0), (1, 0), (0, 1))
  rows[row][column] = rows[max(row - up, 0)][max(column - left, 0)]

  expected = outcome(method, rows)
  unseen = one_of(
    ["\u{1}", "\u{1f}", "\u{7f}", "\u{ad}", "\u{61c}", "\u{200b}", "\u{200f}", "\u{2067}"],
    edit rng,
  )
  at = rng.below(rows[row][column].size + 1)
  rows[row][column].insert(at, unseen)
  expect outcome(method, rows) == expected
}

test "a taster is the same however Unicode spells their name" (letters: List<u16>) {
  var name = "x"
  for letter in letters {
    // These are the ligatures, and the forms of Hebrew and Arabic letters.
    name.push_char(Char.of(0xfb00 + u32(letter) % 0x400) else panic("it's a character"))
  }

  for form in [unicode.nfc(name), unicode.nfd(name), unicode.nfkc(name), unicode.nfkd(name)] {
    expect spelling.name_key(form) == spelling.name_key(name)
  }
}

// Each list has the ways to write one part of a name. No two lists are for the same part.
const name_parts: List<List<Text>> = [
  ["'", "\u{2018}", "\u{2019}", "\u{2bc}"],
  ["-", "\u{2010}", "\u{2011}", "\u{2013}"],
  ["\u{64a}", "\u{6cc}", "\u{fbfe}"],  // Yeh. The last is the Persian one's joined form.
  ["\u{643}", "\u{6a9}", "\u{fb90}"],  // Kaf, likewise.
  ["\u{626}", "\u{64a}\u{654}", "\u{6cc}\u{654}", "\u{6cc}\u{640}\u{654}"],  // Yeh with a hamza.
  ["a b", "A B", "a \u{640} b"],
  // These look like some of those above, but aren't on the list.
  ["`"],
  ["\u{2bb}"],
  ["\u{201b}"],
  ["\u{2012}"],
  ["\u{2014}"],
  ["\u{2212}"],
  ["\u{649}"],
  ["\u{6af}"],
]

fn spell(parts: [Int], edit rng: Rng) -> Text {
  var name = ""
  for part in parts {
    name.add(name_parts[part][rng.below(name_parts[part].size)])
    name.add("\u{640}".repeat(rng.below(3)))
  }

  name
}

test "two names are one taster's exactly when they differ only in the listed look-alikes" (
  seed: u64,
) {
  var rng = random.new(seed)
  parts = List.filled_by(1 + rng.below(4), _ => rng.below(name_parts.size))
  changed = rng.below(parts.size)
  for replacement in 0..name_parts.size {
    other_parts = parts[..changed] + [replacement] + parts[changed + 1..]
    (first, second) = (spell(parts, edit rng), spell(other_parts, edit rng))
    one_round = sheet_for(first, second)
    two_rounds = sheet_of_rounds(["{first},1", "{second},2"])
    if other_parts == parts {
      expect mistake_in(:duo_trio, one_round).starts_with("line 3: this taster is also on line 2")
      expect read_unchecked(:duo_trio, two_rounds, rounds: 2).tasters.values()
        == [Taster { name: unicode.nfc(first), answered: 2, right: 2 }]
    } else {
      expect read_unchecked(:duo_trio, one_round).score() == Score.full(2, 2)
      expect read_unchecked(:duo_trio, two_rounds, rounds: 2) fails :missing_round(_, 2)
    }
  }
}

test "tasters whose names look different both count" {
  (first, second) = each(
    ("Amina", "Amin A"),
    ("Zaid", "Zaïd"),
    ("يوسف", "يونس"),
    ("1", "01"),
    ("1", "١"),
    ("01", "١"),
  )
  expect read_unchecked(:duo_trio, sheet_for(first, second)).score() == Score.full(2, 2)
}

test "a tetrad's answer is two different cups" {
  answer = each("101", "101+101", "101+", "101+202+303")
  text = "taster,order,cup1,cup2,cup3,cup4,answer\n1,AABB,101,202,303,404,{answer}"
  expect mistake_in(:tetrad, text)
    .starts_with("line 2: the answer must be the codes of either pair")
}

test "a sheet is only read as the test that it's for" {
  (written_for, read_as) = (each(Method.all), each(Method.all))
  expect (mistake_in(read_as, write(written_for, 6, 1, 1)) == "none") == (read_as == written_for)
}

expect mistake_in(:duo_trio, "") == "line 1: there's no column named taster"
expect mistake_in(:duo_trio, "taster,order,cup1,cup2,answer\n1,A:AB,101").starts_with("line 2: ")

test "a column that's missing or repeated is named, whatever the separator" {
  all = columns(:tetrad, 1)
  column = each(all)
  (header, message) = each(
    (all.filter(name => name != column), "there's no column named {column}"),
    (all + [" {column.upper_ascii()}"], "more than one column is named {column}"),
  )
  expect mistake_in(:tetrad, saved([["", ""], header], each(',', ';', '\t', '|')))
    == "line 2: {message}"
}

test "a row with a cell too many is refused, since its answer may be in either" {
  expect mistake_in(:duo_trio, "{plain_header}\n{plain_row},202")
    == "line 2: a row has a different number of cells than the header"
}

test "the rows above some broken CSV aren't scored without the rest" {
  row = each("2,B:AB,303,404,\"404", "2,B:AB,303,404,4\"04", "2,B:AB,303,404,404\r3")
  expect mistake_in(:duo_trio, "{plain_header}\n{plain_row}\n{row}").starts_with("line 3: ")
}

test "a sheet with any stretch wiped to zero bytes is refused, by the line where that starts" {
  text = "{plain_header}\n{plain_row}\n2,B:AB,303,404,404\n"
  start = each(0..text.size)
  end = min(start + each(1, 19, text.size), text.size)
  wiped = "{text[..start]}{"\u{0}".repeat(end - start)}{text[end..]}"
  expect mistake_in(:duo_trio, wiped).starts_with("line {text[..start].count("\n") + 1}: ")
}

test "a damaged sheet is read or refused, and never gains a taster" (position: u16, byte: u8?) {
  var bytes = copy "taster,order,cup1,cup2,answer\n1,A:AB,101,202,101\n2,B:AB,303,404,\n".bytes
  at = Int(position) % bytes.size
  if byte is some(damage) { bytes[at] = damage } else { bytes.truncate(at) }
  results = read_unchecked(:duo_trio, bytes.utf8_lossy()) catch _ { return }
  expect results.trials.size + results.unanswered <= 2
}

test "a tray that was printed twice has to be there twice" {
  twice = "{plain_header}\n{plain_row}\n2,A:AB,101,202,\n"
  printed = rows_in(:duo_trio, twice, 1)
  expect read(:duo_trio, twice, printed, 1).score() == Score.full(1, 1)
  expect read(:duo_trio, "{twice}3,A:AB,101,202,", printed, 1) fails :wrong_trays(
    :once_too_often(4)
  )

  (kept, gone) = each(("1", "2"), ("2", "1"), ("Amina", "1"))
  expect read(:duo_trio, "{plain_header}\n{kept},A:AB,101,202,", printed, 1) fails :wrong_trays(
    :missing(1, row)
  ) and row.name_key == gone
}

test "several rounds have the trays of one large round, and go through the tasters in turn" (
  method: Method,
  tasters: Between<1, 9>,
  rounds: Between<2, 25>,
  seed: u64,
) {
  single = csv.rows(write(method, tasters * rounds, seed, 1), ',')
  var expected: List<List<Text>> = [["taster", "round"] + single[0][1..]]
  for round in 1..=rounds {
    for taster in 1..=tasters {
      expected.push(["{taster}", "{round}"] + single[expected.size][1..])
    }
  }

  expect csv.rows(write(method, tasters, seed, rounds), ',') == expected
}

test "a printed sheet of several rounds passes its check, and each taster gets their own answers" (
  method: Method,
  tasters: Between<1, 9>,
  rounds: Between<2, 25>,
  seed: u64,
) {
  var rng = random.new(seed), rows = csv.rows(write(method, tasters, seed, rounds), ',')
  rng.shuffle(edit rows[1..])
  var expected = Map<Text, Taster>()
  for edit row in rows[1..] {
    key = "guest {row[0]}"
    row[0] = if rng.below(2) == 0 { key } else { key.upper_ascii() }
    response = Response.all[rng.below(3)]
    last = row.size - 1
    row[last] = respond(row[2], row[3..last], response)

    edit taster = expected.get_or_insert(key, Taster { name: row[0] })
    taster.answered += Int(response != :absent)
    taster.right += Int(response == :right)
  }

  text = saved(rows, each(',', ';'))
  results = read(method, text, printed_rows(method, tasters, seed, rounds), rounds)
  expect results.tasters.values() == expected.values()
  expect results.score().trays
    == expected.values().map(taster => taster.answered).filter(count => count > 0)
  expect results.score().right == expected.values().sum(taster => taster.right)
}

// Each entry is a row's taster and round.
fn sheet_of_rounds(entries: [Str]) -> Text {
  "taster,round,order,cup1,cup2,answer\n{entries.map(entry => "{entry},A:AB,101,202,101\n").join("")}"
}

test "a round has to be one of the tasting's, in plain digits" {
  round = each("", "0", "3", "-1", "02", "+2", "2.0", "٢", "two", "99999999999999999999")
  expect mistake_in(:duo_trio, sheet_of_rounds(["Amina,1", "Amina,{round}"]), rounds: 2)
    == "line 3: the round must be a number from 1 to 2, in plain digits"
}

test "a round and a name are read as they look" {
  text = sheet_of_rounds([" Amina\u{a0} B\u{200f}, 2\u{200e}", "amina b,1"])
  expect read_unchecked(:duo_trio, text, rounds: 2).tasters.values()
    == [Taster { name: "Amina B", answered: 2, right: 2 }]
  expect read_unchecked(:duo_trio, "{text}AMINA B,2,A:AB,101,202,", rounds: 2) fails :on_line(4, _)
}

test "the gap that's named is the lowest round of the first taster who has one" {
  text =
    sheet_of_rounds(["Amina,3", "Salma,4", "Driss,2", "SALMA,1", "Amina,1", "Amina,2", "Amina,4"])
  expect read_unchecked(:duo_trio, text, rounds: 4) fails :missing_round("Salma", 2)
}

test "several rounds need one round column, and one round ignores any" {
  expect mistake_in(:duo_trio, "{plain_header}\n{plain_row}", rounds: 2)
    == "line 1: there's no column named round"

  text = "{plain_header},round,Round\n{plain_row},7,late"
  expect mistake_in(:duo_trio, text, rounds: 2) == "line 1: more than one column is named round"

  expect read_unchecked(:duo_trio, text).score() == Score.full(1, 1)
}

test "a sheet of several rounds may have 100 tasters, and no more" {
  entries = List.filled_by(202, at => "{at / 2},{at % 2 + 1}")
  text = sheet_of_rounds(entries[..200].map(entry => entry[..]))
  expect read_unchecked(:duo_trio, text, rounds: 2).score() == Score.full(100, 200, 2)
  expect read_unchecked(
    :duo_trio,
    text.replace("\n7,2", "\nseven,2"),
    rounds: 2,
  ) fails :missing_round("7", 2)

  expect mistake_in(:duo_trio, sheet_of_rounds(entries.map(entry => entry[..])), rounds: 2)
    == "line 202: a sheet can't have more than 100 tasters, which for 2 rounds is 200 rows"
}

test "ditto marks for names don't hide a round" {
  expect mistake_in(:duo_trio, sheet_of_rounds(["\",1", "\",2"]), rounds: 2)
    .starts_with("line 2: a quote isn't closed")
}
