import random { Rng }
import ./results { Results }
import ./sample_sheets {
  Response, filled_rows, mistake_in, one_of, plain_header, plain_row, read_unchecked, saved,
  sheet_for, sheet_of_rounds, with_shuffled_columns,
}
import ./verdict { Score }

const separators: List<Str> = [",", ";", "\t", "|"]

const line_endings: List<Text> = [
  "\n",
  "\r\n",
  "\r",
  "\n\r",
  "\r\r\n",
  "\u{b}",
  "\u{c}",
  "\u{85}",
  "\u{2028}",
  "\u{2029}",
]

// A filled sheet with a blank column added and its columns shuffled, and what it should come to.
data Undamaged { method: Method, rows: List<List<Text>>, results: Results }

fn Undamaged.new(method: Method, responses: [Response], seed: u64, edit rng: Rng) -> Undamaged {
  plain = filled_rows(method, responses, seed).map(row => row + [""])
  Undamaged {
    method,
    rows: with_shuffled_columns(plain, edit rng),
    results: read_unchecked(method, saved(plain, ',')),
  }
}

// A damaged copy may be refused, but if it's read, it has to give the same results.
fn Undamaged.expect_no_loss(self, damaged: Str) {
  results = read_unchecked(@method, damaged) catch _ { return }
  expect results == @results
}

// Stray quotes

test "ditto marks in the notes don't make tasters vanish" {
  text = """
    {plain_header},notes
    1,A:AB,101,202,101,bitter
    2,A:BA,101,202,202,"
    3,B:AB,101,202,202,
    4,B:BA,101,202,101,"
    """
  expect mistake_in(:duo_trio, text)
    == "line 3: a quote isn't closed on this line, so another taster's row is inside its cell"
}

expect mistake_in(:duo_trio, sheet_for("\"", "\"")).starts_with("line 2: a quote isn't closed")

test "ditto marks for names don't hide a round" {
  expect mistake_in(:duo_trio, sheet_of_rounds(["\",1", "\",2"]), rounds: 2)
    .starts_with("line 2: a quote isn't closed")
}

test "wherever quotes are typed, a sheet is either refused or has all of its answers counted" (
  method: Method,
  responses: List<Response>,
  seed: u64,
) {
  var rng = random.new(seed)
  sheet = Undamaged(method, responses, seed, edit rng)
  var rows = copy sheet.rows
  for _ in 0..=rng.below(2) {
    (opening, closing, column) =
      (rng.below(rows.size), rng.below(rows.size), rng.below(rows[0].size))
    rows[opening][column].insert(0, "\"")
    rows[closing][column].add("\"")
  }

  (separator, line_end) = (one_of(separators, edit rng), each("\n", "\r\n"))
  sheet.expect_no_loss(rows.map(row => row.join(separator)).join(line_end))
}

test "a note of several lines is accepted, even if it mentions an order" {
  note = each("bitter, green, almond,\nartichoke, tomato, pepper", "served late,\nA:AB")
  text = "{plain_header},notes\n{plain_row},\"{note}\"\n"
  expect read_unchecked(:duo_trio, text).score() == Score.full(1, 1)
}

test "a heading may have several lines" {
  text = "{plain_header},\"tasting{each(line_endings)}notes\"\n{plain_row},bitter\n"
  expect read_unchecked(:duo_trio, text).score() == Score.full(1, 1)
}

// Line endings

test "however each line ends, a sheet is either refused or has all of its answers counted" (
  method: Method,
  responses: [Response; 4],
  seed: u64,
) {
  var rng = random.new(seed)
  sheet = Undamaged(method, responses, seed, edit rng)
  separator = one_of(separators, edit rng)

  // The lines from `first` up to `last` have the odd ending, and quotes may join them into one.
  first = rng.below(sheet.rows.size - 1)
  last = first + 1 + rng.below(sheet.rows.size - 1 - first)
  (usual, odd) = (one_of(["\n", "\r\n"], edit rng), each(line_endings))
  for quoted in 0..=sheet.rows[0].size {
    var text = ""
    for at, row in sheet.rows {
      var cells = copy row
      if quoted < cells.size and at == first { cells[quoted].insert(0, "\"") }
      if quoted < cells.size and at == last { cells[quoted].add("\"") }
      text.add("{cells.join(separator)}{if first <= at < last { odd } else { usual }}")
    }

    sheet.expect_no_loss(text)
  }
}

test "line endings that CSV doesn't know can't join all of the rows in groups" (
  method: Method,
  responses: [Response; 5],
  seed: u64,
) {
  plain = filled_rows(method, responses, seed)
  lines = plain.map(row => "{row.join(",")},notes")
  (odd, group_size) = (each("\u{b}", "\u{c}", "\u{85}", "\u{2028}", "\u{2029}"), each(2, 3, 6))
  text = lines.chunks(group_size).map(group => group.join(odd)).join("\n")
  expect mistake_in(method, text)
    == "line 1: a taster's row has run into the header, so save the sheet with LF or CR LF line endings"
}

test "whether a note is taken for a row doesn't depend on how its lines end" (seed: u64) {
  var rng = random.new(seed), note = ""
  for _ in 0..rng.below(12) {
    note.add(one_of(["A:AB,", "A:AB\n", "amer,", ",", "\n"], edit rng))
  }

  ending = each(line_endings.filter(one => one.char_count() == 1 or one == "\r\n"))
  sheet = "{plain_header},notes\n{plain_row},"
  expect mistake_in(:duo_trio, "{sheet}\"{note.replace("\n", ending)}\"")
    == mistake_in(:duo_trio, "{sheet}\"{note}\"")
}

// Damaged bytes

test "a sheet with any stretch wiped to zero bytes is refused, by the line where that starts" {
  text = "{plain_header}\n{plain_row}\n2,B:AB,303,404,404\n"
  start = each(0..text.size)
  end = min(start + each(1, 19, text.size), text.size)
  wiped = "{text[..start]}{"\u{0}".repeat(end - start)}{text[end..]}"
  expect mistake_in(:duo_trio, wiped).starts_with("line {text[..start].count("\n") + 1}: ")
}

test "a damaged sheet is read or refused, and never gains a taster" (position: u16, byte: u8?) {
  var bytes = copy "{plain_header}\n{plain_row}\n2,B:AB,303,404,\n".bytes
  at = Int(position) % bytes.size
  if byte is some(damage) { bytes[at] = damage } else { bytes.truncate(at) }
  results = read_unchecked(:duo_trio, bytes.utf8_lossy()) catch _ { return }
  expect results.trials.size + results.unanswered <= 2
}
