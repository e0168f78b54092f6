// Helpers for making sheets, filling them in and reading them.
import csv
import random { Rng }
import ./design { Rounds }
import ./method { Method }
import ./printing
import ./results { Results }
import ./sheet

pub const plain_header = "taster,order,cup1,cup2,answer"
pub const plain_row = "1,A:AB,101,202,101"

pub fn sheet_for(first: Str, second: Str) -> Text {
  "{plain_header}\n{first},A:AB,101,202,101\n{second},B:AB,303,404,404\n"
}

// Each entry is a row's taster and round.
pub fn sheet_of_rounds(entries: [Str]) -> Text {
  "taster,round,order,cup1,cup2,answer\n{entries.map(entry => "{entry},A:AB,101,202,101\n").join("")}"
}

pub type Response = right | wrong | absent

// Answers as a taster would who knows which oil is in each cup, going by the order's letters alone.
pub fn respond(order: Str, codes: [Text], response: Response) -> Text {
  if response == :absent { return "" }
  letters = order.bytes.last_items(codes.size)
  if codes.size == 4 {
    partner = [1, 2, 3].first_where(at => (letters[at] == letters[0]) == (response == :right))
    return "{codes[partner else panic("there are two of each")]}+{codes[0]}"
  }

  wanted = if codes.size == 2 { order[0] } else if order.count("A") == 1 { 'A' } else { 'B' }
  codes[
    letters.find_where(letter => (letter == wanted) == (response == :right))
      else panic("both oils are served")
  ]
}

pub fn filled_rows(method: Method, responses: [Response], seed: u64) -> List<List<Text>> {
  var rows = csv.rows(printing.write(method, responses.size, seed, 1), ',')
  for at, response in responses {
    edit row = rows[at + 1]
    last = row.size - 1
    row[last] = respond(row[1], row[2..last], response)
  }

  rows
}

pub fn saved(rows: [List<Text>], separator: csv.Separator) -> Text {
  var writer = csv.Writer.for_programs(separator)
  for row in rows { writer.write_row(row) }
  writer.take_text()
}

pub fn one_of(texts: [Str], edit rng: Rng) -> Text { texts[rng.below(texts.size)] }

pub fn with_shuffled_columns(rows: [List<Text>], edit rng: Rng) -> List<List<Text>> {
  var moved = List.filled_by(rows[0].size, at => at)
  rng.shuffle(edit moved)
  rows.map(row => moved.map(at => copy row[at]))
}

// Reads a sheet without checking it against a printed one.
pub fn read_unchecked(method: Method, text: Str, rounds: Rounds = 1) -> Results {
  sheet.read(method, text, none, rounds)
}

pub fn mistake_in(method: Method, text: Str, rounds: Rounds = 1) -> Text {
  _ = read_unchecked(method, text, rounds) catch e { return e.message(method, rounds) }
  "none"
}
