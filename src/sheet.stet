// Reads a serving sheet that has been filled in.
import csv
import system { no_limit }
import unicode
import ./checklist { Checklist, has_printed_trays }
import ./counting { can_be_trusted, has_trays_of, is_complete }
import ./damage
import ./design { Rounds }
import ./grid { Line }
import ./layout { columns, cup_columns }
import ./marking { Row }
import ./method { Method }
import ./mistake { Mistake }
import ./panel { largest_panel, max_tasters }
import ./printing
import ./register { Register }
import ./results { Results }
import ./spelling

// Reads a sheet that has been filled in. One mistake refuses all of it, since skipping a row or
// guessing at it could change the conclusion. If the rows that were printed are given, the sheet
// must have just their trays.
pub fn read(method: Method, text: Str, take printed: List<Row>?, rounds: Rounds) -> Results {
  // `rows_in` fails on broken CSV, so the next claim would say nothing about that.
  claim if succeeds {
    csv.is_table(
      csv.without_bom(text, true),
      grid.find_separator(text, columns(method, rounds)),
      no_limit,
    )
  }

  claim if succeeds and rows_in(method, text, rounds) returns rows {
    can_be_trusted(method, rounds, rows)
      and is_complete(rounds, rows)
      and result.counts(method, rows)
      and has_trays_of(result.trays(), rows)
  }

  spec largest = largest_panel(rounds)
  claim if succeeds {
    result.tasters.size <= largest and result.trials.size + result.unanswered <= largest * rounds
  }

  // A sheet is scored only if it has the printed trays, and then it's never refused over them.
  claim if printed is some(original) and rows_in(method, text, rounds) returns rows {
    if has_printed_trays(rows, original) { never (fails :wrong_trays(_)) } else { fails }
  }

  table = split_sheet(method, rounds, text)
  register = count_rows(method, rounds, table, printed)
  register.finish()
}

// The names of a sheet's columns, and the lines below its header that aren't empty.
data Table { names: List<Text>, lines: List<Line> }

// Makes the checks that are about the sheet as a whole, before any row is marked.
fn split_sheet(method: Method, rounds: Rounds, text: Str) -> Table {
  claim never (fails :wrong_trays(_))
  claim if succeeds {
    csv.is_table(
      csv.without_bom(text, true),
      grid.find_separator(text, columns(method, rounds)),
      no_limit,
    )
  }

  claim if succeeds { result.lines.size <= max_tasters(rounds) * rounds }
  claim if succeeds and rows_in(method, text, rounds) returns rows {
    rows == result.lines.map(line => tidy_row(method, rounds, result.names, line.cells))
  }

  damage.check_zero_bytes(text)
  separator = grid.find_separator(text, columns(method, rounds))
  var lines = grid.filled_lines(text, separator) catch e {
    fail Mistake.on_line(e.line, :broken_csv(e.kind))
  }

  damage.check_quotes(method, rounds, lines, separator)
  header = if lines.is_empty() { Line { number: 1, cells: [] } } else { lines.remove(0) }
  names = grid.column_names(header.cells)
  check_columns(method, rounds, names, header.number)
  damage.check_header_end(method, rounds, header, separator)
  if lines.get(max_tasters(rounds) * rounds) is some(extra) {
    fail Mistake.on_line(extra.number, :too_many_rows)
  }

  Table { names, lines }
}

// Each column that's read has to be there just once. The others may have any names.
fn check_columns(method: Method, rounds: Rounds, names: [Text], line: Int) {
  for column in columns(method, rounds) {
    match names.count(name => name == column) {
      0 => fail Mistake.on_line(line, :missing_column(column))
      1 => {}
      else => fail Mistake.on_line(line, :repeated_column(column))
    }
  }
}

// Each row is counted and then ticked off, so that the first bad one is refused, whichever kind of
// mistake it has.
fn count_rows(method: Method, rounds: Rounds, table: Table, take printed: List<Row>?) -> Register {
  spec rows = table.lines.map(line => tidy_row(method, rounds, table.names, line.cells))
  claim if succeeds {
    result.method == method and result.rounds == rounds and result.rows == rows
  }

  claim if printed is some(original) {
    if has_printed_trays(rows, original) { never (fails :wrong_trays(_)) } else { fails }
  }

  var register = Register(method, rounds), to_find = printed.map(all => Checklist(all))
  for at, line in table.lines {
    // Every line so far has been counted, and ticked off if there is a checklist.
    invariant register.rows == rows[..at]
    invariant to_find?.printed == printed
    invariant if to_find is some(trays) { trays.ticked == register.rows }

    if line.cells.size != table.names.size { fail Mistake.on_line(line.number, :wrong_cell_count) }

    row = tidy_row(method, rounds, table.names, line.cells)
    register.add(row, line.number)
    if edit to_find is some(trays) {
      proof checklist.first_rows_fit(rows, at + 1, trays.printed)
      trays.tick(row, line.number)
    }
  }

  if to_find is some(trays) { trays.finish(row => register.has_row_like(row)) }
  register
}

// The rows of a sheet that aren't empty, read all at once and not checked.
pub fn rows_in(method: Method, text: Str, rounds: Rounds) -> List<Row> {
  separator = grid.find_separator(text, columns(method, rounds))
  table = csv.rows(text, separator).filter(cells => grid.is_filled(cells))
  header = table.first() else return []
  names = grid.column_names(header)
  table[1..].map(cells => tidy_row(method, rounds, names, cells))
}

// The rows that `orders` prints, read just as those of a filled sheet are.
pub fn printed_rows(method: Method, tasters: Size, seed: u64, rounds: Rounds) -> List<Row> {
  rows_in(method, printing.write(method, tasters, seed, rounds), rounds) catch _ {
    panic("a printed sheet is valid CSV")
  }
}

// Picks out a row's cells, as a person would read them.
fn tidy_row(method: Method, rounds: Rounds, names: [Text], cells: [Text]) -> Row {
  answer = cell(names, cells, "answer")
  name = cell(names, cells, "taster")
  Row {
    name_key: spelling.name_key(name),
    name,
    round: if rounds == 1 { 1 } else { plain_number(cell(names, cells, "round")) },
    order: cell(names, cells, "order").upper_ascii(),
    codes: cup_columns(method).map(column => cell(names, cells, column)),
    picks: if answer.is_empty() {
      []
    } else {
      answer.split('+').map(code => copy unicode.trim(code))
    },
  }
}

fn cell(names: [Text], cells: [Text], column: Str) -> Text {
  grid.as_seen(cells[names.find(column) else panic("the header has been checked")])
}

// Reads a number only as `orders` would print it, so not as 01 or +1.
fn plain_number(text: Str) -> Int? {
  number = try text.to_int()
  if "{number}" == text { number } else { none }
}
