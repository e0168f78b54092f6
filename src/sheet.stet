// Reads a serving sheet that has been filled in.
import csv
import system { no_limit }
import unicode
import ./checklist { Checklist, has_printed_trays }
import ./counting { can_be_trusted, has_trays_of, is_complete }
import ./damage
import ./design { Rounds }
import ./grid { Line }
import ./layout { columns, cup_columns }
import ./marking { Row }
import ./method { Method }
import ./mistake { Mistake }
import ./panel { max_tasters }
import ./printing
import ./register { Register, few_rows_mean_few_tasters, trays_are_the_rows }
import ./results { Results }
import ./spelling

// The rows of a sheet that aren't empty, read all at once and not checked.
pub fn rows_in(method: Method, text: Str, rounds: Rounds = 1) -> List<Row> {
  separator = grid.find_separator(text, columns(method, rounds))
  table = csv.rows(text, separator).filter(cells => grid.is_filled(cells))
  header = table.first() else return []
  names = grid.column_names(header)
  table[1..].map(cells => tidy_row(method, rounds, names, cells))
}

// The rows that `orders` prints, read just as those of a filled sheet are.
pub fn printed_rows(method: Method, tasters: Size, seed: u64, rounds: Rounds) -> List<Row> {
  rows_in(method, printing.write(method, tasters, seed, rounds), rounds) catch _ {
    panic("a printed sheet is valid CSV")
  }
}

// Reads a sheet that has been filled in. One mistake refuses all of it, since skipping a row or
// guessing at it could change the conclusion. If the rows that were printed are given, the sheet
// must have just their trays.
pub fn read(
  method: Method,
  text: Str,
  take printed: List<Row>? = none,
  rounds: Rounds = 1,
) -> Results {
  // `rows_in` fails on broken CSV, so the next claim would say nothing about that.
  claim if succeeds {
    csv.is_table(
      csv.without_bom(text, true),
      grid.find_separator(text, columns(method, rounds)),
      no_limit,
    )
  }

  claim if succeeds and rows_in(method, text, rounds) returns rows {
    can_be_trusted(method, rounds, rows)
      and is_complete(rounds, rows)
      and result.counts(method, rows)
      and has_trays_of(result.trays(), rows)
  }

  spec largest = if rounds == 1 { 20_000 } else { 100 }
  claim if succeeds {
    result.tasters.size <= largest and result.trials.size + result.unanswered <= largest * rounds
  }

  // A sheet is scored only if it has the printed trays, and then it's never refused over them.
  claim if printed is some(original) and rows_in(method, text, rounds) returns rows {
    if has_printed_trays(rows, original) { never (fails :wrong_trays(_)) } else { fails }
  }

  damage.check_zero_bytes(text)
  separator = grid.find_separator(text, columns(method, rounds))
  lines = grid.filled_lines(text, separator) catch e {
    fail Mistake.on_line(e.line, :broken_csv(e.kind))
  }

  damage.check_quotes(method, rounds, lines, separator)
  header = lines.first() else Line { number: 1, cells: [] }
  names = grid.column_names(header.cells)
  check_columns(method, rounds, names, header.number)
  damage.check_header_end(method, rounds, header, separator)
  most = max_tasters(rounds)
  if lines[1..].get(most * rounds) is some(extra) {
    fail Mistake.on_line(extra.number, :too_many_rows)
  }

  var register = Register(method, rounds), to_find = printed.map(rows => Checklist(rows))
  spec all_rows = lines[1..].map(line => tidy_row(method, rounds, names, line.cells))
  prove if rows_in(method, text, rounds) returns rows { rows == all_rows }
  for at, line in lines[1..] {
    invariant register.method == method and register.rounds == rounds
    invariant register.rows
      == lines[1..][..at].map(done => tidy_row(method, rounds, names, done.cells))
    invariant to_find?.printed == printed
    invariant if to_find is some(trays) { trays.ticked == register.rows }

    if line.cells.size != names.size { fail Mistake.on_line(line.number, :wrong_cell_count) }

    row = tidy_row(method, rounds, names, line.cells)
    register.add(row, line.number)
    if edit to_find is some(trays) {
      prove register.rows == all_rows[..at + 1]
      proof checklist.first_rows_fit(all_rows, at + 1, trays.printed)
      trays.tick(row, line.number)
    }
  }

  if to_find is some(trays) { trays.finish(row => register.has_row_like(row)) }

  register.check_for_gaps()
  proof trays_are_the_rows(register.results, method, register.rows)
  proof few_rows_mean_few_tasters(rounds, register.rows, register.results.tasters.keys())

  prove if rows_in(method, text, rounds) returns rows { rows == register.rows }
  register.results
}

// Each column that's read has to be there just once. The others may have any names.
fn check_columns(method: Method, rounds: Rounds, names: [Text], line: Int) {
  for column in columns(method, rounds) {
    match names.count(name => name == column) {
      0 => fail Mistake.on_line(line, :missing_column(column))
      1 => {}
      else => fail Mistake.on_line(line, :repeated_column(column))
    }
  }
}

// Picks out a row's cells, as a person would read them.
fn tidy_row(method: Method, rounds: Rounds, names: [Text], cells: [Text]) -> Row {
  answer = cell(names, cells, "answer")
  name = cell(names, cells, "taster")
  Row {
    name_key: spelling.name_key(name),
    name,
    round: if rounds == 1 { 1 } else { plain_number(cell(names, cells, "round")) },
    order: cell(names, cells, "order").upper_ascii(),
    codes: cup_columns(method).map(column => cell(names, cells, column)),
    picks: if answer.is_empty() {
      []
    } else {
      answer.split('+').map(code => copy unicode.trim(code))
    },
  }
}

// Reads a number only as `orders` would print it, so not as 01 or +1.
fn plain_number(text: Str) -> Int? {
  number = try text.to_int()
  if "{number}" == text { number } else { none }
}

fn cell(names: [Text], cells: [Text], column: Str) -> Text {
  grid.as_seen(cells[names.find(column) else panic("the header has been checked")])
}
