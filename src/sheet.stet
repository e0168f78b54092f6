// Reads a serving sheet that has been filled in.
import csv
import system { no_limit }
import unicode
import ./checklist { Checklist, has_printed_trays }
import ./damage
import ./design { Rounds }
import ./grid { Line }
import ./layout { columns, cup_columns }
import ./marking { Row, Trial }
import ./method { Method }
import ./mistake { Mistake }
import ./panel { max_tasters }
import ./printing
import ./serving
import ./spelling
import ./verdict { Score }

part proofs/sheet

// One person's part in a tasting.
pub data Taster { name: Text, answered: Size = 0, right: Size = 0 }

// `tasters` is in the order of their first rows, and its keys are the rows' `name_key`.
pub data Results { trials: List<Trial>, unanswered: Size, tasters: Map<Text, Taster> }

// How many trays each taster answered, for those who answered any.
pub fn Results.trays(self) -> List<Size> {
  claim result == without_zeros(@tasters.values().map(taster => taster.answered))
  claim result.sum() == @tasters.values().sum(taster => taster.answered)

  @tasters.values().map(taster => taster.answered).filter(count => count > 0)
}

pub fn Results.score(self) -> Score {
  Score { trays: @trays(), right: @trials.count(trial => trial.is_right) }
}

// False if dropouts or a sheet made by hand left some orders with more answers than others.
pub fn Results.is_balanced(self, method: Method) -> Bool {
  claim result == serving.is_balanced(method.orders(), @trials.map(trial => trial.order))

  orders = method.orders()
  uses = orders.map(order => @trials.count(trial => trial.order == order))
  prove every at, order in orders {
    uses[at] == @trials.map(trial => trial.order).count_of(order)
  }

  uses.all(one => uses.all(other => one <= other + 1))
}

// The rows of a sheet that aren't empty, read all at once and not checked.
pub fn rows_in(method: Method, text: Str, rounds: Rounds = 1) -> List<Row> {
  separator = grid.find_separator(text, columns(method, rounds))
  table = csv.rows(text, separator).filter(cells => grid.is_filled(cells))
  header = table.first() else return []
  names = grid.column_names(header)
  table[1..].map(cells => tidy_row(method, rounds, names, cells))
}

// The rows that `orders` prints, read just as those of a filled sheet are.
pub fn printed_rows(method: Method, tasters: Size, seed: u64, rounds: Rounds) -> List<Row> {
  rows_in(method, printing.write(method, tasters, seed, rounds), rounds) catch _ {
    panic("a printed sheet is valid CSV")
  }
}

// True if the row is for one of the tasting's rounds.
spec fn has_known_round(row: Row, rounds: Int) -> Bool {
  row.round is some(round) and 1 <= round <= rounds
}

// True if every row is clear, and no two are for the same taster and round.
pub spec fn can_be_trusted(method: Method, rounds: Int, rows: [Row]) -> Bool {
  every row in rows { row.is_clear(method) and has_known_round(row, rounds) }
    and every later in 0..rows.size {
      every earlier in 0..later {
        rows[earlier].name_key != rows[later].name_key or rows[earlier].round != rows[later].round
      }
    }
}

spec fn has_rounds(taster: Text, rounds: Int, rows: [Row]) -> Bool {
  every round in 1..=rounds {
    any row in rows { row.name_key == taster and row.round == round }
  }
}

// True if everyone on the sheet has a row for every round.
pub spec fn is_complete(rounds: Int, rows: [Row]) -> Bool {
  every row in rows { has_rounds(row.name_key, rounds, rows) }
}

// Everyone on the sheet, once each, in the order of their first rows.
spec fn tasters_in(rows: [Row]) -> [Text] {
  claim every taster: Text {
    result.has(taster) == any row in rows { row.name_key == taster }
  }

  last = rows.last() else return []
  earlier = tasters_in(rows[..rows.size - 1])
  if earlier.has(last.name_key) { earlier } else { earlier + [last.name_key] }
}

spec fn answers_from(taster: Text, rows: [Row]) -> Int {
  rows.count(row => row.name_key == taster and row.is_answered())
}

spec fn right_from(method: Method, taster: Text, rows: [Row]) -> Int {
  rows.count(row => row.name_key == taster and row.is_right(method))
}

spec fn without_zeros(counts: [Int]) -> [Int] { counts.filter(count => count != 0) }

// True if `trays` has how many rows each taster answered, for those who answered any.
pub spec fn has_trays_of(trays: [Size], rows: [Row]) -> Bool {
  trays == without_zeros(tasters_in(rows).map(taster => answers_from(taster, rows)))
}

// True if each row is counted once: as right, as wrong or as unanswered, and for its own taster.
pub spec fn Results.counts(self, method: Method, rows: [Row]) -> Bool {
  @trials.map(trial => trial.order.spelling())
      == rows.filter(row => row.is_answered()).map(row => copy row.order.bytes)
    and @trials.size == rows.count(row => row.is_answered())
    and @trials.count(trial => trial.is_right) == rows.count(row => row.is_right(method))
    and @unanswered == rows.size - @trials.size
    and @tasters.keys() == tasters_in(rows)
    and @tasters.values().sum(taster => taster.answered) == @trials.size
    and every key, taster in @tasters { taster.counts(method, key, rows) }
}

spec fn Taster.counts(self, method: Method, key: Text, rows: [Row]) -> Bool {
  @answered == answers_from(key, rows) and @right == right_from(method, key, rows)
}

// Reads a sheet that has been filled in. One mistake refuses all of it, since skipping a row or
// guessing at it could change the conclusion. If the rows that were printed are given, the sheet
// must have just their trays.
pub fn read(
  method: Method,
  text: Str,
  take printed: List<Row>? = none,
  rounds: Rounds = 1,
) -> Results {
  // `rows_in` fails on broken CSV, so the next claim would say nothing about that.
  claim if succeeds {
    csv.is_table(
      csv.without_bom(text, true),
      grid.find_separator(text, columns(method, rounds)),
      no_limit,
    )
  }

  claim if succeeds and rows_in(method, text, rounds) returns rows {
    can_be_trusted(method, rounds, rows)
      and is_complete(rounds, rows)
      and result.counts(method, rows)
      and has_trays_of(result.trays(), rows)
  }

  spec largest = if rounds == 1 { 20_000 } else { 100 }
  claim if succeeds {
    result.tasters.size <= largest and result.trials.size + result.unanswered <= largest * rounds
  }

  // A sheet is scored only if it has the printed trays, and then it's never refused over them.
  claim if printed is some(original) and rows_in(method, text, rounds) returns rows {
    if has_printed_trays(rows, original) { never (fails :wrong_trays(_)) } else { fails }
  }

  damage.check_zero_bytes(text)
  separator = grid.find_separator(text, columns(method, rounds))
  lines = grid.filled_lines(text, separator) catch e {
    fail Mistake.on_line(e.line, :broken_csv(e.kind))
  }

  damage.check_quotes(method, rounds, lines, separator)
  header = lines.first() else Line { number: 1, cells: [] }
  names = grid.column_names(header.cells)
  check_columns(method, rounds, names, header.number)
  damage.check_header_end(method, rounds, header, separator)
  most = max_tasters(rounds)
  if lines[1..].get(most * rounds) is some(extra) {
    fail Mistake.on_line(extra.number, :too_many_rows)
  }

  var register = Register(method, rounds), to_find = printed.map(rows => Checklist(rows))
  spec all_rows = lines[1..].map(line => tidy_row(method, rounds, names, line.cells))
  prove if rows_in(method, text, rounds) returns rows { rows == all_rows }
  for at, line in lines[1..] {
    invariant register.method == method and register.rounds == rounds
    invariant register.rows
      == lines[1..][..at].map(done => tidy_row(method, rounds, names, done.cells))
    invariant to_find?.printed == printed
    invariant if to_find is some(trays) { trays.ticked == register.rows }

    if line.cells.size != names.size { fail Mistake.on_line(line.number, :wrong_cell_count) }

    row = tidy_row(method, rounds, names, line.cells)
    register.add(row, line.number)
    if edit to_find is some(trays) {
      prove register.rows == all_rows[..at + 1]
      proof checklist.first_rows_fit(all_rows, at + 1, trays.printed)
      trays.tick(row, line.number)
    }
  }

  if to_find is some(trays) {
    trays.finish(row => register.lines.has((row.name_key, row.round)))
  }

  register.check_for_gaps()
  proof trays_are_the_rows(register.results, method, register.rows)
  proof few_rows_mean_few_tasters(rounds, register.rows, register.results.tasters.keys())

  prove if rows_in(method, text, rounds) returns rows { rows == register.rows }
  register.results
}

// Each column that's read has to be there just once. The others may have any names.
fn check_columns(method: Method, rounds: Rounds, names: [Text], line: Int) {
  for column in columns(method, rounds) {
    match names.count(name => name == column) {
      0 => fail Mistake.on_line(line, :missing_column(column))
      1 => {}
      else => fail Mistake.on_line(line, :repeated_column(column))
    }
  }
}

// The rows that have been counted so far.
type Register {
  method: Method,
  rounds: Rounds,
  results: Results,
  lines: Map<(Text, Int?), Int>,  // The line for each taster and round.
  rows: ProofOnly<List<Row>>,
}
  claim can_be_trusted(@method, @rounds, @rows)
  claim @results.counts(@method, @rows)
  claim @lines.keys() == @rows.map(row => (row.name_key, row.round))

fn Register.new(method: Method, rounds: Rounds) -> Register {
  Register {
    method,
    rounds,
    results: Results { trials: [], unanswered: 0, tasters: Map() },
    lines: Map(),
    rows: proof_only([]),
  }
}

fn Register.add(edit self, row: Row, line: Int) {
  spec is_new = every earlier in (old @rows) {
    earlier.name_key != row.name_key or earlier.round != row.round
  }

  claim succeeds == (row.is_clear(@method) and has_known_round(row, @rounds) and is_new)
  claim if succeeds {
    @rows == old @rows + [row] and @method == old @method and @rounds == old @rounds
  }

  if not (row.round is some(round) and 1 <= round <= @rounds) {
    fail Mistake.on_line(line, :unknown_round)
  }

  if @lines.get((row.name_key, row.round)) is some(first) {
    fail Mistake.on_line(line, :repeated_taster(first))
  }

  marked = row.mark(@method) catch flaw { fail Mistake.on_line(line, :unclear_row(flaw, row)) }

  proof one_more_row(@method, @rows, row)
  edit taster = @results.tasters.get_or_insert(row.name_key, Taster { name: row.name })
  match take marked {
    some(trial) => {
      taster.answered += 1
      taster.right += Int(trial.is_right)
      @results.trials.push(trial)
    }
    none => @results.unanswered += 1
  }

  @lines[(row.name_key, row.round)] = line
  @rows = proof_only(@rows + [row])
}

// Without this check, a misspelled name would count as another person.
fn Register.check_for_gaps(self) {
  claim succeeds == is_complete(@rounds, @rows)

  for key, taster in @results.tasters {
    invariant every done, _ in @results.tasters {
      _rest.has(done) or has_rounds(done, @rounds, @rows)
    }

    for round in 1..@rounds + 1 {
      invariant has_rounds(key, round - 1, @rows)

      proof a_line_is_a_row(self, key, round)
      if not @lines.has((key, round)) { fail Mistake.missing_round(taster.name, round) }
    }
  }

  prove every key, _ in @results.tasters { has_rounds(key, @rounds, @rows) }
  prove every row in @rows { @results.tasters.has(row.name_key) } by {
    prove tasters_in(@rows).has(row.name_key)
    prove @results.tasters.keys().has(row.name_key)
  }
}

// Picks out a row's cells, as a person would read them.
fn tidy_row(method: Method, rounds: Rounds, names: [Text], cells: [Text]) -> Row {
  answer = cell(names, cells, "answer")
  name = cell(names, cells, "taster")
  Row {
    name_key: spelling.name_key(name),
    name,
    round: if rounds == 1 { 1 } else { plain_number(cell(names, cells, "round")) },
    order: cell(names, cells, "order").upper_ascii(),
    codes: cup_columns(method).map(column => cell(names, cells, column)),
    picks: if answer.is_empty() {
      []
    } else {
      answer.split('+').map(code => copy unicode.trim(code))
    },
  }
}

// Reads a number only as `orders` would print it, so not as 01 or +1.
fn plain_number(text: Str) -> Int? {
  number = try text.to_int()
  if "{number}" == text { number } else { none }
}

fn cell(names: [Text], cells: [Text], column: Str) -> Text {
  grid.as_seen(cells[names.find(column) else panic("the header has been checked")])
}
