// The serving sheet: a CSV file with a row for each taster, which says what to pour and has room
// for the answer. Cups have random codes, so that a taster learns nothing from their labels.
import csv
import random
import unicode
import ./method { Answer, Method, Order }
import ./serving
import ./verdict { Score }

const cup_codes: List<Text> = List.filled_by(900, offset => "{100 + offset}")

fn cup_columns(method: Method) -> List<Text> {
  List.filled_by(method.cup_count, at => "cup{at + 1}")
}

fn columns(method: Method) -> List<Text> {
  var names: List<Text> = ["taster", "order"]
  names.append(cup_columns(method))
  names.push("answer")
  names
}

// The same seed always gives the same sheet.
pub fn write(method: Method, tasters: Size, seed: u64) -> Text {
  var rng = random.new(seed), writer = csv.Writer.for_people(',', line_ending: :lf)
  writer.write_row(columns(method))
  for at, order in serving.deal(method.orders(), tasters, edit rng) {
    writer.write_cell("{at + 1}")
    writer.write_cell(order.text())
    for code in rng.sample(cup_codes, method.cup_count) { writer.write_cell(code) }
    writer.write_cell("")
    writer.end_row()
  }

  writer.take_text()
}

// Says what belongs in the answer column.
pub table answer_form(method: Method) -> Str {
  :triangle => "the code of the odd cup"
  :tetrad   => "the codes of either pair, joined by +"
  :duo_trio => "the code of the cup that matches the reference"
}

// One taster's answer, and the order that it was about.
pub data Trial { order: Order, is_right: Bool }

pub data Results { trials: List<Trial>, unanswered: Size }

pub fn Results.score(self) -> Score {
  Score { tasters: @trials.size, right: @trials.count(trial => trial.is_right) }
}

// False if dropouts or a sheet made by hand left some orders with more answers than others.
pub fn Results.is_balanced(self, method: Method) -> Bool {
  uses = method.orders().map(order => @trials.count(trial => trial.order == order))
  uses.all(one => uses.all(other => one <= other + 1))
}

// What's wrong with a sheet, and where.
pub data Mistake { line: Int, message: Text }

// Reads a sheet that has been filled in. One mistake refuses all of it, since skipping a row or
// guessing at it could change the conclusion.
pub fn read(method: Method, text: Str) -> Results {
  read_rows(method, text) catch csv.ParseError(e) {
    fail Mistake { line: e.line, message: "{e.kind.message()}" }
  }
}

fn read_rows(method: Method, text: Str) -> Results {
  // A spreadsheet that's set to French or Arabic may save the sheet with semicolons.
  var reader = csv.named_reader(text, csv.guess_separator(text))
  reader.rename_columns(name => unicode.name_key(name))
  if columns(method).first_where(name => not reader.names.has(name)) is some(missing) {
    fail Mistake { line: reader.line, message: "there's no column named {missing}" }
  }

  orders = method.orders()
  var results = Results { trials: [], unanswered: 0 }, first_lines = Map<Text, Int>()
  while reader.next() {
    if reader.row.all(text_in_cell => text_in_cell.is_blank()) { continue }
    line = reader.line

    taster = unicode.name_key(cell(reader, "taster"))
    if taster.is_empty() { fail Mistake { line, message: "the taster is blank" } }
    if first_lines.get(taster) is some(first) {
      fail Mistake { line, message: "this taster is also on line {first}, and may only taste once" }
    }

    first_lines[taster] = line

    order_text = cell(reader, "order").upper_ascii()
    order = orders.first_where(each => each.text() == order_text) else fail Mistake {
      line,
      message: "the order must be one of {orders.map(each => each.text()).join(" ")}",
    }

    codes = cup_columns(method).map(name => cell(reader, name))
    if codes.has("") or Set.of(codes).size < codes.size {
      fail Mistake { line, message: "each cup needs a code of its own" }
    }

    written = cell(reader, "answer")
    if written.is_empty() {
      results.unanswered += 1
      continue
    }

    answer = read_answer(method, codes, written) else fail Mistake {
      line,
      message: "the answer must be {answer_form(method)}, from {codes.join(" ")}",
    }

    results.trials.push(Trial { order, is_right: method.is_right(order, answer) })
  }

  results
}

fn cell(reader: csv.Reader, column: Str) -> Text {
  unicode.trim(reader.get(column) else panic("the header has been checked"))
}

// Returns the positions of the cups that an answer names, if it's one that the test allows.
fn read_answer(method: Method, codes: [Text], written: Str) -> Answer? {
  var positions: Answer = []
  for code in written.split('+') { positions.push(try codes.find(unicode.trim(code))) }
  positions.sort()
  if method.answers().has(positions) { positions } else { none }
}
