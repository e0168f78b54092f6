// The serving sheet: a CSV file with a row for each taster, which says what to pour and has room
// for the answer. Cups have random codes, so that a taster learns nothing from their labels.
import csv
import random
import ./method { Method }
import ./serving

const cup_codes: List<Text> = List.filled_by(900, offset => "{100 + offset}")

fn cup_columns(method: Method) -> List<Text> {
  List.filled_by(method.cup_count, at => "cup{at + 1}")
}

fn columns(method: Method) -> List<Text> {
  var names: List<Text> = ["taster", "order"]
  names.append(cup_columns(method))
  names.push("answer")
  names
}

// The same seed always gives the same sheet.
pub fn write(method: Method, tasters: Size, seed: u64) -> Text {
  var rng = random.new(seed), writer = csv.Writer.for_people(',', line_ending: :lf)
  writer.write_row(columns(method))
  for at, order in serving.deal(method.orders(), tasters, edit rng) {
    writer.write_cell("{at + 1}")
    writer.write_cell(order.text())
    for code in rng.sample(cup_codes, method.cup_count) { writer.write_cell(code) }
    writer.write_cell("")
    writer.end_row()
  }

  writer.take_text()
}

// Says what belongs in the answer column.
pub table answer_form(method: Method) -> Str {
  :triangle => "the code of the odd cup"
  :tetrad   => "the codes of either pair, joined by +"
  :duo_trio => "the code of the cup that matches the reference"
}
