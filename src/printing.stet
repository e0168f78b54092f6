// Prints the serving sheet: a CSV file with a row for each tray, which says what to pour and has
// room for the answer. Cups have random codes, so that a taster learns nothing from their labels.
import csv
import random { Rng }
import system { no_limit }
import ./design { Rounds }
import ./layout { columns }
import ./method { Method, Order }
import ./serving

part proofs/printing

// The order follows the taster, and the round if there are several.
pub spec fn order_position(rounds: Rounds) -> Int {
  if rounds == 1 { 1 } else { 2 }
}

// What a CSV reader finds in that cell of each row, from the header down.
pub spec fn order_column(text: [u8], rounds: Rounds) -> List<List<u8>> {
  csv.table_of(text, ',').map(row => row.get(order_position(rounds)) else [])
}

// True if the text is CSV that has a possible order for each tray, and wherever the tasting stops,
// each possible order has been used as often as any other, or within one of that.
pub spec fn is_balanced_sheet(method: Method, trays: Int, rounds: Rounds, text: [u8]) -> Bool {
  column = order_column(text, rounds)
  csv.is_table(text, ',', no_limit)
    and column.size == trays + 1
    and column.first() == "order"
    and every written in column[1..] {
      any order in method.orders() { written == order.spelling() }
    }
    and every stop in 0..=trays {
      every one in method.orders() {
        every other in method.orders() {
          column[1..][..stop].count_of(one.spelling())
            <= column[1..][..stop].count_of(other.spelling()) + 1
        }
      }
    }
}

const cup_codes: List<Text> = List.filled_by(900, offset => "{100 + offset}")

// The same seed always gives the same sheet. Its trays depend only on how many there are, and not
// on how they're split into rounds.
pub fn write(method: Method, tasters: Size, seed: u64, rounds: Rounds) -> Text {
  claim is_balanced_sheet(method, tasters * rounds, rounds, result)

  var rng = random.new(seed)
  dealt = serving.deal(method.orders(), tasters * rounds, edit rng)
  text = write_orders(method, tasters, rounds, dealt, edit rng)
  proof spelling_keeps_the_balance(method, rounds, dealt, text)
  text
}

fn write_orders(
  method: Method,
  tasters: Size,
  rounds: Rounds,
  dealt: [Order],
  edit rng: Rng,
) -> Text {
  claim csv.is_table(result, ',', no_limit)
  claim order_column(result, rounds) == ["order"] + dealt.map(order => order.spelling())

  // No cell comes from outside, so none has to be escaped for a spreadsheet.
  var writer = csv.Writer.for_programs(',', line_ending: :lf)
  header = columns(method, rounds)
  writer.write_row(header)
  spec var written: List<List<Text>> = [header]
  proof csv.written_table_grows(writer.pending_text(), "", written, 0, writer)
  for at, order in dealt {
    invariant has_written(writer, written) and written.size == at + 1 and written[0] == header
    invariant every k in 0..at {
      written[k + 1].size == header.size
        and written[k + 1][order_position(rounds)] == dealt[k].spelling()
    }

    var row = serving_row(method, at % tasters + 1, order, edit rng)
    if rounds > 1 { row.insert(1, "{at / tasters + 1}") }
    spec before = writer.pending_text()
    writer.write_row(row)
    spec written = written + [row]
    proof csv.written_table_grows(writer.pending_text(), before, written, at + 1, writer)
  }

  proof csv.written_table_reads_back(writer.pending_text(), written, ',', false)
  writer.take_text()
}

fn serving_row(method: Method, taster: Int, order: Order, edit rng: Rng) -> List<Text> {
  claim result.size == method.cup_count + 3 and result[1] == order.spelling()

  var cells: List<Text> = ["{taster}", order.text()]
  cells.append(rng.sample(cup_codes, method.cup_count))
  cells.push("")
  cells
}
