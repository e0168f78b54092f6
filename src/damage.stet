// Looks for damage that leaves a sheet as valid CSV, but with some of its rows lost.
import csv { Separator }
import ./design { Rounds }
import ./grid { Line }
import ./layout { columns }
import ./method { Method }
import ./mistake { Mistake }

// A crash or a bad copy can leave zero bytes in place of some rows, which would then look empty.
pub fn check_zero_bytes(text: Str) {
  if text.cut('\u{0}') is (before, some(_)) {
    fail Mistake.on_line(before.count("\n") + 1, :zero_byte)
  }
}

// To CSV, two stray quotes, such as ditto marks, make one cell of all the rows between them.
pub fn check_quotes(method: Method, rounds: Rounds, lines: [Line], separator: Separator) {
  for line in lines {
    if line.cells.any(text => holds_a_row(method, rounds, text, separator)) {
      fail Mistake.on_line(line.number, :row_in_quotes)
    }
  }
}

// CSV reads past any line break but LF and CR, so two rows that are parted by another one become a
// single row. That's refused for having too many cells, unless the header has been widened too.
pub fn check_header_end(method: Method, rounds: Rounds, header: Line, separator: Separator) {
  // A row that has run into the header is spread over several cells, so look at the whole line.
  whole_line = header.cells.map(heading => on_one_line(heading)).join("{Char(separator)}")
  if holds_a_row(method, rounds, whole_line, separator) {
    fail Mistake.on_line(header.number, :row_in_header)
  }
}

// An LF or a CR can only be in a heading between quotes, which `check_quotes` has looked at. It's
// no sign of a row that has run into the header, so here it mustn't count as a line break.
fn on_one_line(heading: Str) -> Text { heading.replace("\r", " ").replace("\n", " ") }

// A note may have several lines too, but not a whole row's cells with a serving order among them.
fn holds_a_row(method: Method, rounds: Rounds, text: Str, separator: Separator) -> Bool {
  if not text.chars.any(char => is_line_break(char)) { return false }

  pieces = with_plain_line_endings(text)
    .lines()
    .flat_map(line => line.split(separator).map(piece => grid.as_seen(piece).upper_ascii()))
  pieces.size >= columns(method, rounds).size
    and method.orders().any(order => pieces.has(order.text()))
}

// Any of these can end a line inside a quoted cell, where CSV leaves them as they are.
fn is_line_break(char: Char) -> Bool {
  char is '\n' | '\r' | '\u{b}' | '\u{c}' | '\u{85}' | '\u{2028}' | '\u{2029}'
}

// The same cell, with LF for each of its line endings.
fn with_plain_line_endings(cell: Str) -> Text {
  var plain = ""
  for char in cell.replace("\r\n", "\n").chars {
    plain.push_char(if is_line_break(char) { '\n' } else { char })
  }

  plain
}
