// Finds the rows of cells in a CSV text that a person has edited.
import csv { Separator }
import system { no_limit }
import unicode

// A spreadsheet that's set to French or Arabic may save the sheet with semicolons.
const separators: List<Separator> = [',', ';', '\t', '|']

// A row's cells, and the line of the text on which they start.
pub data Line { number: Int, cells: List<Text> }

// These include the direction marks that get pasted along with Arabic text.
fn is_invisible(char: Char) -> Bool {
  not char.is_space() and (unicode.is_default_ignorable(char) or unicode.category(char) == :control)
}

// What a person sees in a cell: its visible characters, with one space between its words.
pub fn as_seen(cell: Str) -> Text {
  var visible = ""
  for char in cell.chars {
    if not is_invisible(char) { visible.push_char(char) }
  }

  unicode.nfc(unicode.words(visible).join(" "))
}

pub fn column_names(header: [Text]) -> List<Text> {
  header.map(name => unicode.name_key(as_seen(name)))
}

// Returns the separator that gives the header the most of the wanted columns. Counting the
// separators themselves would be misled by those in the tasters' notes.
pub fn find_separator(text: Str, wanted: [Text]) -> Separator {
  separators.max_by(separator => count_columns(text, separator, wanted) catch _ { 0 })
    else panic("there are some separators")
}

// Fails if the header isn't valid CSV with this separator.
fn count_columns(text: Str, separator: Separator, wanted: [Text]) -> Int {
  var reader = csv.reader(text, separator)
  while reader.next() {
    if is_filled(reader.row) {
      names = column_names(reader.row)
      return wanted.count(name => names.has(name))
    }
  }

  0
}

pub fn is_filled(cells: [Text]) -> Bool {
  // Claims use this function too, so they wouldn't notice a row that it dropped.
  claim result == not every text in cells {
    text.chars.all(
      char => char.is_space()
        or unicode.is_default_ignorable(char)
        or unicode.category(char) == :control
    )
  }

  not cells.all(text => text.chars.all(char => char.is_space() or is_invisible(char)))
}

// Returns every row that isn't empty.
pub fn filled_lines(text: Str, separator: Separator) -> List<Line> {
  claim succeeds == csv.is_table(csv.without_bom(text, true), separator, no_limit)
  claim if succeeds and csv.rows(text, separator) returns rows {
    result.map(line => line.cells) == rows.filter(cells => is_filled(cells))
  }

  var reader = csv.reader(text, separator), lines = List<Line>()
  spec table = csv.table_of(csv.without_bom(text, true), separator)
  spec var done: List<List<Text>> = []
  while reader.next() {
    invariant csv.is_table(reader.remaining(), separator, no_limit)
      == csv.is_table(csv.without_bom(text, true), separator, no_limit)
    invariant done.size <= table.size and csv.has_same_cells(done, table[..done.size])
    invariant table[done.size..] == csv.table_of(reader.remaining(), separator)
    invariant lines.map(line => line.cells) == done.filter(cells => is_filled(cells))

    spec done = done + [reader.row]
    if is_filled(reader.row) { lines.push(Line { number: reader.line, cells: reader.row }) }
  }

  prove if csv.rows(text, separator) returns rows { rows == done }
  lines
}
