// Whether a filled sheet has the trays that were printed, and no others.
import ./marking { Row }

// An order, and its cups' codes from left to right. A large sheet may have the same tray twice.
type Tray = (Text, List<Text>)

fn tray_of(row: Row) -> Tray { (row.order, row.codes) }

pub type Mismatch =
  | unprinted(line: Int)
  | once_too_often(line: Int)
  | missing(count: Int, taster: Text)  // `taster` is the number that one of them was printed with.

// The rows that were printed, and how many of each tray have yet to be found on the filled sheet.
pub type Checklist { printed: List<Row>, left: Map<Tray, Int> }

pub fn Checklist.new(take printed: List<Row>) -> Checklist {
  var left = Map<Tray, Int>()
  for row in printed { left.increment(tray_of(row)) }
  Checklist { printed, left }
}

pub fn Checklist.tick(edit self, row: Row, line: Int) {
  edit left = @left.get(tray_of(row)) else fail Mismatch.unprinted(line)
  if left == 0 { fail Mismatch.once_too_often(line) }
  left -= 1
}

// Fails if any tray hasn't been ticked.
pub fn Checklist.finish(self, is_on_sheet: fn(Str) -> Bool) {
  absent = @printed.filter(row => @left[tray_of(row)] > 0)

  // If a tray was printed for two tasters, the one to name is the one whose row has gone.
  example = absent.min_by(row => is_on_sheet(row.taster)) else return
  fail Mismatch.missing(@left.values().sum(), example.taster)
}
