// Whether a filled sheet has the trays that were printed, and no others.
import ./marking { Row }
import ./mistake { Mistake }

// An order, and its cups' codes from left to right. A large sheet may have the same tray twice.
type Tray = (Text, List<Text>)

fn tray_of(row: Row) -> Tray { (row.order, row.codes) }

spec fn trays_in(rows: [Row]) -> List<Tray> { rows.map(row => (row.order, row.codes)) }

// True if each tray is in `rows` exactly as often as it was printed.
pub spec fn has_printed_trays(rows: [Row], printed: [Row]) -> Bool {
  every tray: Tray {
    trays_in(rows).count_of(tray) == trays_in(printed).count_of(tray)
  }
}

// True if no tray is in `rows` more often than it was printed.
pub spec fn has_only_printed_trays(rows: [Row], printed: [Row]) -> Bool {
  every tray: Tray {
    trays_in(rows).count_of(tray) <= trays_in(printed).count_of(tray)
  }
}

// The rows that were printed, and how many of each tray have yet to be found on the filled sheet.
pub type Checklist {
  pub readonly printed: List<Row>,
  pub readonly ticked: ProofOnly<List<Row>>,
  left: Map<Tray, Int>,
}
  claim has_only_printed_trays(@ticked, @printed)
  claim every tray: Tray {
    (@left.get(tray) else 0) == trays_in(@printed).count_of(tray) - trays_in(@ticked).count_of(tray)
  }

pub fn Checklist.new(take printed: List<Row>) -> Checklist {
  claim result.printed == printed and result.ticked == []

  var left = Map<Tray, Int>()
  for at, row in printed {
    invariant every tray: Tray {
      (left.get(tray) else 0) == trays_in(printed[..at]).count_of(tray)
    }

    left.increment(tray_of(row))
  }

  Checklist { printed, ticked: proof_only([]), left }
}

pub fn Checklist.tick(edit self, row: Row, line: Int) {
  claim succeeds == has_only_printed_trays(old @ticked + [row], old @printed)
  claim if succeeds { @ticked == old @ticked + [row] and @printed == old @printed }

  edit left = @left.get(tray_of(row)) else fail Mistake.wrong_trays(:unprinted(line))
  if left == 0 { fail Mistake.wrong_trays(:once_too_often(line)) }
  left -= 1
  @ticked = proof_only(@ticked + [row])
}

// Fails if any tray hasn't been ticked.
pub fn Checklist.finish(self, is_on_sheet: fn(Row) -> Bool) {
  claim succeeds == has_printed_trays(@ticked, @printed)

  absent = @printed.filter(row => @left[tray_of(row)] > 0)

  // If a tray was printed for two tasters, the one to name is the one whose row has gone.
  example = absent.min_by(row => is_on_sheet(row)) else return
  fail Mistake.wrong_trays(:missing(@left.values().sum(), example))
}

// The top of a sheet that has the printed trays has none too many.
pub proof fn first_rows_fit(rows: [Row], count: Int, printed: [Row]) {
  require 0 <= count <= rows.size
  claim if has_printed_trays(rows, printed) { has_only_printed_trays(rows[..count], printed) }
}
