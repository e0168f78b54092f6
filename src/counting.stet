// What it means to count a sheet's rows correctly. Nothing here runs: these are the terms in which
// claims judge the code that does the counting, so they have to stay apart from it.
import ./marking { Row }
import ./method { Method }

// True if the row is for one of the tasting's rounds.
pub spec fn has_known_round(row: Row, rounds: Int) -> Bool {
  row.round is some(round) and 1 <= round <= rounds
}

// True if every row is clear, and no two are for the same taster and round.
pub spec fn can_be_trusted(method: Method, rounds: Int, rows: [Row]) -> Bool {
  every row in rows { row.is_clear(method) and has_known_round(row, rounds) }
    and every later in 0..rows.size {
      every earlier in 0..later {
        rows[earlier].name_key != rows[later].name_key or rows[earlier].round != rows[later].round
      }
    }
}

pub spec fn has_rounds(key: Text, rounds: Int, rows: [Row]) -> Bool {
  every round in 1..=rounds {
    any row in rows { row.name_key == key and row.round == round }
  }
}

// True if everyone on the sheet has a row for every round.
pub spec fn is_complete(rounds: Int, rows: [Row]) -> Bool {
  every row in rows { has_rounds(row.name_key, rounds, rows) }
}

// The name key of everyone on the sheet, once each, in the order of their first rows.
pub spec fn tasters_in(rows: [Row]) -> [Text] {
  claim every key: Text {
    result.has(key) == any row in rows { row.name_key == key }
  }

  last = rows.last() else return []
  earlier = tasters_in(rows[..rows.size - 1])
  if earlier.has(last.name_key) { earlier } else { earlier + [last.name_key] }
}

pub spec fn answers_from(key: Text, rows: [Row]) -> Int {
  rows.count(row => row.name_key == key and row.is_answered())
}

pub spec fn right_from(method: Method, key: Text, rows: [Row]) -> Int {
  rows.count(row => row.name_key == key and row.is_right(method))
}

pub spec fn without_zeros(counts: [Int]) -> [Int] { counts.filter(count => count != 0) }

// True if `trays` has how many rows each taster answered, for those who answered any.
pub spec fn has_trays_of(trays: [Size], rows: [Row]) -> Bool {
  trays == without_zeros(tasters_in(rows).map(key => answers_from(key, rows)))
}
