part of register

// A row only adds to its own taster's counts, which start from nothing.
proof fn one_more_row(method: Method, rows: [Row], row: Row) {
  claim every key: Text {
    answers_from(key, rows + [row])
      == answers_from(key, rows) + Int(row.name_key == key and row.is_answered())
  }

  claim every key: Text {
    right_from(method, key, rows + [row])
      == right_from(method, key, rows) + Int(row.name_key == key and row.is_right(method))
  }

  claim if not tasters_in(rows).has(row.name_key) {
    answers_from(row.name_key, rows) == 0 and right_from(method, row.name_key, rows) == 0
  }
}

// Each of these tasters takes up a row for every round.
proof fn few_rows_mean_few_tasters(rounds: Int, rows: [Row], tasters: [Text]) {
  require rounds >= 0, tasters.all_distinct(taster => taster)
  require every taster in tasters { has_rounds(taster, rounds, rows) }
  claim tasters.size * rounds <= rows.count(row => tasters.has(row.name_key))

  if tasters.last() is some(last) {
    others = tasters[..tasters.size - 1]
    few_rows_mean_few_tasters(rounds, rows, others)
    a_row_for_each_round(last, rounds, rows)
  }
}

proof fn a_row_for_each_round(taster: Text, rounds: Int, rows: [Row]) {
  require rounds >= 0, has_rounds(taster, rounds, rows)
  claim rounds <= rows.count(row => row.name_key == taster and has_known_round(row, rounds))

  if rounds > 0 { a_row_for_each_round(taster, rounds - 1, rows) }
}

// The counts that were kept by name are those of the rows.
proof fn trays_are_the_rows(results: Results, method: Method, rows: [Row]) {
  require results.counts(method, rows)
  claim results.tasters.values().map(taster => taster.answered)
    == tasters_in(rows).map(taster => answers_from(taster, rows))
}

proof fn a_line_is_a_row(register: Register, taster: Text, round: Rounds) {
  claim register.lines.has((taster, round))
    == any row in register.rows { row.name_key == taster and row.round == round }
}
