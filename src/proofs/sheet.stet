part of sheet

// True if the writer holds these rows and nothing else, with no cell altered.
spec fn has_written(writer: csv.Writer, rows: [List<Text>]) -> Bool {
  not writer.escapes_formulas()
    and writer.separator_byte() == ','
    and csv.is_written_table(writer.pending_text(), rows, ',', false)
}

// No two orders are written alike, so counting a spelling counts its order.
proof fn spelling_keeps_counts(served: [Order], order: Order) {
  claim served.map(each => each.spelling()).count_of(order.spelling()) == served.count_of(order)

  if served.last() is some(last) {
    method.spellings_differ(last, order)
    spelling_keeps_counts(served[..served.size - 1], order)
  }
}

// A sheet that has the orders of a balanced deal is balanced.
proof fn spelling_keeps_the_balance(method: Method, rounds: Rounds, dealt: [Order], text: [u8]) {
  require every order in dealt { method.orders().has(order) }
  require every stop in 0..=dealt.size { serving.is_balanced(method.orders(), dealt[..stop]) }
  require csv.is_table(text, ',', no_limit)
  require order_column(text, rounds) == ["order"] + dealt.map(order => order.spelling())
  claim is_balanced_sheet(method, dealt.size, rounds, text)

  prove every stop in 0..=dealt.size {
    every order in method.orders() {
      order_column(text, rounds)[1..][..stop].count_of(order.spelling())
        == dealt[..stop].count_of(order)
    }
  } by {
    prove order_column(text, rounds)[1..][..stop] == dealt[..stop].map(each => each.spelling())
    spelling_keeps_counts(dealt[..stop], order)
  }
}

// A row only adds to its own taster's counts, which start from nothing.
proof fn one_more_row(method: Method, rows: [Row], row: Row) {
  claim every key: Text {
    answers_from(key, rows + [row])
      == answers_from(key, rows) + Int(row.name_key == key and row.is_answered())
  }

  claim every key: Text {
    right_from(method, key, rows + [row])
      == right_from(method, key, rows) + Int(row.name_key == key and row.is_right(method))
  }

  claim if not tasters_in(rows).has(row.name_key) {
    answers_from(row.name_key, rows) == 0 and right_from(method, row.name_key, rows) == 0
  }
}

// Each of these tasters takes up a row for every round.
proof fn few_rows_mean_few_tasters(rounds: Int, rows: [Row], tasters: [Text]) {
  require rounds >= 0, tasters.all_distinct(taster => taster)
  require every taster in tasters { has_rounds(taster, rounds, rows) }
  claim tasters.size * rounds <= rows.count(row => tasters.has(row.name_key))

  if tasters.last() is some(last) {
    others = tasters[..tasters.size - 1]
    few_rows_mean_few_tasters(rounds, rows, others)
    a_row_for_each_round(last, rounds, rows)
  }
}

proof fn a_row_for_each_round(taster: Text, rounds: Int, rows: [Row]) {
  require rounds >= 0, has_rounds(taster, rounds, rows)
  claim rounds <= rows.count(row => row.name_key == taster and has_known_round(row, rounds))

  if rounds > 0 { a_row_for_each_round(taster, rounds - 1, rows) }
}

// The counts that were kept by name are those of the rows.
proof fn trays_are_the_rows(results: Results, method: Method, rows: [Row]) {
  require results.counts(method, rows)
  claim results.tasters.values().map(taster => taster.answered)
    == tasters_in(rows).map(taster => answers_from(taster, rows))
}

proof fn a_line_is_a_row(register: Register, taster: Text, round: Rounds) {
  claim register.lines.has((taster, round))
    == any row in register.rows { row.name_key == taster and row.round == round }
}
