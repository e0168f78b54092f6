part of printing

// True if the writer holds these rows and nothing else, with no cell altered.
spec fn has_written(writer: csv.Writer, rows: [List<Text>]) -> Bool {
  not writer.escapes_formulas()
    and writer.separator_byte() == ','
    and csv.is_written_table(writer.pending_text(), rows, ',', false)
}

// No two orders are written alike, so counting a spelling counts its order.
proof fn spelling_keeps_counts(served: [Order], order: Order) {
  claim served.map(each => each.spelling()).count_of(order.spelling()) == served.count_of(order)

  if served.last() is some(last) {
    method.spellings_differ(last, order)
    spelling_keeps_counts(served[..served.size - 1], order)
  }
}

// A sheet that has the orders of a balanced deal is balanced.
proof fn spelling_keeps_the_balance(method: Method, rounds: Rounds, dealt: [Order], text: [u8]) {
  require every order in dealt { method.orders().has(order) }
  require every stop in 0..=dealt.size { serving.is_balanced(method.orders(), dealt[..stop]) }
  require csv.is_table(text, ',', no_limit)
  require order_column(text, rounds) == ["order"] + dealt.map(order => order.spelling())
  claim is_balanced_sheet(method, dealt.size, rounds, text)

  prove every stop in 0..=dealt.size {
    every order in method.orders() {
      order_column(text, rounds)[1..][..stop].count_of(order.spelling())
        == dealt[..stop].count_of(order)
    }
  } by {
    prove order_column(text, rounds)[1..][..stop] == dealt[..stop].map(each => each.spelling())
    spelling_keeps_counts(dealt[..stop], order)
  }
}
