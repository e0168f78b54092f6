fn order_texts(method: Method) -> Text { method.orders().map(order => order.text()).join(" ") }

expect order_texts(:triangle) == "AAB ABA ABB BAA BAB BBA"
expect order_texts(:tetrad) == "AABB ABAB ABBA BAAB BABA BBAA"
expect order_texts(:duo_trio) == "A:AB A:BA B:AB B:BA"

// Lists the right answers to each order, in the sequence above.
fn answer_key(method: Method) -> Text {
  keys = method.orders().map(order => method.answers().filter(pick => method.is_right(order, pick)))
  keys.map(key => key.map(pick => pick.map(at => "{at + 1}").join("+")).join("/")).join(" ")
}

expect answer_key(:triangle) == "3 2 1 1 2 3"
expect answer_key(:tetrad) == "1+2/3+4 1+3/2+4 1+4/2+3 1+4/2+3 1+3/2+4 1+2/3+4"
expect answer_key(:duo_trio) == "1 2 2 1"

test "a taster who always picks the same cups does no better or worse than the odds" {
  method = each(Method.all)
  orders = method.orders()
  for answer in method.answers() {
    right = orders.count(order => method.is_right(order, answer))
    expect Fraction { part: right, whole: orders.size }.reduced() == method.guess()
  }
}
