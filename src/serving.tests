import random
import ./method { Method }

test "the orders are balanced wherever the tasting stops" (method: Method, trays: u8, seed: u64) {
  var rng = random.new(seed)
  dealt = deal(method.orders(), trays, edit rng)
  expect dealt.size == trays
  for served in 0..=trays {
    uses = method.orders().map(order => dealt[..served].count(each => each == order))
    expect uses.sum() == served
    expect uses.all(one => uses.all(other => one <= other + 1))
  }
}

test "any order can come first, so the one that's used an extra time is left to chance" {
  method = each(Method.all)
  var firsts = Set<Text>()
  for seed in 0..100 {
    var rng = random.new(seed)
    firsts.add(deal(method.orders(), 1, edit rng)[0].text())
  }

  expect firsts.size == method.orders().size
}
