// Who is served which order.
import random { Rng }
import ./method { Order }

// Gives each taster an order. They're dealt in shuffled rounds that have every order once, so the
// tasting is still balanced if it stops early.
pub fn deal(orders: [Order], tasters: Size, edit rng: Rng) -> List<Order> {
  require orders.size > 0, every order in orders { orders.count(each => each == order) == 1 }
  claim result.size == tasters
  claim every order in result { orders.has(order) }
  claim every one in orders {
    every other in orders { result.count_of(one) <= result.count_of(other) + 1 }
  }

  var dealt = List<Order>()
  spec var rounds = 0
  loop {
    invariant dealt.size <= tasters
    invariant every order in orders { dealt.count_of(order) == rounds }

    var round = copy orders
    rng.shuffle(edit round)
    waiting = tasters - dealt.size
    if waiting <= round.size {
      prove every order in orders { round[..waiting].count_of(order) <= 1 }
      dealt.extend(round[..waiting])
      return dealt
    }

    dealt.extend(round)
    spec rounds += 1
  }
}
