// Who is served which order.
import random { Rng }
import ./method { Order }

// True if each of the orders was served as often as any other, or within one of that.
pub spec fn is_balanced(orders: [Order], served: [Order]) -> Bool {
  every one in orders {
    every other in orders { served.count_of(one) <= served.count_of(other) + 1 }
  }
}

// Gives each taster an order. They're dealt in shuffled rounds that have every order once, so the
// tasting is still balanced if it stops early.
pub fn deal(orders: [Order], tasters: Size, edit rng: Rng) -> List<Order> {
  require orders.size > 0, every order in orders { orders.count(each => each == order) == 1 }
  claim result.size == tasters
  claim every order in result { orders.has(order) }
  claim every stop in 0..=tasters { is_balanced(orders, result[..stop]) }

  var dealt = List<Order>()
  spec var rounds = 0
  loop {
    invariant every order in orders { dealt.count_of(order) == rounds }
    invariant every stop in 0..=dealt.size { is_balanced(orders, dealt[..stop]) }

    var round = copy orders
    rng.shuffle(edit round)
    waiting = tasters - dealt.size
    if waiting <= round.size {
      proof a_round_keeps_the_balance(orders, dealt, rounds, round[..waiting])
      dealt.extend(round[..waiting])
      return dealt
    }

    proof a_round_keeps_the_balance(orders, dealt, rounds, round)
    dealt.extend(round)
    spec rounds += 1
  }
}

// Partway through a round, each order has been served either once more or not yet.
proof fn a_round_keeps_the_balance(orders: [Order], dealt: [Order], rounds: Int, round: [Order]) {
  require every order in orders {
    dealt.count_of(order) == rounds and round.count_of(order) <= 1
  }

  require every stop in 0..=dealt.size { is_balanced(orders, dealt[..stop]) }
  claim every stop in 0..=dealt.size + round.size { is_balanced(orders, (dealt + round)[..stop]) }
}
