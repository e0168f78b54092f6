// Which tray gets which order.
import random { Rng }
import ./method { Order }

// True if each of the orders was served as often as any other, or within one of that.
pub spec fn is_balanced(orders: [Order], served: [Order]) -> Bool {
  every one in orders {
    every other in orders { served.count_of(one) <= served.count_of(other) + 1 }
  }
}

// Gives each tray an order. They're dealt in shuffled blocks that have every order once, so the
// tasting is still balanced if it stops early.
pub fn deal(orders: [Order], trays: Size, edit rng: Rng) -> List<Order> {
  require orders.size > 0, every order in orders { orders.count(each => each == order) == 1 }
  claim result.size == trays
  claim every order in result { orders.has(order) }
  claim every stop in 0..=trays { is_balanced(orders, result[..stop]) }

  var dealt = List<Order>()
  spec var blocks = 0
  loop {
    invariant every order in orders { dealt.count_of(order) == blocks }
    invariant every stop in 0..=dealt.size { is_balanced(orders, dealt[..stop]) }

    var block = copy orders
    rng.shuffle(edit block)
    left = trays - dealt.size
    if left <= block.size {
      proof a_block_keeps_the_balance(orders, dealt, blocks, block[..left])
      dealt.extend(block[..left])
      return dealt
    }

    proof a_block_keeps_the_balance(orders, dealt, blocks, block)
    dealt.extend(block)
    spec blocks += 1
  }
}

// Partway through a block, each order has been served either once more or not yet.
proof fn a_block_keeps_the_balance(orders: [Order], dealt: [Order], blocks: Int, block: [Order]) {
  require every order in orders {
    dealt.count_of(order) == blocks and block.count_of(order) <= 1
  }

  require every stop in 0..=dealt.size { is_balanced(orders, dealt[..stop]) }
  claim every stop in 0..=dealt.size + block.size { is_balanced(orders, (dealt + block)[..stop]) }
}
