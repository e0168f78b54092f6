// Whether one taster's row on a filled sheet is right, wrong, unanswered or not to be trusted.
import ./method { Answer, Method, Order }

// What a row says.
pub data Row {
  name: Text,      // The taster, as this row spells them.
  name_key: Text,  // Only for comparing names: the same for all spellings of one.
  round: Int?,     // This is none if it isn't written as a number.
  order: Text,
  codes: List<Text>,
  picks: List<Text>,  // The codes in its answer. There are none if that's blank.
}

// One taster's answer, and the order that it was about.
pub data Trial { order: Order, is_right: Bool }

pub type Flaw = blank_taster | unknown_order | unclear_codes | unclear_answer

pub spec fn has_no_repeats(texts: [Text]) -> Bool {
  every later in 0..texts.size {
    every earlier in 0..later { texts[earlier] != texts[later] }
  }
}

pub spec fn Row.is_answered(self) -> Bool { @picks.size > 0 }

spec fn Row.has_clear_answer(self, method: Method) -> Bool {
  @picks.size == method.pick_count
    and has_no_repeats(@picks)
    and every pick in @picks { @codes.has(pick) }
}

// True if the row leaves no doubt about who was served what, and which cups they picked.
pub spec fn Row.is_clear(self, method: Method) -> Bool {
  has_known_order = any order in method.orders() { order.spelling() == @order }
  has_clear_codes = not @codes.has("") and has_no_repeats(@codes)
  @name_key != ""
    and has_known_order
    and has_clear_codes
    and (@has_clear_answer(method) or not @is_answered())
}

// The positions of the cups whose codes are in the answer.
spec fn Row.picked_cups(self) -> List<Int> {
  range_list(0, @codes.size).filter(at => @picks.has(@codes[at]))
}

// True if the cups that were picked are the right ones for the order in this same row.
pub spec fn Row.is_right(self, method: Method) -> Bool {
  any order in method.orders() {
    order.spelling() == @order and order.is_solved_by(@picked_cups())
  }
}

// Returns none if the taster gave no answer.
pub fn Row.mark(self, method: Method) -> Trial? {
  require @codes.size == method.cup_count
  claim succeeds == @is_clear(method)
  claim if succeeds { (result is not none) == @is_answered() }
  claim if succeeds {
    (result is some(trial) and trial.is_right) == @is_right(method)
  }

  claim if succeeds and result is some(trial) { trial.order.spelling() == @order }

  if @name_key.is_empty() { fail Flaw.blank_taster }
  orders = method.orders()
  order = orders.first_where(each => each.text() == @order) else fail Flaw.unknown_order
  if @codes.has("") or Set.of(@codes).size < @codes.size { fail Flaw.unclear_codes }

  proof only_its_own_order_counts(self, method, order)
  if @picks.is_empty() { return none }

  answer = @answer(method) else fail Flaw.unclear_answer
  prove method.can_serve(order)
  proof only_the_cups_picked_count(order, answer, @picked_cups())
  Trial { order, is_right: method.is_right(order, answer) }
}

// Returns the positions of the cups that were picked, if that's an answer that the test allows.
fn Row.answer(self, method: Method) -> Answer? {
  proved require @codes.size == method.cup_count, has_no_repeats(@codes)
  claim (result is not none) == @has_clear_answer(method)
  claim if result is some(answer) {
    method.allows(answer) and every at, code in @codes { answer.has(at) == @picks.has(code) }
  }

  var positions: Answer = []
  for done, pick in @picks {
    invariant positions.size == done
    invariant every at, position in positions {
      0 <= position < @codes.size and @codes[position] == @picks[at]
    }

    positions.push(try @codes.find(pick))
  }

  positions.sort()
  if method.answers().has(positions) { positions } else { none }
}

proof fn only_its_own_order_counts(row: Row, method: Method, order: Order) {
  require method.orders().has(order), order.spelling() == row.order
  claim row.is_right(method) == order.is_solved_by(row.picked_cups())
  claim if row.is_right(method) { row.is_answered() }

  // No other order is spelled as the row's is.
  prove every other in method.orders() { other == order or other.spelling() != row.order }

  // Both oils are served, so picking no cups is never right.
  prove method.can_serve(order)
  prove order.cups.has(:a) and order.cups.has(:b)
}

proof fn only_the_cups_picked_count(order: Order, one: [Int], other: [Int]) {
  require every at in 0..order.cups.size { one.has(at) == other.has(at) }
  claim order.is_solved_by(one) == order.is_solved_by(other)
}
