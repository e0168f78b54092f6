// The three kinds of trial: how the cups can be served, which answers are right, and so how often a
// guess is.
import ./fraction { Fraction }

// A cup is one that the taster may pick, so a reference doesn't count as one.
pub table Method | title: Str | cup_count: Size | pick_count: Size | task: Str {
  triangle       | "Triangle" | 3               | 1                | "pick the odd cup from three"
  tetrad         | "Tetrad"   | 4               | 2                | "sort four cups into two pairs"
  duo_trio       | "Duo-trio" | 2               | 1                | "match one of two cups to a reference"
}

pub type Oil = a | b

// What one taster is served, from left to right.
pub data Order { reference: Oil?, cups: List<Oil> }

// The positions of the cups that a taster picks. In a tetrad, they're either one of the two pairs.
pub type Answer = List<Int>

fn Oil.letter(self) -> Str {
  if self == :a { "A" } else { "B" }
}

spec fn Oil.spelling(self) -> u8 {
  if self == :a { 'A' } else { 'B' }
}

// An order is written as ABA, or as A:BA if it has a reference.
pub spec fn Order.spelling(self) -> List<u8> {
  letters = @cups.map(oil => oil.spelling())
  if @reference is some(oil) { [oil.spelling(), ':'] + letters } else { letters }
}

pub proof fn spellings_differ(one: Order, other: Order) {
  claim (one.spelling() == other.spelling()) == (one == other)
}

pub fn Order.text(self) -> Text {
  claim result == @spelling()

  letters = @cups.map(oil => oil.letter()).join("")
  if @reference is some(oil) { "{oil.letter()}:{letters}" } else { letters }
}

// True if the order is a possible one for this test.
pub spec fn Method.can_serve(self, order: Order) -> Bool {
  cups = order.cups
  match self {
    :triangle => order.reference is none and cups.size == 3 and cups.has(:a) and cups.has(:b)
    :tetrad => order.reference is none and cups.size == 4 and cups.count_of(:a) == 2
    :duo_trio => order.reference is not none and cups.size == 2 and cups[0] != cups[1]
  }
}

// Lists every way to fill this many cups with the two oils.
fn pourings(cup_count: Size) -> List<List<Oil>> {
  var rows: List<List<Oil>> = [[]]
  for _ in 0..cup_count { rows = rows.flat_map(row => Oil.all.map(oil => row + [oil])) }
  rows
}

fn count_oil(cups: [Oil], oil: Oil) -> Int { cups.count(cup => cup == oil) }

fn Method.list_orders(self) -> List<Order> {
  // The cups are split between the oils as evenly as their number allows.
  rows = pourings(@cup_count).filter(cups => (count_oil(cups, :a) - count_oil(cups, :b)).abs() <= 1)
  match self {
    :triangle | :tetrad => rows.map(cups => Order { reference: none, cups })
    :duo_trio => Oil.all.flat_map(oil => rows.map(cups => Order { reference: oil, cups }))
  }
}

const serving_orders: List<List<Order>> = Method.all.map(method => method.list_orders())

// Lists every possible serving order, once each.
pub fn Method.orders(self) -> [Order] {
  claim result.size > 0
  claim every order: Order { result.has(order) == @can_serve(order) }
  claim every order in result { result.count_of(order) == 1 }

  serving_orders[Int(self)]
}

// True if the answer picks as many different cups as the test asks for, from left to right.
pub spec fn Method.allows(self, answer: [Int]) -> Bool {
  answer.size == @pick_count
    and every position in answer { 0 <= position < @cup_count }
    and every at in 1..answer.size { answer[at - 1] < answer[at] }
}

fn Method.list_answers(self) -> List<Answer> {
  var answers = List<Answer>()
  for first in 0..@cup_count {
    match self {
      :triangle | :duo_trio => answers.push([first])
      :tetrad => for second in first + 1..@cup_count { answers.push([first, second]) }
    }
  }

  answers
}

const possible_answers: List<List<Answer>> = Method.all.map(method => method.list_answers())

// Lists every answer that a taster could give, once each.
pub fn Method.answers(self) -> [Answer] {
  claim every answer: Answer { result.has(answer) == @allows(answer) }
  claim every answer in result { result.count_of(answer) == 1 }

  possible_answers[Int(self)]
}

// What a right answer is, in all three tests: it picks every cup of one oil and no other cup. If
// there's a reference, it has to be that oil.
pub spec fn Order.is_solved_by(self, answer: [Int]) -> Bool {
  any oil in Oil.all {
    (@reference else oil) == oil and every at, cup in @cups { answer.has(at) == (cup == oil) }
  }
}

pub fn Method.is_right(self, order: Order, answer: Answer) -> Bool {
  require answer.size == @pick_count, answer.all(position => 0 <= position < order.cups.size)
  claim if @can_serve(order) and @allows(answer) { result == order.is_solved_by(answer) }

  picked = order.cups[answer[0]]
  match self {
    :triangle => count_oil(order.cups, picked) == 1
    :tetrad => picked == order.cups[answer[1]]
    :duo_trio => order.reference == picked
  }
}

// Tries every answer on every order, and counts those that are right.
pub fn Method.right_guesses(self) -> Fraction {
  orders = @orders()
  answers = @answers()
  Fraction {
    part: orders.sum(order => answers.count(answer => @is_right(order, answer))),
    whole: orders.size * answers.size,
  }
}

const guessing_odds: List<Fraction> = Method.all.map(method => method.right_guesses().reduced())

// The chance that a taster who can't tell the oils apart is right anyway.
pub fn Method.guess(self) -> Fraction {
  // These are the odds that the textbooks give.
  claim result == Fraction { part: 1, whole: if self == :duo_trio { 2 } else { 3 } }

  guessing_odds[Int(self)]
}
