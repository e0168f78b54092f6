// Exact odds for the number of right answers from trays that are answered independently.
//
// Each tray meets one of `odds.whole` equally likely cases, and is right in `odds.part` of them. A
// chance is then a count of all the trays' cases, so it needs only whole numbers, and nothing is
// ever rounded.
import big { Integer }
import ./fraction { Fraction }
import ./percent { Chance }

part proofs/binomial

// The number of cases for this many trays.
pub spec fn all_ways(odds: Fraction, trays: Int) -> Int { odds.whole.power(trays) }

// The number of cases with exactly this many right answers. The last tray is either right or wrong.
pub spec fn ways_exactly(odds: Fraction, trays: Int, right: Int) -> Int {
  claim result >= 0
  claim if right < 0 or right > max(trays, 0) { result == 0 }

  if trays <= 0 { return Int(right == 0) }
  odds.part * ways_exactly(odds, trays - 1, right - 1)
    + (odds.whole - odds.part) * ways_exactly(odds, trays - 1, right)
}

// The number of cases with this many right answers or more.
pub spec fn ways_at_least(odds: Fraction, trays: Int, right: Int) -> Int {
  claim result >= 0
  claim if right > max(trays, 0) { result == 0 }

  if trays <= 0 { return Int(right <= 0) }
  odds.part * ways_at_least(odds, trays - 1, right - 1)
    + (odds.whole - odds.part) * ways_at_least(odds, trays - 1, right)
}

// The number of cases with this many right answers or fewer.
pub spec fn ways_at_most(odds: Fraction, trays: Int, right: Int) -> Int {
  all_ways(odds, trays) - ways_at_least(odds, trays, right + 1)
}

// A running score, and how likely it is. Adding a tray takes a few passes over the big numbers,
// where working out their chances afresh would take a few for each tray so far.
pub type Tally {
  pub readonly odds: Fraction,
  pub readonly trays: Size,
  pub readonly right: Size,
  exactly: Integer,
  more: Integer,
  total: Integer,
}
  claim @right <= @trays
  claim @exactly.value() == ways_exactly(@odds, @trays, @right)
  claim @more.value() == ways_at_least(@odds, @trays, @right + 1)
  claim @total.value() == all_ways(@odds, @trays)

pub fn Tally.new(odds: Fraction) -> Tally {
  claim result.odds == odds and result.trays == 0 and result.right == 0

  one = Integer.from_int(1)
  Tally { odds, trays: 0, right: 0, exactly: one, more: Integer.from_int(0), total: one }
}

pub fn Tally.of(odds: Fraction, trays: Int, right: Int) -> Tally {
  require 0 <= right <= trays
  claim result.odds == odds and result.trays == trays and result.right == right

  var tally = Tally(odds)
  for done in 0..trays {
    invariant tally.odds == odds and tally.trays == done and tally.right == min(done, right)

    tally = tally.with_answer(done < right)
  }

  tally
}

// Returns the tally after one more tray has been answered.
pub fn Tally.with_answer(self, is_right: Bool) -> Tally {
  claim result.odds == @odds and result.trays == @trays + 1
  claim result.right == @right + Int(is_right)

  trays = @trays + 1
  right = @right + Int(is_right)

  // This is the ratio between neighboring terms of the binomial formula.
  cases = if is_right { @odds.part } else { @odds.whole - @odds.part }
  same_answers = if is_right { right } else { trays - right }
  proof neighboring_terms(@odds, @trays, @right)
  exactly = divide(@exactly.mul_int(cases).mul_int(trays), same_answers)
  proof exact_quotient(exactly.value(), ways_exactly(@odds, trays, right), same_answers)

  // The old score is beaten if it was beaten already, or if it was matched and the new tray is
  // right.
  beaten = @more.mul_int(@odds.whole).add(@exactly.mul_int(@odds.part))
  proof tail_step(@odds, trays, right)
  more = if is_right { beaten.sub(exactly) } else { beaten }

  Tally { odds: @odds, trays, right, exactly, more, total: @total.mul_int(@odds.whole) }
}

fn divide(dividend: Integer, divisor: Int) -> Integer {
  require divisor > 0
  claim result.value() * divisor <= dividend.value() < (result.value() + 1) * divisor

  division = dividend.div_rem_floor(Integer.from_int(divisor)) else panic("the divisor isn't 0")
  division.quotient
}

// The chance of this score or a higher one.
pub fn Tally.at_least(self) -> Chance {
  claim result.ways.value() == ways_at_least(@odds, @trays, @right)
  claim result.total.value() == all_ways(@odds, @trays)

  proof tail_step(@odds, @trays, @right)
  Chance { ways: @more.add(@exactly), total: @total }
}

// The chance of this score or a lower one.
pub fn Tally.at_most(self) -> Chance {
  claim result.ways.value() == ways_at_most(@odds, @trays, @right)
  claim result.total.value() == all_ways(@odds, @trays)

  Chance { ways: @total.sub(@more), total: @total }
}

// The chance of a higher score than this one.
pub fn Tally.above(self) -> Chance {
  claim result.ways.value() == ways_at_least(@odds, @trays, @right + 1)
  claim result.total.value() == all_ways(@odds, @trays)

  Chance { ways: @more, total: @total }
}
