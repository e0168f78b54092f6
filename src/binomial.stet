// Exact odds for the number of right answers from a panel.
//
// Each taster, independently of the others, meets one of `odds.whole` equally likely cases, and is
// right in `odds.part` of them. A chance is then a count of the whole panel's cases, so it needs
// only whole numbers, and nothing is ever rounded.
//
// A taster here has one tray. Guesses are independent even if one person makes several, so each of
// those can count as a taster. For noticers with several trays, see crowd.stet.
import big { Integer }
import ./fraction { Fraction }
import ./percent { Chance }

part proofs/binomial

// The number of cases for a whole panel.
pub spec fn all_ways(odds: Fraction, tasters: Int) -> Int { odds.whole.power(tasters) }

// The number of cases with exactly this many right answers. The last taster is either right or
// wrong.
pub spec fn ways_exactly(odds: Fraction, tasters: Int, right: Int) -> Int {
  claim result >= 0
  claim if right < 0 or right > max(tasters, 0) { result == 0 }

  if tasters <= 0 { return Int(right == 0) }
  odds.part * ways_exactly(odds, tasters - 1, right - 1)
    + (odds.whole - odds.part) * ways_exactly(odds, tasters - 1, right)
}

// The number of cases with this many right answers or more.
pub spec fn ways_at_least(odds: Fraction, tasters: Int, right: Int) -> Int {
  claim result >= 0
  claim if right > max(tasters, 0) { result == 0 }

  if tasters <= 0 { return Int(right <= 0) }
  odds.part * ways_at_least(odds, tasters - 1, right - 1)
    + (odds.whole - odds.part) * ways_at_least(odds, tasters - 1, right)
}

// The number of cases with this many right answers or fewer.
pub spec fn ways_at_most(odds: Fraction, tasters: Int, right: Int) -> Int {
  all_ways(odds, tasters) - ways_at_least(odds, tasters, right + 1)
}

// A running score, and how likely it is. Adding a taster takes a few passes over the big numbers,
// where working out their chances afresh would take a few for each taster so far.
pub type Tally {
  pub readonly odds: Fraction,
  pub readonly tasters: Size,
  pub readonly right: Size,
  exactly: Integer,
  more: Integer,
  total: Integer,
}
  claim @right <= @tasters
  claim @exactly.value() == ways_exactly(@odds, @tasters, @right)
  claim @more.value() == ways_at_least(@odds, @tasters, @right + 1)
  claim @total.value() == all_ways(@odds, @tasters)

pub fn Tally.new(odds: Fraction) -> Tally {
  claim result.odds == odds and result.tasters == 0 and result.right == 0

  one = Integer.from_int(1)
  Tally { odds, tasters: 0, right: 0, exactly: one, more: Integer.from_int(0), total: one }
}

pub fn Tally.of(odds: Fraction, tasters: Int, right: Int) -> Tally {
  require 0 <= right <= tasters
  claim result.odds == odds and result.tasters == tasters and result.right == right

  var tally = Tally(odds)
  for taster in 0..tasters {
    invariant tally.odds == odds and tally.tasters == taster and tally.right == min(taster, right)

    tally = tally.with_answer(taster < right)
  }

  tally
}

// Returns the tally after one more taster has answered.
pub fn Tally.with_answer(self, is_right: Bool) -> Tally {
  claim result.odds == @odds and result.tasters == @tasters + 1
  claim result.right == @right + Int(is_right)

  tasters = @tasters + 1
  right = @right + Int(is_right)

  // This is the ratio between neighboring terms of the binomial formula.
  cases = if is_right { @odds.part } else { @odds.whole - @odds.part }
  same_answers = if is_right { right } else { tasters - right }
  proof neighboring_terms(@odds, @tasters, @right)
  exactly = divide(@exactly.mul_int(cases).mul_int(tasters), same_answers)
  proof exact_quotient(exactly.value(), ways_exactly(@odds, tasters, right), same_answers)

  // The old score is beaten if it was beaten already, or if it was matched and the newcomer is
  // right.
  beaten = @more.mul_int(@odds.whole).add(@exactly.mul_int(@odds.part))
  proof tail_step(@odds, tasters, right)
  more = if is_right { beaten.sub(exactly) } else { beaten }

  Tally { odds: @odds, tasters, right, exactly, more, total: @total.mul_int(@odds.whole) }
}

fn divide(dividend: Integer, divisor: Int) -> Integer {
  require divisor > 0
  claim result.value() * divisor <= dividend.value() < (result.value() + 1) * divisor

  division = dividend.div_rem_floor(Integer.from_int(divisor)) else panic("the divisor isn't 0")
  division.quotient
}

// The chance of this score or a higher one.
pub fn Tally.at_least(self) -> Chance {
  claim result.ways.value() == ways_at_least(@odds, @tasters, @right)
  claim result.total.value() == all_ways(@odds, @tasters)

  proof tail_step(@odds, @tasters, @right)
  Chance { ways: @more.add(@exactly), total: @total }
}

// The chance of this score or a lower one.
pub fn Tally.at_most(self) -> Chance {
  claim result.ways.value() == ways_at_most(@odds, @tasters, @right)
  claim result.total.value() == all_ways(@odds, @tasters)

  Chance { ways: @total.sub(@more), total: @total }
}

// The chance of a higher score than this one.
pub fn Tally.above(self) -> Chance {
  claim result.ways.value() == ways_at_least(@odds, @tasters, @right + 1)
  claim result.total.value() == all_ways(@odds, @tasters)

  Chance { ways: @more, total: @total }
}
