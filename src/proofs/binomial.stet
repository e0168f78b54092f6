part of binomial

// A tail is its first term and the rest.
pub proof fn tail_step(odds: Fraction, trays: Int, right: Int) {
  claim ways_at_least(odds, trays, right)
    == ways_exactly(odds, trays, right) + ways_at_least(odds, trays, right + 1)

  if trays > 0 {
    tail_step(odds, trays - 1, right - 1)
    tail_step(odds, trays - 1, right)
  }
}

// How a term changes with one more right answer, and with one more wrong one.
proof fn neighboring_terms(odds: Fraction, trays: Int, right: Int) {
  require trays >= 0
  claim ways_exactly(odds, trays + 1, right + 1) * (right + 1)
    == ways_exactly(odds, trays, right) * odds.part * (trays + 1)
  claim ways_exactly(odds, trays + 1, right) * (trays + 1 - right)
    == ways_exactly(odds, trays, right) * (odds.whole - odds.part) * (trays + 1)
}

// Dividing a multiple leaves nothing over.
proof fn exact_quotient(quotient: Int, factor: Int, divisor: Int) {
  require divisor > 0, quotient * divisor <= factor * divisor < (quotient + 1) * divisor
  claim quotient == factor
}

// A higher score is no easier to reach.
pub proof fn tail_shrinks(odds: Fraction, trays: Int, low: Int, high: Int) {
  decreases high - low
  claim if low <= high {
    ways_at_least(odds, trays, high) <= ways_at_least(odds, trays, low)
  }

  if low < high {
    tail_step(odds, trays, low)
    tail_shrinks(odds, trays, low + 1, high)
  }
}

// One more tray adds either nothing or one to the score.
pub proof fn tail_grows_with_trays(odds: Fraction, trays: Int, right: Int) {
  require trays >= 0
  claim ways_at_least(odds, trays + 1, right + 1) <= odds.whole * ways_at_least(odds, trays, right)
  claim odds.whole * ways_at_least(odds, trays, right) <= ways_at_least(odds, trays + 1, right)
}

// Every case has a score of 0 or more.
pub proof fn no_score_is_negative(odds: Fraction, trays: Int, right: Int) {
  require right <= 0
  claim ways_at_least(odds, trays, right) == all_ways(odds, trays)

  if trays > 0 {
    no_score_is_negative(odds, trays - 1, right - 1)
    no_score_is_negative(odds, trays - 1, right)
  }
}

// A score stays this low if the last tray is wrong, or if the others left room for one more.
pub proof fn head_step(odds: Fraction, trays: Int, right: Int) {
  require trays >= 0
  claim ways_at_most(odds, trays + 1, right)
    == odds.part * ways_at_most(odds, trays, right - 1)
      + (odds.whole - odds.part) * ways_at_most(odds, trays, right)
}

// A weighted mean of two numbers grows with each of them, and with the weight on the higher.
pub proof fn weighted_means(
  weight: Fraction,
  high: Int,
  low: Int,
  new_weight: Fraction,
  new_high: Int,
  new_low: Int,
) {
  require weight.part * new_weight.whole <= new_weight.part * weight.whole
  require low <= high, high <= new_high, low <= new_low
  claim (weight.part * high + (weight.whole - weight.part) * low) * new_weight.whole
    <= (new_weight.part * new_high + (new_weight.whole - new_weight.part) * new_low) * weight.whole
}
