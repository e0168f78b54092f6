part of crowd

// What `at_most` holds once the tasters in `done` are accounted for, and `left` trays are not.
spec fn has_ways(ways: [Integer], crowd: Crowd, done: [Size], left: Int, right: Int) -> Bool {
  ways.size == left + 1 and every guessed in 0..ways.size {
    ways[guessed].value() == crowd.ways_beside(done, left - guessed, guessed, right)
  }
}

// The library of big numbers has its own term for a power.
proof fn same_powers(base: Int, exponent: Int) {
  claim big.power(base, exponent) == base.power(exponent)

  if exponent > 0 { same_powers(base, exponent - 1) }
}

// A noticed tray adds one to the score, in all of its cases.
proof fn one_more_noticed(crowd: Crowd, trays: [Size], noticed: Int, guessed: Int, right: Int) {
  require noticed >= 0
  claim crowd.ways_beside(trays, noticed + 1, guessed, right)
    == crowd.guess.whole * crowd.ways_beside(trays, noticed, guessed, right - 1)

  if trays.last() is some(last) {
    one_more_noticed(crowd, trays[..trays.size - 1], noticed + last, guessed, right)
    one_more_noticed(crowd, trays[..trays.size - 1], noticed, guessed + last, right)
  }
}

// A guess adds one to the score in some of its cases, and nothing in the rest.
proof fn one_more_guessed(crowd: Crowd, trays: [Size], noticed: Int, guessed: Int, right: Int) {
  require guessed >= 0
  claim crowd.ways_beside(trays, noticed, guessed + 1, right)
    == crowd.guess.part * crowd.ways_beside(trays, noticed, guessed, right - 1)
      + (crowd.guess.whole - crowd.guess.part) * crowd.ways_beside(trays, noticed, guessed, right)

  if trays.last() is some(last) {
    one_more_guessed(crowd, trays[..trays.size - 1], noticed + last, guessed, right)
    one_more_guessed(crowd, trays[..trays.size - 1], noticed, guessed + last, right)
  } else {
    binomial.head_step(crowd.guess, guessed, right - noticed)
  }
}

// A higher score is no harder to stay within.
pub proof fn head_grows(
  crowd: Crowd,
  trays: [Size],
  noticed: Int,
  guessed: Int,
  low: Int,
  high: Int,
) {
  claim if low <= high {
    crowd.ways_beside(trays, noticed, guessed, low)
      <= crowd.ways_beside(trays, noticed, guessed, high)
  }

  if trays.last() is some(last) {
    head_grows(crowd, trays[..trays.size - 1], noticed + last, guessed, low, high)
    head_grows(crowd, trays[..trays.size - 1], noticed, guessed + last, low, high)
  } else {
    binomial.tail_shrinks(crowd.guess, guessed, low - noticed + 1, high - noticed + 1)
  }
}

// No score is below the number of noticed trays.
pub proof fn no_score_is_lower(
  crowd: Crowd,
  trays: [Size],
  noticed: Int,
  guessed: Int,
  right: Int,
) {
  require right < noticed
  claim crowd.ways_beside(trays, noticed, guessed, right) == 0

  if trays.last() is some(last) {
    no_score_is_lower(crowd, trays[..trays.size - 1], noticed + last, guessed, right)
    no_score_is_lower(crowd, trays[..trays.size - 1], noticed, guessed + last, right)
  } else {
    binomial.no_score_is_negative(crowd.guess, guessed, right - noticed + 1)
  }
}

// No score is above the number of trays.
pub proof fn no_score_is_higher(
  crowd: Crowd,
  trays: [Size],
  noticed: Int,
  guessed: Int,
  right: Int,
) {
  require noticed >= 0, guessed >= 0, right == noticed + guessed + trays.sum()
  claim crowd.ways_beside(trays, noticed, guessed, right)
    == crowd.share.whole.power(trays.size) * crowd.guess.whole.power(right)

  if trays.last() is some(last) {
    no_score_is_higher(crowd, trays[..trays.size - 1], noticed + last, guessed, right)
    no_score_is_higher(crowd, trays[..trays.size - 1], noticed, guessed + last, right)
  } else {
    power_of_sum(crowd.guess.whole, noticed, guessed)
  }
}

// Noticing some trays makes a low score no likelier than guessing at them does.
proof fn noticing_scores_higher(
  crowd: Crowd,
  trays: [Size],
  noticed: Int,
  guessed: Int,
  count: Int,
  right: Int,
) {
  decreases count
  require noticed >= 0, guessed >= 0, count >= 0
  claim crowd.ways_beside(trays, noticed + count, guessed, right)
    <= crowd.ways_beside(trays, noticed, guessed + count, right)

  if count > 0 {
    noticing_scores_higher(crowd, trays, noticed + 1, guessed, count - 1, right)
    one_more_noticed(crowd, trays, noticed, guessed + count - 1, right)
    one_more_guessed(crowd, trays, noticed, guessed + count - 1, right)
    head_grows(crowd, trays, noticed, guessed + count - 1, right - 1, right)
  }
}

// So the more people notice, the less likely a low score is.
pub proof fn more_noticers_score_higher(
  few: Crowd,
  many: Crowd,
  trays: [Size],
  noticed: Int,
  guessed: Int,
  right: Int,
) {
  require few.guess == many.guess,
    few.share.part * many.share.whole <= many.share.part * few.share.whole
  require noticed >= 0, guessed >= 0
  claim many.ways_beside(trays, noticed, guessed, right) * few.share.whole.power(trays.size)
    <= few.ways_beside(trays, noticed, guessed, right) * many.share.whole.power(trays.size)

  if trays.last() is some(last) {
    others = trays[..trays.size - 1]
    more_noticers_score_higher(few, many, others, noticed + last, guessed, right)
    more_noticers_score_higher(few, many, others, noticed, guessed + last, right)
    noticing_scores_higher(few, others, noticed, guessed, last, right)
    binomial.weighted_means(
      few.share,
      -few.ways_beside(others, noticed + last, guessed, right)
        * many.share.whole.power(others.size),
      -few.ways_beside(others, noticed, guessed + last, right)
        * many.share.whole.power(others.size),
      many.share,
      -many.ways_beside(others, noticed + last, guessed, right)
        * few.share.whole.power(others.size),
      -many.ways_beside(others, noticed, guessed + last, right)
        * few.share.whole.power(others.size),
    )
  }
}

// With one tray each, the answers are independent, and so the odds are binomial.
pub proof fn single_trays_are_binomial(crowd: Crowd, odds: Fraction, trays: [Size], right: Int) {
  require crowd.has_odds(odds), every count in trays { count == 1 }
  claim crowd.ways_at_most(trays, right) == binomial.ways_at_most(odds, trays.size, right)
  claim crowd.all_ways(trays) == binomial.all_ways(odds, trays.size)

  if trays.size > 0 {
    others = trays[..trays.size - 1]
    single_trays_are_binomial(crowd, odds, others, right - 1)
    single_trays_are_binomial(crowd, odds, others, right)
    one_more_noticed(crowd, others, 0, 0, right)
    one_more_guessed(crowd, others, 0, 0, right)
    binomial.head_step(odds, others.size, right)
  }
}
