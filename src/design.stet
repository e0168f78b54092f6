// The question that a tasting asks, and what counts as evidence for each answer.
import ./binomial { all_ways, ways_at_least, ways_at_most }
import ./fraction { Fraction }
import ./method { Method }
import ./percent { Percent, all_units, is_within }

pub type Risk = Percent where it.units < all_units, "must be below 100%"

// A test and the producer's limits.
pub type Design {
  pub readonly method: Method,
  pub readonly false_alarm: Risk,   // The limit on calling the oils different when nobody can tell.
  pub readonly miss: Risk,          // The limit on not doing so when `noticers` can.
  pub readonly noticers: Percent,   // The share of people who can tell that would be too many.
  pub readonly guessing: Fraction,  // The odds of a right answer if nobody can tell.
  pub readonly noticing: Fraction,  // The odds of a right answer if `noticers` can.
}
  claim @guessing == @method.guess()
  // A wrong answer takes someone who doesn't notice, and who then guesses wrong.
  claim (@noticing.whole - @noticing.part) * all_units * @guessing.whole
    == (all_units - @noticers.units) * (@guessing.whole - @guessing.part) * @noticing.whole

pub fn Design.new(method: Method, false_alarm: Risk, miss: Risk, noticers: Percent) -> Design {
  claim result.method == method and result.noticers == noticers
  claim result.false_alarm == false_alarm and result.miss == miss

  guessing = method.guess()
  share = noticers.fraction()
  noticing = Fraction {
    part: share.part * guessing.whole + (share.whole - share.part) * guessing.part,
    whole: share.whole * guessing.whole,
  }

  Design { method, false_alarm, miss, noticers, guessing, noticing }
}

// Evidence of a difference: guessers would seldom score this high.
pub spec fn Design.shows_difference(self, tasters: Int, right: Int) -> Bool {
  is_within(ways_at_least(@guessing, tasters, right), all_ways(@guessing, tasters), @false_alarm)
}

// Evidence of similarity: if too many people could tell, a panel would seldom score this low.
pub spec fn Design.shows_similarity(self, tasters: Int, right: Int) -> Bool {
  is_within(ways_at_most(@noticing, tasters, right), all_ways(@noticing, tasters), @miss)
}
