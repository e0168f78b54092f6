// The question that a tasting asks, and what counts as evidence for each answer.
import ./binomial { all_ways, ways_at_least, ways_at_most }
import ./crowd { Crowd }
import ./fraction { Fraction }
import ./method { Method }
import ./percent { Percent, all_units, is_within }
import ./risk { Risk }

pub const max_rounds = 25

// How many trays each taster is served.
pub type Rounds = Int where 1 <= it <= max_rounds

// A test and the producer's limits.
pub data Goal { method: Method, false_alarm: Risk, miss: Risk, noticers: Percent }

// A goal, the number of rounds to meet it in, and the odds that follow from it.
pub type Design {
  pub readonly method: Method,
  pub readonly rounds: Rounds,
  pub readonly false_alarm: Risk,   // The limit on calling the oils different when nobody can tell.
  pub readonly miss: Risk,          // The limit on not doing so when `noticers` can.
  pub readonly noticers: Percent,   // The share of people who can tell that would be too many.
  pub readonly guessing: Fraction,  // The odds of a right answer if nobody can tell.
  pub readonly noticing: Fraction,  // The odds of a right answer if `noticers` can.
  pub readonly crowd: Crowd,        // The same, in the form that tasters with several trays need.
}
  claim @guessing == @method.guess()
  claim @crowd.guess == @guessing and @crowd.has_odds(@noticing)
  claim @crowd.share.part * all_units == @noticers.units * @crowd.share.whole
  // A wrong answer takes someone who doesn't notice, and who then guesses wrong.
  claim (@noticing.whole - @noticing.part) * all_units * @guessing.whole
    == (all_units - @noticers.units) * (@guessing.whole - @guessing.part) * @noticing.whole

pub fn Goal.in_rounds(self, rounds: Rounds) -> Design {
  claim result.method == @method and result.noticers == @noticers and result.rounds == rounds
  claim result.false_alarm == @false_alarm and result.miss == @miss

  Goal { method, false_alarm, miss, noticers } = self
  guessing = method.guess()
  share = noticers.fraction()
  noticing = Fraction {
    part: share.part * guessing.whole + (share.whole - share.part) * guessing.part,
    whole: share.whole * guessing.whole,
  }

  crowd = Crowd { share, guess: guessing }
  Design { method, rounds, false_alarm, miss, noticers, guessing, noticing, crowd }
}

// How many trays each taster has, if none is left out.
pub spec fn Design.trays_each(self, tasters: Int) -> [Size] {
  claim result.size == max(tasters, 0) and result.sum() == max(tasters, 0) * @rounds
  claim every count in result { count == @rounds }

  range_list(0, tasters).map(_ => Size(@rounds))
}

// Evidence of a difference: guessers would seldom score this high.
pub spec fn Design.shows_difference(self, trays: Int, right: Int) -> Bool {
  is_within(ways_at_least(@guessing, trays, right), all_ways(@guessing, trays), @false_alarm)
}

// Evidence of similarity: if too many people could tell, a panel would seldom score this low. That
// depends on how many trays each taster answered.
pub spec fn Design.shows_similarity(self, trays: [Size], right: Int) -> Bool {
  is_within(@crowd.ways_at_most(trays, right), @crowd.all_ways(trays), @miss)
}

// A sign of a mistake in the tasting: even guessers would score this low less than 1 time in 100.
pub spec fn Design.is_far_below_guessing(self, trays: Int, right: Int) -> Bool {
  ways_at_most(@guessing, trays, right) * 100 < all_ways(@guessing, trays)
}
