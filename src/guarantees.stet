// What the producer can count on from a whole tasting. Nothing here runs: it's all proved.
import ./binomial { all_ways, ways_at_least, ways_exactly }
import ./crowd { Crowd }
import ./design { Design }
import ./fraction { Fraction }
import ./method { Answer, Method, Order }
import ./panel { Panel }
import ./percent { Percent, is_within }
import ./verdict { Score, weigh }

// Adds up the cases that give evidence of a difference, among the scores in `low..=trays`.
spec fn ways_to_differ(design: Design, odds: Fraction, trays: Int, low: Int) -> Int {
  decreases trays + 1 - low

  if low > trays { return 0 }
  here = if design.shows_difference(trays, low) { ways_exactly(odds, trays, low) } else { 0 }
  here + ways_to_differ(design, odds, trays, low + 1)
}

// Adds up the cases that give evidence of similarity, among the scores in `0..=high`.
spec fn ways_to_pass(design: Design, actual: Crowd, trays: [Size], high: Int) -> Int {
  decreases high + 1

  if high < 0 { return 0 }
  exactly = actual.ways_at_most(trays, high) - actual.ways_at_most(trays, high - 1)
  here = if design.shows_similarity(trays, high) { exactly } else { 0 }
  here + ways_to_pass(design, actual, trays, high - 1)
}

// True if at least as many of these people can tell as the producer's limit.
spec fn has_too_many_noticers(design: Design, actual: Crowd) -> Bool {
  actual.guess == design.guessing
    and design.noticers.units * actual.share.whole <= actual.share.part * percent.all_units
}

// However many trays are answered, oils that nobody can tell apart are seldom called different.
pub proof fn false_alarms_are_rare(design: Design, trays: Size) {
  claim is_within(
    ways_to_differ(design, design.guessing, trays, 0),
    all_ways(design.guessing, trays),
    design.false_alarm,
  )

  false_alarms_from(design, trays, 0)
}

// However many trays each taster answers, oils that too many can tell apart seldom pass as similar.
pub proof fn false_passes_are_rare(design: Design, trays: [Size], actual: Crowd) {
  require has_too_many_noticers(design, actual)
  claim is_within(
    ways_to_pass(design, actual, trays, trays.sum()),
    actual.all_ways(trays),
    design.miss,
  )

  false_passes_up_to(design, actual, trays, trays.sum())
}

// Oils that every taster told apart never pass as similar, however loose the limits are.
pub proof fn a_perfect_score_never_passes(design: Design, score: Score) {
  require score.right == score.trays.sum()
  claim if weigh(design, score) returns findings { findings.verdict != :similar }

  crowd.no_score_is_higher(design.crowd, score.trays, 0, 0, score.right)
}

// A panel that meets both limits is scored just as its plan says, and so is never undecided.
pub proof fn scoring_follows_the_plan(panel: Panel, score: Score) {
  require panel.is_enough(), score.trays == panel.design.trays_each(panel.tasters())
  claim if weigh(panel.design, score) returns findings {
    findings.verdict == if score.right >= panel.threshold() { :different } else { :similar }
  }

  design = panel.design
  binomial.tail_shrinks(design.guessing, panel.trays(), panel.threshold(), score.right)
  binomial.tail_shrinks(design.guessing, panel.trays(), score.right, panel.threshold() - 1)
  crowd.head_grows(design.crowd, score.trays, 0, 0, score.right, panel.threshold() - 1)
}

// Whichever cups a taster favors, they're right in the share of the orders that the odds say.
pub proof fn no_answer_is_luckier(method: Method, answer: Answer) {
  require method.allows(answer)
  claim method.orders().count(order => order.is_solved_by(answer)) * method.guess().whole
    == method.orders().size * method.guess().part
}

// Whichever order a taster is served, the share of the answers that are right is what the odds say.
pub proof fn no_order_is_easier(method: Method, order: Order) {
  require method.orders().has(order)
  claim method.answers().count(answer => order.is_solved_by(answer)) * method.guess().whole
    == method.answers().size * method.guess().part
}

proof fn false_alarms_from(design: Design, trays: Size, low: Int) {
  decreases trays + 1 - low

  spec ways = ways_to_differ(design, design.guessing, trays, low)
  claim ways <= ways_at_least(design.guessing, trays, low)
  claim is_within(ways, all_ways(design.guessing, trays), design.false_alarm)

  if low <= trays {
    binomial.tail_step(design.guessing, trays, low)
    false_alarms_from(design, trays, low + 1)
  }
}

proof fn false_passes_up_to(design: Design, actual: Crowd, trays: [Size], high: Int) {
  decreases high + 1
  require has_too_many_noticers(design, actual)

  spec ways = ways_to_pass(design, actual, trays, high)
  claim ways <= actual.ways_at_most(trays, high)
  claim is_within(ways, actual.all_ways(trays), design.miss)

  if high < 0 {
    crowd.no_score_is_lower(actual, trays, 0, 0, high)
  } else {
    crowd.head_grows(actual, trays, 0, 0, high - 1, high)
    crowd.more_noticers_score_higher(design.crowd, actual, trays, 0, 0, high)
    false_passes_up_to(design, actual, trays, high - 1)
    if design.shows_similarity(trays, high) {
      smaller_chance_is_within(
        actual.ways_at_most(trays, high),
        actual.all_ways(trays),
        design.crowd.ways_at_most(trays, high),
        design.crowd.all_ways(trays),
        design.miss,
      )
    }
  }
}

proof fn smaller_chance_is_within(
  ways: Int,
  total: Int,
  more_ways: Int,
  more_total: Int,
  limit: Percent,
) {
  require total > 0, more_total > 0, ways * more_total <= more_ways * total
  require is_within(more_ways, more_total, limit)
  claim is_within(ways, total, limit)
}
