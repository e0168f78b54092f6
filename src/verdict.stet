// What a finished tasting shows.
import ./binomial { Tally, all_ways, ways_at_least }
import ./crowd
import ./design { Design }
import ./percent { Chance }

pub table Verdict | text: Str {
  different       | "different"
  similar         | "similar enough"
  undecided       | "undecided"
}

// How many trays each taster answered, and how many of all those answers were right.
pub data Score { trays: List<Size>, right: Int } where 0 <= right <= trays.sum()

// The score of a panel that left no tray out.
pub fn Score.full(tasters: Size, right: Int, rounds: Size = 1) -> Score {
  Score { trays: List.filled(tasters, rounds), right }
}

// The chance of so extreme a score, and whether that's small enough to count.
pub data Evidence { chance: Chance, is_enough: Bool }

pub data Findings {
  verdict: Verdict,
  difference: Evidence,
  similarity: Evidence,
  is_far_below_guessing: Bool,
}

// A small but real difference can give both kinds of evidence. That's `different`, which is the
// cautious answer for a producer who doesn't want the change to be noticed.
table decide(shows_difference: Bool, shows_similarity: Bool) -> Verdict {
  true  | _     => :different
  false | true  => :similar
  false | false => :undecided
}

pub fn weigh(design: Design, score: Score) -> Findings {
  spec shows_difference = design.shows_difference(score.trays.sum(), score.right)
  spec shows_similarity = design.shows_similarity(score.trays, score.right)
  claim result.difference.is_enough == shows_difference
  claim result.similarity.is_enough == shows_similarity
  claim (result.verdict == :different) == shows_difference
  claim (result.verdict == :similar) == (shows_similarity and not shows_difference)
  claim result.is_far_below_guessing == design.is_far_below_guessing(score.trays.sum(), score.right)

  // The chance that guessers score this high.
  claim result.difference.chance.is_exactly(
    ways_at_least(design.guessing, score.trays.sum(), score.right),
    all_ways(design.guessing, score.trays.sum()),
  )

  // The chance of a score this low if too many can tell.
  claim result.similarity.chance.is_exactly(
    design.crowd.ways_at_most(score.trays, score.right),
    design.crowd.all_ways(score.trays),
  )

  guessers = Tally.of(design.guessing, score.trays.sum(), score.right)
  this_high = guessers.at_least()
  this_low = if score.trays.all(count => count == 1) {
    // These answers are independent, which is far quicker for a large panel.
    proof crowd.single_trays_are_binomial(design.crowd, design.noticing, score.trays, score.right)
    Tally.of(design.noticing, score.trays.size, score.right).at_most()
  } else {
    design.crowd.at_most(score.trays, score.right)
  }

  difference = Evidence { is_enough: this_high.meets(design.false_alarm), chance: this_high }
  similarity = Evidence { is_enough: this_low.meets(design.miss), chance: this_low }
  Findings {
    verdict: decide(difference.is_enough, similarity.is_enough),
    difference,
    similarity,
    is_far_below_guessing: guessers.at_most().is_under_one_in(100),
  }
}
