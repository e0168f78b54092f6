// What a finished tasting shows.
import ./binomial { Tally, all_ways, ways_at_least, ways_at_most }
import ./design { Design }
import ./percent { Chance }

pub table Verdict | text: Str {
  different       | "different"
  similar         | "similar enough"
  undecided       | "undecided"
}

pub data Score { tasters: Int, right: Int } where 0 <= right <= tasters

// The chance of so extreme a score, and whether that's small enough to count.
pub data Evidence { chance: Chance, is_enough: Bool }

pub data Findings { verdict: Verdict, difference: Evidence, similarity: Evidence }

// A small but real difference can give both kinds of evidence. NOTES.md says why that's
// `different`.
table decide(shows_difference: Bool, shows_similarity: Bool) -> Verdict {
  true  | _     => :different
  false | true  => :similar
  false | false => :undecided
}

pub fn weigh(design: Design, score: Score) -> Findings {
  spec shows_difference = design.shows_difference(score.tasters, score.right)
  spec shows_similarity = design.shows_similarity(score.tasters, score.right)
  claim result.difference.is_enough == shows_difference
  claim result.similarity.is_enough == shows_similarity
  claim (result.verdict == :different) == shows_difference
  claim (result.verdict == :similar) == (shows_similarity and not shows_difference)

  // The chance that guessers score this high.
  claim result.difference.chance.is_exactly(
    ways_at_least(design.guessing, score.tasters, score.right),
    all_ways(design.guessing, score.tasters),
  )

  // The chance of a score this low if too many can tell.
  claim result.similarity.chance.is_exactly(
    ways_at_most(design.noticing, score.tasters, score.right),
    all_ways(design.noticing, score.tasters),
  )

  this_high = Tally.of(design.guessing, score.tasters, score.right).at_least()
  this_low = Tally.of(design.noticing, score.tasters, score.right).at_most()
  difference = Evidence { is_enough: this_high.meets(design.false_alarm), chance: this_high }
  similarity = Evidence { is_enough: this_low.meets(design.miss), chance: this_low }
  Findings { verdict: decide(difference.is_enough, similarity.is_enough), difference, similarity }
}
