// Exact odds for the total score of tasters who have several trays each.
//
// Those trays aren't independent. Each taster is either a noticer, who gets all of theirs right, or
// else guesses afresh at each. As in binomial.stet, a chance is a count of equally likely cases:
// `share.whole` of them for each taster, and `guess.whole` for each tray.
import big { Integer }
import ./binomial { Tally }
import ./fraction { Fraction }
import ./percent { Chance }

part proofs/crowd

// The people whom tasters are drawn from: the share who notice, and the odds of anyone else's
// guess.
pub data Crowd { share: Fraction, guess: Fraction }

// True if these are the odds that someone from the crowd gets a single tray right.
pub spec fn Crowd.has_odds(self, odds: Fraction) -> Bool {
  odds.whole == @share.whole * @guess.whole
    and odds.part == @share.part * @guess.whole + (@share.whole - @share.part) * @guess.part
}

// The number of cases for a whole panel. `trays` has how many each taster answered.
pub spec fn Crowd.all_ways(self, trays: [Size]) -> Int {
  @share.whole.power(trays.size) * @guess.whole.power(trays.sum())
}

// The number of cases with this many right answers or fewer.
pub spec fn Crowd.ways_at_most(self, trays: [Size], right: Int) -> Int {
  @ways_beside(trays, 0, 0, right)
}

// The same, along with some other trays that are known to be noticed or guessed at. The last taster
// adds all of theirs to one kind or the other.
pub spec fn Crowd.ways_beside(self, trays: [Size], noticed: Int, guessed: Int, right: Int) -> Int {
  last = trays.last() else return @guess.whole.power(noticed)
    * binomial.ways_at_most(@guess, guessed, right - noticed)

  others = trays[..trays.size - 1]
  @share.part * @ways_beside(others, noticed + last, guessed, right)
    + (@share.whole - @share.part) * @ways_beside(others, noticed, guessed + last, right)
}

// The chance of this score or a lower one.
pub fn Crowd.at_most(self, trays: [Size], right: Int) -> Chance {
  require 0 <= right <= trays.sum()
  claim result.is_exactly(@ways_at_most(trays, right), @all_ways(trays))

  // Tasters are taken into account one at a time. `ways` has a count for each number of the other
  // tasters' trays that could be guessed at, so in the end it has just one.
  var ways = ways_by_guesses(self, trays.sum(), right)
  for at, count in trays {
    invariant has_ways(ways, self, trays[..at], trays[at..].sum(), right)

    ways = List.filled_by(
      ways.size - count,
      guessed => ways[guessed].mul_int(@share.part)
        .add(ways[guessed + count].mul_int(@share.whole - @share.part)),
    )
  }

  total = power(@share.whole, trays.size).mul(power(@guess.whole, trays.sum()))
  Chance { ways: ways[0], total }
}

// For each number of the trays that could be guessed at, while the rest are noticed, counts the
// cases with this many right answers or fewer.
fn ways_by_guesses(crowd: Crowd, trays: Int, right: Int) -> List<Integer> {
  require 0 <= right <= trays
  claim has_ways(result, crowd, [], trays, right)

  // Only a guess can be wrong, so with fewer guesses than this, the score is always higher.
  wrong = trays - right
  var ways = List.filled(wrong, Integer.from_int(0)), guesses = Tally.of(crowd.guess, wrong, 0)
  prove every guessed in 0..wrong {
    crowd.ways_beside([], trays - guessed, guessed, right) == 0
  } by {
    no_score_is_lower(crowd, [], trays - guessed, guessed, right)
  }

  for noticed in reverse 0..right + 1 {
    invariant ways.size == trays + 1 - noticed
    invariant guesses.odds == crowd.guess
      and guesses.trays == ways.size
      and guesses.right == ways.size - wrong
    invariant every guessed in 0..ways.size {
      ways[guessed].value() == crowd.ways_beside([], trays - guessed, guessed, right)
    }

    ways.push(power(crowd.guess.whole, noticed).mul(guesses.at_most().ways))
    guesses = guesses.with_answer(true)
  }

  ways
}

fn power(base: Int, exponent: Size) -> Integer {
  claim result.value() == base.power(exponent)

  proof same_powers(base, exponent)
  Integer.from_int(base).pow(exponent)
}
