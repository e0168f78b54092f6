// Exact odds for the total score of tasters who have several trays each.
//
// Those trays aren't independent. Each taster is either a noticer, who gets all of theirs right, or
// else guesses afresh at each. As in binomial.stet, a chance is a count of equally likely cases:
// `share.whole` of them for each taster, and `guess.whole` for each tray.
import big { Integer }
import ./binomial { Tally }
import ./fraction { Fraction }
import ./percent { Chance }

// The people whom tasters are drawn from: the share who notice, and the odds of anyone else's
// guess.
pub data Crowd { share: Fraction, guess: Fraction }

// The number of cases for a whole panel. `trays` has how many each taster answered.
pub spec fn Crowd.all_ways(self, trays: [Size]) -> Int {
  @share.whole.power(trays.size) * @guess.whole.power(trays.sum())
}

// The number of cases with this many right answers or fewer.
pub spec fn Crowd.ways_at_most(self, trays: [Size], right: Int) -> Int {
  @ways_beside(trays, 0, 0, right)
}

// The same, along with some other trays that are known to be noticed or guessed at. The last taster
// adds all of theirs to one kind or the other.
spec fn Crowd.ways_beside(self, trays: [Size], noticed: Int, guessed: Int, right: Int) -> Int {
  last = trays.last() else return @guess.whole.power(noticed)
    * binomial.ways_at_most(@guess, guessed, right - noticed)

  others = trays[..trays.size - 1]
  @share.part * @ways_beside(others, noticed + last, guessed, right)
    + (@share.whole - @share.part) * @ways_beside(others, noticed, guessed + last, right)
}

// The chance of this score or a lower one.
pub fn Crowd.at_most(self, trays: [Size], right: Int) -> Chance {
  require 0 <= right <= trays.sum()
  claim result.is_exactly(@ways_at_most(trays, right), @all_ways(trays))

  // Tasters are taken into account one at a time. `ways` has a count for each number of the other
  // tasters' trays that could be guessed at, so in the end it has just one.
  var ways = ways_by_guesses(@guess, trays.sum(), right)
  for count in trays {
    ways = List.filled_by(
      ways.size - count,
      guessed => ways[guessed].mul_int(@share.part)
        .add(ways[guessed + count].mul_int(@share.whole - @share.part)),
    )
  }

  total = power(@share.whole, trays.size).mul(power(@guess.whole, trays.sum()))
  Chance { ways: ways[0], total }
}

// For each number of the trays that could be guessed at, while the rest are noticed, counts the
// cases with this many right answers or fewer.
fn ways_by_guesses(guess: Fraction, trays: Int, right: Int) -> List<Integer> {
  require 0 <= right <= trays

  // Only a guess can be wrong, so with fewer guesses than this, the score is always higher.
  wrong = trays - right
  var ways = List.filled(wrong, Integer.from_int(0)), guesses = Tally.of(guess, wrong, 0)
  for noticed in reverse 0..right + 1 {
    ways.push(power(guess.whole, noticed).mul(guesses.at_most().ways))
    guesses = guesses.with_answer(true)
  }

  ways
}

fn power(base: Int, exponent: Size) -> Integer { Integer.from_int(base).pow(exponent) }
