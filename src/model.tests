// A slow, plain model of the odds, from the textbook formula. It shares no code with the program.
import big { Integer }
import ./method { Method }

// The chance of each score from 0 to `tasters`, as counts out of `whole` to the power `tasters`.
pub fn distribution(part: Int, whole: Int, tasters: Int) -> List<Integer> {
  var pascal_row: List<Integer> = [Integer.from_int(1)]
  for _ in 0..tasters {
    for at in reverse 1..pascal_row.size { pascal_row[at] = pascal_row[at].add(pascal_row[at - 1]) }
    pascal_row.push(Integer.from_int(1))
  }

  List.filled_by(
    tasters + 1,
    right => pascal_row[right]
      .mul(Integer.from_int(part).pow(right))
      .mul(Integer.from_int(whole - part).pow(tasters - right)),
  )
}

pub fn total(counts: [Integer]) -> Integer {
  var sum = Integer.from_int(0)
  for count in counts { sum = sum.add(count) }
  sum
}

pub type WholeRisk = Int where 1 <= it <= 99
pub type WholeShare = Int where 1 <= it <= 100

// A test with its limits, in whole percentages.
pub data Question { method: Method, false_alarm: WholeRisk, miss: WholeRisk, noticers: WholeShare }

// The chance of each score if this percentage of people can tell, and the rest guess.
pub fn Question.scores(self, noticers: Int, tasters: Int) -> List<Integer> {
  choices = if @method == :duo_trio { 2 } else { 3 }
  distribution(noticers * choices + (100 - noticers), 100 * choices, tasters)
}

type FewTrays = Int where 0 <= it <= 5

// How many trays each taster answered.
pub type SmallTasting = List<FewTrays> where it.size <= 7

// The chance of each total score, if a taster who can tell gets all of their trays right.
pub fn Question.totals(self, noticers: Int, trays: [Size]) -> List<Integer> {
  choices = if @method == :duo_trio { 2 } else { 3 }
  var totals: List<Integer> = [Integer.from_int(1)]
  for count in trays {
    guessing = distribution(1, choices, count)
    var own = guessing.map(ways => ways.mul_int(100 - noticers))
    own[count] = own[count].add(total(guessing).mul_int(noticers))

    var combined = List.filled(totals.size + count, Integer.from_int(0))
    for so_far, ways in totals {
      for right, own_ways in own {
        combined[so_far + right] = combined[so_far + right].add(ways.mul(own_ways))
      }
    }

    totals = combined
  }

  totals
}

pub fn is_rare(some_counts: [Integer], all_counts: [Integer], percent: Int) -> Bool {
  total(some_counts).mul_int(100).compare(total(all_counts).mul_int(percent)) <= 0
}

// True if guessers would score this low or lower less than 1 time in 100.
pub fn Question.needs_caution(self, trays: Int, right: Int) -> Bool {
  guessing = @scores(0, trays)
  total(guessing[..right + 1]).mul_int(100).compare(total(guessing)) < 0
}

// Writes a chance as a percentage that's rounded up to two places.
pub fn figure(some_counts: [Integer], all_counts: [Integer]) -> Text {
  division = total(some_counts).mul_int(10_000).div_rem_floor(total(all_counts))
    else panic("some score is possible")
  rounded_down = division.quotient.to_int() else panic("it's at most 100%")
  is_exact = division.remainder.is_zero()
  if rounded_down == 0 and not is_exact { return "under 0.01%" }

  hundredths = rounded_down + Int(not is_exact)
  "{hundredths / 100}.{(hundredths % 100).zero_pad(2)}%".without_trailing_zeros()
}

pub fn Question.verdict(self, tasters: Int, right: Int) -> Str {
  @judge(@scores(0, tasters), @scores(@noticers, tasters), right)
}

// The verdict, given the chance of each score if nobody can tell, and if too many can.
pub fn Question.judge(self, alike: [Integer], unlike: [Integer], right: Int) -> Str {
  if is_rare(alike[right..], alike, @false_alarm) { return "different" }
  if is_rare(unlike[..right + 1], unlike, @miss) { "similar enough" } else { "undecided" }
}

// Tries every threshold, and returns the lowest that meets both limits.
pub fn Question.threshold(self, tasters: Int, rounds: Size = 1) -> Int? {
  alike = @scores(0, tasters * rounds)
  unlike = if rounds == 1 {
    @scores(@noticers, tasters)
  } else {
    @totals(@noticers, List.filled(tasters, rounds))
  }

  for threshold in 0..=tasters * rounds + 1 {
    if is_rare(alike[threshold..], alike, @false_alarm)
        and is_rare(unlike[..threshold], unlike, @miss) {
      return threshold
    }
  }

  none
}

// Tries each whole number of sittings, and returns the first size that meets both limits.
pub fn Question.invited(self, booths: Int, rounds: Size) -> Int? {
  largest = if rounds == 1 { 20_000 } else { 100 }
  for sittings in 1..=largest / booths {
    if @threshold(sittings * booths, rounds) is not none { return sittings * booths }
  }

  none
}
