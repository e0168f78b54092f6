// Percentages: those that the producer states, which are kept exactly, and the chances that are
// compared with them.
import big { Integer }
import ./fraction { Fraction }

const max_places = 14  // With these, an Int holds 100% and has room to spare.
type Amount = Decimal(14)
type Proportion = Decimal(16)

// The number of units in 100%.
pub const all_units = 10_000_000_000_000_000

// A stated percentage, which is more than 0% and at most 100%.
pub data Percent { units: Int } where 0 < units <= all_units

pub Percent is Shown {
  fn text(self) -> Text { "{Amount.units(@units).text().without_trailing_zeros()}%" }
}

pub Percent is FromText {
  misfit = "must be above 0% and at most 100%, written as 2.5% or 0.025, to at most 14 places"

  fn read(text: Str) -> Percent? {
    units = if text.strip_suffix("%") is some(amount) {
      (try Amount.read(amount)).units
    } else {
      // A bare 1 could mean either 1% or 100%.
      proportion = try Proportion.read(text)
      if proportion == 1 { return none }
      proportion.units
    }

    if 0 < units <= all_units { Percent { units } } else { none }
  }
}

pub fn Percent.fraction(self) -> Fraction {
  claim result.part * all_units == @units * result.whole

  Fraction { part: @units, whole: all_units }.reduced()
}

// The number of decimal places that it takes to write this percentage.
fn Percent.places(self) -> Int {
  var places = max_places, rest = @units
  while places > 0 and rest % 10 == 0 {
    places -= 1
    rest /= 10
  }

  places
}

// True if a chance of `ways` in `total` is no more than the limit.
pub spec fn is_within(ways: Int, total: Int, limit: Percent) -> Bool {
  ways * all_units <= limit.units * total
}

// An exact probability: `ways` of `total` equally likely cases.
pub data Chance { ways: Integer, total: Integer }

pub spec fn Chance.is_exactly(self, ways: Int, total: Int) -> Bool {
  @ways.value() == ways and @total.value() == total
}

pub fn Chance.meets(self, limit: Percent) -> Bool {
  claim result == is_within(@ways.value(), @total.value(), limit)

  @ways.mul_int(all_units).compare(@total.mul_int(limit.units)) <= 0
}

// Writes the chance as a percentage, for showing beside its limit. It's rounded up, to at least as
// many places as the limit has, so it looks to be within the limit exactly when it is.
pub fn Chance.text_beside(self, limit: Percent) -> Text {
  if @ways.is_zero() { return "0%" }

  step = Int(10).pow(max_places - max(limit.places(), 2))
  division =
    @ways.mul_int(all_units / step).div_rem_floor(@total) else panic("there are some cases")
  whole_steps = division.quotient.to_int() else panic("a chance is at most 100%")
  steps = if division.remainder.is_zero() { whole_steps } else { whole_steps + 1 }
  rounded = Percent { units: steps * step }
  if whole_steps == 0 { "under {rounded}" } else { "{rounded}" }
}
