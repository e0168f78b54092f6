// Percentages: those that the producer states, which are kept exactly, and the chances that are
// compared with them.
import big { Integer }
import ./fraction { Fraction }

const max_places = 14  // With these, an Int holds 100% and has room to spare.
type Amount = Decimal(14)
type Proportion = Decimal(16)

// The number of units in 100%.
pub const all_units = 10_000_000_000_000_000

// The units in 0.01%, and in each decimal place from that one on.
const hundredth = all_units / 10_000
const place_values: List<Int> = List.filled_by(max_places - 1, at => hundredth / Int(10).pow(at))

// A stated percentage, which is more than 0% and at most 100%.
pub data Percent { units: Int } where 0 < units <= all_units

pub Percent is Shown {
  fn text(self) -> Text { "{Amount.units(@units).text().without_trailing_zeros()}%" }
}

pub Percent is FromText {
  misfit = "must be above 0% and at most 100%, written as 2.5% or 0.025, to at most 14 places"

  fn read(text: Str) -> Percent? {
    units = if text.strip_suffix("%") is some(amount) {
      (try Amount.read(amount)).units
    } else {
      // A bare 1 could mean either 1% or 100%.
      proportion = try Proportion.read(text)
      if proportion == 1 { return none }
      proportion.units
    }

    if 0 < units <= all_units { Percent { units } } else { none }
  }
}

pub fn Percent.fraction(self) -> Fraction {
  claim result.part * all_units == @units * result.whole

  Fraction { part: @units, whole: all_units }.reduced()
}

// The units in this percentage's last decimal place, when it's written to at least two.
fn Percent.last_place(self) -> Int {
  claim 0 < result <= hundredth and @units % result == 0

  place_values.first_where(place => @units % place == 0) else panic("the last of them is 1")
}

// True if a chance of `ways` in `total` is no more than the limit.
pub spec fn is_within(ways: Int, total: Int, limit: Percent) -> Bool {
  ways * all_units <= limit.units * total
}

// An exact probability: `ways` of `total` equally likely cases.
pub data Chance { ways: Integer, total: Integer } where total.sign() > 0

pub spec fn Chance.is_exactly(self, ways: Int, total: Int) -> Bool {
  @ways.value() == ways and @total.value() == total
}

pub fn Chance.meets(self, limit: Percent) -> Bool {
  claim result == is_within(@ways.value(), @total.value(), limit)

  @ways.mul_int(all_units).compare(@total.mul_int(limit.units)) <= 0
}

pub fn Chance.is_under_one_in(self, times: Int) -> Bool { @ways.mul_int(times).compare(@total) < 0 }

// A chance as it's printed. One that's too small to show is printed as under some percentage.
type Figure = zero | under(Percent) | rounded_up(Percent)

// Rounds a chance up, to at least as many places as the limit that it will be shown beside.
fn Chance.figure_beside(self, limit: Percent) -> Figure {
  spec exact = @ways.value() * all_units
  spec total = @total.value()
  claim (result == :zero) == (exact == 0)
  claim if result is :under(shown) | :rounded_up(shown) {
    // It's never understated, and is out by less than 0.01%.
    (shown.units - all_units / 10_000) * total < exact <= shown.units * total
      // It looks to be within the limit exactly when it is.
      and (shown.units <= limit.units) == is_within(@ways.value(), total, limit)
  }

  claim if result is :under(shown) { exact < shown.units * total }

  if @ways.is_zero() { return :zero }

  step = limit.last_place()
  division =
    @ways.mul_int(all_units).div_rem_floor(@total.mul_int(step)) else panic("there are some cases")
  whole_steps = division.quotient.to_int() else panic("a chance is at most 100%")
  steps = if division.remainder.is_zero() { whole_steps } else { whole_steps + 1 }
  rounded = Percent { units: steps * step }
  if whole_steps == 0 { :under(rounded) } else { :rounded_up(rounded) }
}

pub fn Chance.text_beside(self, limit: Percent) -> Text {
  match @figure_beside(limit) {
    :zero => "0%"
    :under(shown) => "under {shown}"
    :rounded_up(shown) => "{shown}"
  }
}
