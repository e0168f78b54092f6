// A probability whose terms are small, such as the 1 in 3 of a guess.

// `part` of `whole` equally likely cases.
pub data Fraction { part: Int, whole: Int } where 0 <= part <= whole, whole >= 1

pub fn Fraction.reduced(self) -> Fraction {
  claim result.part * @whole == @part * result.whole

  divisor = @part.gcd(@whole)
  Fraction { part: @part / divisor, whole: @whole / divisor }
}

expect Fraction { part: 12, whole: 36 }.reduced() == Fraction { part: 1, whole: 3 }
expect Fraction { part: 0, whole: 7 }.reduced() == Fraction { part: 0, whole: 1 }
