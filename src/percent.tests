import ./samples { percent }

fn chance(ways: Int, total: Int) -> Chance {
  Chance { ways: Integer.from_int(ways), total: Integer.from_int(total) }
}

expect percent("5%").fraction() == Fraction { part: 1, whole: 20 }
expect percent("100%").fraction() == Fraction { part: 1, whole: 1 }
expect percent("0.00000000000001%").units == 1
expect percent("0.025") == percent("2.5%")
expect "{percent("0.3")}" == "30%"

test "what's out of range, unclear or would need rounding is refused" {
  text = each("", "%", "0", "0%", "-5%", "100.01%", "5", "1", "2,5%", "5%%", "0.000000000000015%")
  expect Percent.read(text) is none
}

test "a percentage reads back as it's written" (stated: Percent) {
  expect Percent.read("{stated}") == stated
}

type Digit = Int where 0 <= it <= 9

test "every digit of a limit counts, as a percentage or a proportion" (digits: [Digit; 16]) {
  text = digits.map(digit => "{digit}").join("")
  stated = text.to_int() else panic("they're digits")
  expected: Fraction? = if stated == 0 {
    none
  } else {
    Fraction { part: stated, whole: Int(10).pow(16) }.reduced()
  }

  for written in ["{text[..2]}.{text[2..]}%", "0.{text}"] {
    expect Percent.read(written).map(limit => limit.fraction()) == expected
  }
}

expect chance(1, 32).meets(percent("3.125%"))
expect not chance(1, 32).meets(percent("3.12499999999999%"))

expect chance(1, 32).text_beside(percent("5%")) == "3.13%"
expect chance(1, 32).text_beside(percent("3.125%")) == "3.125%"
expect chance(1, 3).text_beside(percent("33.33333333333333%")) == "33.33333333333334%"
expect chance(1, 10_000).text_beside(percent("5%")) == "0.01%"
expect chance(500_001, 10_000_000).text_beside(percent("5%")) == "5.01%"
expect chance(1, 20_000).text_beside(percent("5%")) == "under 0.01%"
expect chance(0, 9).text_beside(percent("5%")) == "0%"
expect chance(9, 9).text_beside(percent("5%")) == "100%"

test "a chance looks to be within its limit exactly when it is" (odds: Fraction, limit: Percent) {
  if odds.part == 0 { return }
  exact = chance(odds.part, odds.whole)
  shown = percent(exact.text_beside(limit).trim_prefix("under "))
  expect (shown.units <= limit.units) == exact.meets(limit)
}
