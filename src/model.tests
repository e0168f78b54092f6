// A slow, plain model of the odds, from the textbook formula. It shares no code with the program.
import big { Integer }

// The chance of each score from 0 to `tasters`, as counts out of `whole` to the power `tasters`.
pub fn distribution(part: Int, whole: Int, tasters: Int) -> List<Integer> {
  var pascal_row: List<Integer> = [Integer.from_int(1)]
  for _ in 0..tasters {
    for at in reverse 1..pascal_row.size { pascal_row[at] = pascal_row[at].add(pascal_row[at - 1]) }
    pascal_row.push(Integer.from_int(1))
  }

  List.filled_by(
    tasters + 1,
    right => pascal_row[right]
      .mul(Integer.from_int(part).pow(right))
      .mul(Integer.from_int(whole - part).pow(tasters - right)),
  )
}

pub fn total(counts: [Integer]) -> Integer {
  var sum = Integer.from_int(0)
  for count in counts { sum = sum.add(count) }
  sum
}
