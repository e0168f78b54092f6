import ./sample_sheets { read_unchecked, saved }
import ./samples { Between }

test "a sheet has balanced orders, and different three-digit codes for each taster's cups" (
  method: Method,
  tasters: u8,
  seed: u64,
) {
  rows = csv.rows(write(method, tasters, seed, 1), ',')
  expect rows.size == Int(tasters) + 1
  for at, row in rows[1..] {
    expect row.size == method.cup_count + 3 and row[0] == "{at + 1}" and row.last() == ""
    codes = row[2..row.size - 1]
    expect Set.of(codes).size == codes.size
    expect codes.all(code => code.to_int() is some(number) and 100 <= number <= 999)
  }

  orders = method.orders()
  for order in orders {
    uses = rows.count(row => row[1] == order.text())
    expect Int(tasters) / orders.size <= uses <= Int(tasters).ceil_div(orders.size)
  }
}

test "a taster who goes by the cups' codes does no better or worse than a guess" {
  method = each(Method.all)
  var rows = csv.rows(write(method, 3000, 1, 1), ',')
  by_last_digit = each(false, true)
  for edit row in rows[1..] {
    last = row.size - 1
    codes = row[2..last].sorted_by(code => if by_last_digit { code[2] } else { code[0] })
    row[last] = codes[..method.pick_count].join("+")
  }

  // This allows about four standard deviations.
  right = read_unchecked(method, saved(rows, ',')).score().right
  expect (right - 3000 / method.guess().whole).abs() <= 100
}

test "several rounds have the trays of one large round, and go through the tasters in turn" (
  method: Method,
  tasters: Between<1, 9>,
  rounds: Between<2, 25>,
  seed: u64,
) {
  single = csv.rows(write(method, tasters * rounds, seed, 1), ',')
  var expected: List<List<Text>> = [["taster", "round"] + single[0][1..]]
  for round in 1..=rounds {
    for taster in 1..=tasters {
      expected.push(["{taster}", "{round}"] + single[expected.size][1..])
    }
  }

  expect csv.rows(write(method, tasters, seed, rounds), ',') == expected
}
