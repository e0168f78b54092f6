import csv

test "a sheet has balanced orders, and different three-digit codes for each taster's cups" (
  method: Method,
  tasters: u8,
  seed: u64,
) {
  rows = csv.rows(write(method, tasters, seed), ',')
  expect rows.size == Int(tasters) + 1
  for at, row in rows[1..] {
    expect row.size == method.cup_count + 3 and row[0] == "{at + 1}" and row.last() == ""
    codes = row[2..row.size - 1]
    expect Set.of(codes).size == codes.size
    expect codes.all(code => code.to_int() is some(number) and 100 <= number <= 999)
  }

  orders = method.orders()
  for order in orders {
    uses = rows.count(row => row[1] == order.text())
    expect Int(tasters) / orders.size <= uses <= Int(tasters).ceil_div(orders.size)
  }
}
