test "orders are numbered in dictionary order" {
  item_count = each(1..=5)
  orders =
    List.filled_by(factorial(item_count).to_int() else 0, at => order_at(Number(at), item_count))
  for at, order in orders {
    expect rank_of(order) == Number(at)
    expect order.sorted() == orders[0]
    expect at == 0 or orders[at - 1] < order
  }
}

expect Outcomes.orders(4).name_of(Number(23)) == "[3 2 1 0]"
expect Outcomes.orders(4).describe() == "the orders of 4 items (24 in all)"

test "an order of up to 256 items is named as it was, after being numbered" (
  swaps: List<(u8, u8)>,
  last: u8,
) {
  item_count = Int(last) + 1
  var order = List.filled_by(item_count, item => u8(item))
  for (a, b) in swaps { order.swap(a % item_count, b % item_count) }
  expect Outcomes.orders(item_count).span().has(rank_of(order))
  expect order_at(rank_of(order), item_count) == order
}
