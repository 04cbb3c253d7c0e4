test "orders are numbered in dictionary order" {
  item_count = each(1..=5)
  orders =
    List.filled_by(factorial(item_count).to_int() else 0, at => order_at(Number(at), item_count))
  for at, order in orders {
    expect rank_of(order) == Number(at)
    expect order.sorted() == orders[0]
    expect at == 0 or orders[at - 1] < order
  }
}

expect Outcomes.orders(4).name_of(Number(23)) == "[3 2 1 0]"
expect Outcomes.orders(4).describe() == "the orders of 4 items (24 in all)"
