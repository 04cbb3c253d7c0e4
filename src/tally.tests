// Each entry is the first result, the end, and a numerator and denominator for the chance of each.
fn odds_of(result_count: Int, entries: [(Int, Int, Int, Int)]) -> Odds {
  var tally = Tally(Span(zero, Number(result_count))), budget = Budget()
  for (first, end, inputs, out_of) in entries {
    tally.add(
      Span(Number(first), Number(end)),
      Fraction(Number(inputs), Number(out_of)),
      edit budget,
    )
  }

  tally.odds(edit budget)
}

test "overlapping spans add up, over a common total" {
  odds = odds_of(4, [(0, 3, 1, 6), (2, 4, 1, 8), (2, 4, 1, 8)])
  expect odds.total == Number(24)
  expect [0, 1, 2, 3].map(result => "{odds.weight_of(Number(result))}") == ["4", "4", "10", "6"]
  expect odds.lowest_weight() == Number(4) and odds.highest_weight() == Number(10)
  expect odds.count_with(Number(4)) == Number(2)
  expect odds.first_with(Number(4), 5) == [zero, one]
  expect odds.first_with(Number(4), 1) == [zero]
  expect odds.distance().describe() == "1/6 (about 0.166667)"
  expect not odds.is_uniform()
}

test "equal weights are uniform, however they were reached" {
  odds = odds_of(3, [(0, 2, 1, 3), (2, 3, 1, 6), (2, 3, 2, 12)])
  expect odds.is_uniform()
  expect odds.distance().describe() == "0"
}

test "a result that never comes out has the weight 0" {
  (first, end) = each((0, 2), (1, 3))
  odds = odds_of(3, [(first, end, 1, 2)])
  expect not odds.is_uniform()
  expect odds.lowest_weight() == zero
  expect odds.distance().describe() == "1/3 (about 0.333333)"
}

test "a difference of one input in 2 ** 62 is a bias" {
  half = 1 << 61
  expect not odds_of(2, [(0, 1, half, 2 * half + 1), (1, 2, half + 1, 2 * half + 1)]).is_uniform()
}
