// Each entry is the first result, the end, and a numerator and denominator for the chance of each.
fn odds_of(result_count: Int, entries: [(Int, Int, Int, Int)]) -> Odds {
  var tally = Tally(Span(zero, Number(result_count))), budget = Budget()
  for (first, end, inputs, out_of) in entries {
    tally.add(
      Stripes { span: Span(Number(first), Number(end)) },
      Fraction(Number(inputs), Number(out_of)),
      edit budget,
    )
  }

  tally.odds(edit budget)
}

test "overlapping spans add up, over a common total" {
  odds = odds_of(4, [(0, 3, 1, 6), (2, 4, 1, 8), (2, 4, 1, 8)])
  expect odds.total == Number(24)
  expect [0, 1, 2, 3].map(result => "{odds.weight_of(Number(result))}") == ["4", "4", "10", "6"]
  expect odds.lowest_weight() == Number(4) and odds.highest_weight() == Number(10)
  expect odds.count_with(Number(4)) == Number(2)
  expect odds.first_with(Number(4), 5) == [zero, one]
  expect odds.first_with(Number(4), 1) == [zero]
  expect odds.distance().describe() == "1/6 (about 0.166667)"
  expect not odds.is_uniform()
}

test "equal weights are uniform, however they were reached" {
  odds = odds_of(3, [(0, 2, 1, 3), (2, 3, 1, 6), (2, 3, 2, 12)])
  expect odds.is_uniform()
  expect odds.distance().describe() == "0"
}

test "a result that never comes out has the weight 0" {
  (first, end) = each((0, 2), (1, 3))
  odds = odds_of(3, [(first, end, 1, 2)])
  expect not odds.is_uniform()
  expect odds.lowest_weight() == zero
  expect odds.distance().describe() == "1/3 (about 0.333333)"
}

test "a difference of one input in 2 ** 62 is a bias" {
  half = 1 << 61
  expect not odds_of(2, [(0, 1, half, 2 * half + 1), (1, 2, half + 1, 2 * half + 1)]).is_uniform()
}

type Small = Int where 0 <= it <= 12

data Piece { first: Small, length: u8, scale: i8, offset: i8, period: Small, ends: (Small, Small) }

test "striped sets add up as their members do, by bands or by a table" (
  pieces: List<Piece>,
  shares_a_period: Bool,
) {
  var tally = Tally(Span(zero, Number(270))), budget = Budget(), inputs = List.filled(270, 0)
  var sets: List<Stripes> = [Stripes { span: Span.only(zero) }]
  inputs[0] = 1
  for piece in pieces.first_items(6) {
    divisor = 1 + if shares_a_period { pieces[0].period } else { piece.period }
    (a, b) = (min(piece.ends.0, divisor), min(piece.ends.1, divisor))
    for n in piece.first..piece.first + piece.length {
      if min(a, b) <= (piece.scale * n + piece.offset).floor_mod(divisor) < max(a, b) {
        inputs[n] += 1
      }
    }

    division = Division {
      scale: Number(piece.scale),
      offset: Number(piece.offset),
      divisor: Number(divisor),
    }

    sets.push(Stripes {
      span: Span(Number(piece.first), Number(piece.first + piece.length)),
      pattern: Pattern { division, window: Span(Number(min(a, b)), Number(max(a, b))) },
    })
  }

  for set in sets {
    tally.add(set, Fraction(one, Number(inputs.sum())), edit budget)
  }

  (results, total) = (tally.results, tally.common_total(edit budget))
  by_table = tally.classes_by_table(total)
  for classes in [by_table, tally.classes_by_bands(total, edit budget)] {
    odds = Odds(results, classes, total)
    for result, expected in inputs { expect odds.weight_of(Number(result)) == Number(expected) }
    for weight in 0..3 {
      tied = List.filled_by(270, n => n).filter(n => inputs[n] == weight)
      expect odds.count_with(Number(weight)) == Number(tied.size)
      expect odds.first_with(Number(weight), 5) == tied.first_items(5).map(n => Number(n))
    }
  }
}

test "a table can start at any result, and hold a set whose period is longer than itself" {
  first = each(Number(-7), number.power_of_two(70))
  results = Span(zero, Number(6)).shifted(first)
  var tally = Tally(results), budget = Budget()
  for (scale, divisor) in [(1, Number(2)), (2, number.power_of_two(80).next())] {
    division = Division { scale: Number(scale), offset: first.mul(Number(-scale)), divisor }
    pattern = Pattern { division, window: Span(zero, Number(scale * scale)) }
    tally.add(Stripes { span: results, pattern }, Fraction(one, Number(5)), edit budget)
  }

  expect tally.weights(Number(5)) == [2, 1, 1, 0, 1, 0].map(weight => Number(weight))
}

test "a long total is paid for by the results, and not by each of the sets that share them" {
  var tally = Tally(Span(zero, Number(60))), budget = Budget()
  rare = number.power_of_two(64_000)
  tally.add(Stripes { span: Span.only(zero) }, Fraction(one, rare), edit budget)
  tally.add(
    Stripes { span: Span.only(one) },
    Fraction(rare.div(Number(2)).previous(), rare),
    edit budget,
  )
  for first in 0..20 {
    for period in 2..22 {
      division = Division { scale: one, offset: Number(-first), divisor: Number(period) }
      pair = Stripes {
        span: Span(Number(first), Number(first + period + 1)),
        pattern: Pattern { division, window: Span.only(zero) },
      }

      tally.add(pair, Fraction(one, Number(1600)), edit budget)
    }
  }

  // Each use of the total costs about 32,000 steps.
  budget = Budget(200 * 32_000)
  expect not tally.odds(edit budget).is_uniform()
}
