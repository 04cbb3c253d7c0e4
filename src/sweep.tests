// Compares sweeps with their values run alone.
import random
import ./models/generator { some_sketch }
import ./models/values_alone { Case }

// Each draws w bits at a time. Some go wrong for some bounds.
const helpers: List<Text> = [
  "return bits(w) % n",
  "return bits(w) * n >> w",
  "return bits(w) / (2 ** w / n)",
  "return bits(w) & n - 1",
  "x = bits(w); return (x xor x >> 3) % n",
  "try forever \{ m = bits(w) * n; reject if m % 2 ** w < 2 ** w % n }; return m >> w",
  "try forever \{ m = bits(w) * n; reject if m % 2 ** w < 2 ** w % n - 1 }; return m >> w",
  "try 3 times \{ x = bits(bit_length(n - 1)); reject if x >= n } fallback \{ x = x - n }; return x",
]

fn some_case(seed: Int) -> Case {
  var rng = random.new(seed)
  values = List.filled_by(rng.between(1, 24), _ => rng.between(0, 40))
  Case {
    rest: "const w = {rng.between(4, 11)}; results 0 to n - 1\n{helpers[rng.below(helpers.size)]}",
    values: Set.of(values).keys().sorted(),
    method: Method.all.get(rng.below(4)),
    steps: if rng.below(3) == 0 { 100 << rng.below(10) } else { 20_000_000 },
  }
}

test "a sweep of a helper agrees with its values run alone" (seed: Int) {
  set_time_limit(120s)
  for keeps_going in [false, true] { _ = some_case(seed).check(keeps_going) }
}

test "of some fixed sweeps, about half have a verdict" {
  set_time_limit(120s)
  expect 100 < List.filled_by(300, seed => seed).count(seed => some_case(seed).check()) < 200
}

test "a sweep of a made-up recipe agrees with its values run alone" (seed: Int) {
  set_time_limit(120s)
  rest = some_sketch(seed, :narrow).source(0, 31).replace("results 0 to 31", "results 0 to n")
  for keeps_going in [false, true] { _ = Case { rest, values: [15, 31, 32] }.check(keeps_going) }
}

test "every order of uniform, biased, wrong and too large values agrees with them run alone" {
  kinds = each(0..256)  // Each value has two bits.
  rest = """
    const kind = {kinds} >> 2 * n & 3
    results 0 to 1
    if kind == 1 \{ return bits(n + 2) % 3 % 2 }
    if kind == 2 \{ return bits(2) }
    if kind == 3 \{ return bits(64) < bits(64) }
    return bits(1)
    """
  has_counted_value = (kinds & 0b10_10_10_10) != 0b10_10_10_10
  expect Case { rest, values: [0, 1, 2, 3], steps: 10_000 }.check(keeps_going: true)
    == has_counted_value
}

test "values after the sixth refusal get the same causes and figures as they do alone" {
  set_time_limit(120s)
  rest = "const w = 9; results 0 to n - 1\n{helpers[each(0..helpers.size)]}"
  values = List.filled_by(24, at => at - 6)
  _ = Case { rest, values, steps: each(500, 5_000, 20_000_000) }.check(keeps_going: true)
}
