// Recipes that are too wide to enumerate, with answers that were worked out in other ways.
import ./helpers { complaint, counted }
import ./number

// The budget is small, so that these fail if they stop being counted in closed form.
const max_steps = 1_000_000

// Returns the highest and the lowest weight, each with how many results have it.
fn extremes(source: Str) -> Text {
  odds = counted(source, :intervals, max_steps).odds
  (high, low) = (odds.highest_weight(), odds.lowest_weight())
  if odds.is_uniform() { return "all {high}" }
  "{odds.count_with(high)} of {high}, {odds.count_with(low)} of {low}"
}

test "a wide draw can be scaled and compared" {
  expect extremes("results 1 to 2 ** 64; return 2 ** 64 - bits(64)") == "all 1"
  expect extremes("results 0 to 3 * 2 ** 40; return 3 * bits(40) + 1")
    == "1099511627776 of 1, 2199023255553 of 0"
  expect extremes("results 0 to 1; return bits(64) <= 2 ** 63")
    == "1 of 9223372036854775809, 1 of 9223372036854775807"
}

// 2 ** 64 is 18446743944 * 1000000007 + 582344008.
const big_prime = "const n = 1_000_000_007; results 0 to n - 1"
const uneven = "582344008 of 18446743945, 417655999 of 18446743944"

test "a remainder and a product's high half are equally biased" {
  expect extremes("{big_prime}; return bits(64) % n") == uneven
  expect extremes("{big_prime}; return bits(64) * n >> 64") == uneven
  expect extremes("{big_prime}; return (bits(64) * 6364136223846793005 + 1) % n") == uneven
}

test "rejection makes them uniform, unless it's off by one" {
  attempt = "{big_prime}; try forever \{ x = bits(64); m = x * n; reject if"
  expect extremes("{attempt} x < 2 ** 64 % n }; return x % n") == "all 18446743944"
  expect extremes("{attempt} m % 2 ** 64 < 2 ** 64 % n }; return m >> 64") == "all 18446743944"
  expect extremes("{attempt} x / (2 ** 64 / n) >= n }; return x / (2 ** 64 / n)")
    == "all 18446743944"
  expect extremes("{attempt} x <= 2 ** 64 % n }; return x % n")
    == "1000000006 of 18446743944, 1 of 18446743943"
  expect extremes("{attempt} m % 2 ** 64 <= 2 ** 64 % n }; return m >> 64")
    == "1000000006 of 18446743944, 1 of 18446743943"
}

test "a quotient can be divided again, as in Java's nextInt" {
  source = """
    {big_prime}
    try forever \{
      u = bits(48) >> 17
      r = u % n
      reject if u - r + n - 1 >= 2 ** 31
    }
    return r
    """
  expect extremes(source) == "all 262144"
  expect counted(source, :intervals, max_steps).expected_bits.describe()
    == "51539607552/1000000007 (about 51.5396)"
}

test "wide draws can drive a shuffle" {
  swaps = "shuffle 5; for i from 4 down to 1 \{ try forever \{ x = bits(32); reject if"
  fair = "{swaps} x < 2 ** 32 % (i + 1) }; swap i, x % (i + 1) }"
  expect counted(fair, :intervals, max_steps).odds.is_uniform()
  expect not counted("{swaps} 0 }; swap i, x % (i + 1) }", :intervals, max_steps).odds.is_uniform()
}

test "a fault on one input of a wide draw is found" {
  source = "results 0 to 5; return bits(64) / (2 ** 64 / 6)"
  expect complaint(text => counted(text, :intervals, max_steps), source)
    == "line 1: this can return 6, but the results are 0 to 5"
}

test "results with unlike periods add up" {
  source = "results 0 to 6 * 2 ** 40 - 1; if bits(1) \{ return bits(41) * 3 }; return bits(40) * 2"
  odds = counted(source, :intervals, max_steps).odds
  expect [0, 1, 2, 3, 6, 1 << 41].map(n => "{odds.weight_of(number.Number(n))}")
    == ["3", "0", "2", "1", "3", "0"]
}

test "a mask works on a wide draw, even one with gaps" {
  expect extremes(
    "{big_prime}; try forever \{ x = bits(64) & 2 ** 30 - 1; reject if x >= n }; return x"
  ) == "all 17179869184"

  // 999 has eight ones, so 256 results share all the inputs.
  expect extremes("results 0 to 999; return bits(32) & 999") == "256 of 16777216, 744 of 0"
  expect extremes("results 0 to 2 ** 32 - 1; return bits(32) & ~7")
    == "536870912 of 8, 3758096384 of 0"
  expect extremes("results 0 to 2 ** 32 - 1; return bits(32) xor 0xff00") == "all 1"
}

test "draws can be put together into a wider one" {
  expect extremes("{big_prime}; return (bits(32) << 32 | bits(32)) % n") == uneven
  expect extremes(
    "{big_prime}; x = 0; for i from 1 to 8 \{ x = x << 8 | bits(8) }; return x * n >> 64"
  ) == uneven
  expect extremes("results 0 to 2 ** 60 - 1; return (bits(32) >> 2) << 30 | bits(32) & 2 ** 30 - 1")
    == "all 16"
}

test "a wide number can be put together upside down, or summed from many small draws" {
  expect extremes("{big_prime}; return (2 ** 64 - 1 - (bits(32) << 32) - bits(32)) % n") == uneven
  expect extremes("results 0 to 64; n = 0; for i from 1 to 64 \{ n = n + bits(1) }; return n")
    == "1 of 1832624140942590534, 2 of 1"
}

test "a capped loop's fallback counts in a wide recipe" {
  source = """
    {big_prime}
    try 2 times \{ m = bits(64) * n; reject if u64(m) < u64(-n) % n } fallback \{}
    return m >> 64
    """

  // Every result has 18446743944 * (2 ** 64 + 582344008), and some have 582344008 more.
  expect extremes(source)
    == "582344008 of 340282364538961911690884445064, 417655999 of 340282364538961911690302101056"
}
