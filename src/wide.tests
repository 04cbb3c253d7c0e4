// Recipes that are too wide to enumerate, with answers that were worked out in other ways.
import ./budget { Budget }
import ./compiler
import ./counter { Count }

// The budget is small, so that these fail if they stop being counted in closed form.
fn counted(source: Str) -> Count {
  counter.count(compiler.compile(source), :intervals, Budget(1_000_000))
}

// Returns the highest and the lowest weight, each with how many results have it.
fn extremes(source: Str) -> Text {
  odds = counted(source).odds
  (high, low) = (odds.highest_weight(), odds.lowest_weight())
  if odds.is_uniform() { return "all {high}" }
  "{odds.count_with(high)} of {high}, {odds.count_with(low)} of {low}"
}

test "a wide draw can be scaled and compared" {
  expect extremes("results 1 to 2 ** 64; return 2 ** 64 - bits(64)") == "all 1"
  expect extremes("results 0 to 3 * 2 ** 40; return 3 * bits(40) + 1")
    == "1099511627776 of 1, 2199023255553 of 0"
  expect extremes("results 0 to 1; return bits(64) <= 2 ** 63")
    == "1 of 9223372036854775809, 1 of 9223372036854775807"
}
