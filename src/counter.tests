import ./compiler
import ./helpers { complaint, counted }

const max_steps = 10_000_000

// Returns the weights of the results, in order, and their total.
fn Method.weights(self, source: Str) -> Text {
  odds = counted(source, self, max_steps).odds
  var text = "", result = odds.results.first
  while odds.results.has(result) {
    text.add("{odds.weight_of(result)} ")
    result = result.next()
  }

  "{text}of {odds.total}"
}

fn Method.bits_used(self, source: Str) -> Text {
  counted(source, self, max_steps).expected_bits.describe()
}

fn Method.refusal(self, source: Str, steps: Size = 1_000_000) -> Text {
  complaint(text => counted(text, self, steps), source)
}

test "counts the inputs behind each result" (method: Method) {
  expect method.weights("results 0 to 5; return bits(8) % 6") == "43 43 43 43 42 42 of 256"
  expect method.weights("results 0 to 5; return bits(8) * 6 >> 8") == "43 43 42 43 43 42 of 256"
  expect method.weights("results 0 to 5; return bits(4) & 5") == "4 4 0 0 4 4 of 16"
  expect method.weights("results -3 to 3; return bits(2) - bits(2)") == "1 2 3 4 3 2 1 of 16"
  expect method.weights("results 7 to 7; return 7") == "1 of 1"
}

test "bits that only some inputs draw are counted for just those" (method: Method) {
  source = "results 0 to 2; if bits(1) \{ return 2 }; return bits(2) / 2"
  expect method.weights(source) == "2 2 4 of 8"
  expect method.bits_used(source) == "2"
  expect method.weights("results 0 to 1; return bits(2) and bits(1)") == "5 3 of 8"
  expect method.bits_used("results 0 to 1; return bits(2) and bits(1)") == "11/4 (2.75)"
  expect method.weights("results 0 to 1; return bits(2) or bits(1)") == "1 7 of 8"
  expect method.bits_used("results 0 to 1; return bits(2) or bits(1)") == "9/4 (2.25)"
}

test "anything but 0 is true, whether or not it's a constant" (method: Method) {
  condition = each("-1", "2", "2 ** 64", "bits(1) - 2", "bits(1) + 1 << 64")
  source = "results 1 to 1; if {condition} \{ return 1 }; return 0"
  expect counted(source, method, max_steps).odds.is_uniform()
}

test "a recipe that goes wrong on one input gets no verdict" (method: Method) {
  expect method.refusal("results 0 to 6\nreturn bits(3)")
    == "line 2: this can return 7, but the results are 0 to 6"
  expect method.refusal("results 0 to 9\nreturn 9 / bits(8)") == "line 2: a division can be by zero"
  expect method.refusal("results 0 to 1\nif bits(8) \{ return 0 }")
    == "line 2: the recipe can end without returning a result"
}

test "a fault that no input reaches doesn't matter" (method: Method) {
  expect method.weights("results 0 to 1; x = bits(1); if x > 1 \{ return 1 / 0 }; return x")
    == "1 1 of 2"
}

test "a recipe that takes too many steps is refused" (method: Method) {
  line = if method is :enumeration { 2 } else { 3 }  // Intervals get as far as the product.
  expect method.refusal("results 0 to 1\nx = bits(64)\nreturn x * x % 2")
    == "line {line}: too large to count: 18446744073709551616 cases would have to be tried one by one"
  expect method.refusal("results 0 to 1\nx = bits(8); return x * x % 2", steps: 600)
    == "line 2: too large to count: it takes more than 600 steps"
}

test "wherever the steps run out, the recipe is refused and no part of a count is given" {
  set_time_limit(120s)
  method = each(Method.all)
  program = compiler.compile(
    each(
      "results 0 to 4; x = bits(2); if x \{ x = x + bits(1) }; return x",
      "results 0 to 2; try 2 times \{ try forever \{ x = bits(2); reject if x == 0 }; reject if x == 3 } fallback \{ x = 0 }; return x",
      "results 0 to 21; if bits(1) \{ return bits(3) * 3 }; return bits(2) * 2",
      "shuffle 3; swap 2, bits(2) % 3; swap 1, bits(1)",
    )
  )

  whole = count(program, method, Budget())
  var limit = 0
  loop {
    counted = count(program, method, Budget(limit)) catch e {
      expect e.cause == :too_large
      limit += 1
      continue
    }

    expect counted == whole and limit > 100
    break
  }
}

test "an uncapped loop counts the inputs that it accepts" (method: Method) {
  source = "results 0 to 5; try forever \{ x = bits(8); reject if x >= 252 }; return x % 6"
  expect method.weights(source) == "42 42 42 42 42 42 of 252"
  expect method.bits_used(source) == "512/63 (about 8.12698)"
  expect method.refusal("results 0 to 5\ntry forever \{ reject if bits(3) < 8 }")
    == "line 2: this loop can reject every attempt, and never end"
}

fn capped_die(tries: Int, fallback: Str) -> Text {
  "results 0 to 5; try {tries} times \{ x = bits(3); reject if x > 5 } fallback \{ {fallback} }; return x"
}

test "a capped loop's fallback is in the odds" (method: Method) {
  expect method.weights(capped_die(2, "x = 0")) == "14 10 10 10 10 10 of 64"
  expect method.weights(capped_die(2, "x = x % 6")) == "12 12 10 10 10 10 of 64"
  expect method.weights(capped_die(2, "return bits(1) + 4")) == "20 20 20 20 24 24 of 128"
  expect method.bits_used(capped_die(2, "x = 0")) == "15/4 (3.75)"
  expect method.bits_used(capped_die(2, "return bits(1) + 4")) == "61/16 (3.8125)"
  expect method.refusal(capped_die(2, ""))
    == "line 1: this can return 6, but the results are 0 to 5"
}

test "a fallback that's all but unreachable is still a bias" (method: Method) {
  odds = counted(capped_die(1000, "x = 0"), method, max_steps).odds
  expect not odds.is_uniform()
  expect odds.distance().reduced() == Fraction(Number(5), power_of_two(2001).mul(Number(3)))
}

test "a fair fallback keeps a capped loop uniform" (method: Method) {
  source = capped_die(3, "try forever \{ x = bits(4); reject if x > 5 }")
  expect counted(source, method, max_steps).odds.is_uniform()
}

test "a loop can depend on an earlier draw, and keeps the values that it doesn't read" (
  method: Method,
) {
  source = """
    results 0 to 7
    top = bits(1)
    n = bits(1) + 2
    try forever \{ x = bits(2); reject if x >= n }
    return top * 4 + x
    """
  expect method.weights(source) == "5 5 2 0 5 5 2 0 of 24"
  expect method.bits_used(source) == "16/3 (about 5.33333)"
}

test "a fallback can reject the attempt of the loop around it" (method: Method) {
  source = """
    results 0 to 2
    try forever \{
      try 2 times \{ x = bits(2); reject if x == 3; return x } fallback \{ reject }
    }
    """
  expect method.weights(source) == "5 5 5 of 15"
  expect method.bits_used(source) == "8/3 (about 2.66667)"
}

test "a `for` includes both ends, and may run no times" (method: Method) {
  expect method.weights("results 0 to 4; n = 0; for i from 1 to 4 \{ n = n + bits(1) }; return n")
    == "1 4 6 4 1 of 16"
  expect method.weights(
    "results 321 to 321; n = 0; for i from 3 down to 1 \{ n = n * 10 + i }; return n"
  ) == "1 of 1"
  expect method.weights("results 0 to 1; for i from 1 to 0 \{ return 1 }; return 0") == "1 0 of 1"
}

// Swaps each position with a fair choice of one that's below `bound`.
fn shuffle(item_count: Int, positions: Str, bound: Str) -> Text {
  """
    shuffle {item_count}
    for i from {positions} \{
      try forever \{ j = bits(bit_length({bound})); reject if j >= {bound}; swap i, j }
    }
    """
}

test "tells Fisher and Yates's shuffle from its well-known mistakes" (method: Method) {
  expect method.weights(shuffle(3, "2 down to 1", "i + 1")) == "1 1 1 1 1 1 of 6"
  expect method.weights(shuffle(3, "0 to 2", "3")) == "4 5 5 5 4 4 of 27"
  expect method.weights(shuffle(3, "2 down to 1", "i")) == "0 0 0 1 1 0 of 2"
  expect method.refusal(shuffle(3, "2 down to 1", "i + 2"))
    == "line 3: this can swap position 3, but the positions are 0 to 2"
}

test "what comes straight after an attempt's last `reject` is only done once it's accepted" (
  method: Method,
) {
  rejection = "if bits(1) \{} else \{ reject }"
  expect method.weights("shuffle 2; try 2 times \{ {rejection}; swap 0, 1 } fallback \{}")
    == "1 3 of 4"
  expect method.weights(
    "results 0 to 9; n = 0; try 2 times \{ {rejection}; n = n + 9 } fallback \{}; return n"
  ) == "1 0 0 0 0 0 0 0 0 3 of 4"
}

test "paths that reach the same order merge" (method: Method) {
  expect method.refusal(shuffle(4, "0 to 3", "4") + "\nfor i from 1 to 100 \{ swap 0, bits(2) }")
    == "none"
}

test "a branch that `and` rules out for one pass of a `for` doesn't matter" (method: Method) {
  passes = "for i from 0 to 2 \{ if i > 0 and i < 3 \{ n = n + bits(i - 1) } }"
  expect method.weights("results 0 to 1; n = 0; {passes}; return n") == "1 1 of 2"
}

test "a capped loop whose tries draw well under 262,000 bits is counted" (method: Method) {
  source = "results 0 to 1; try 140_000 times \{ x = bits(1); reject if x } fallback \{}; return x"
  expect counted(source, method, max_steps).odds.lowest_weight() == one
}
