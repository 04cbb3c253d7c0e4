import ./helpers { complaint }

test "constants are worked out, and leave no instructions" {
  compiled = compile("const n = 2 * 3; results 0 to n - 1; return bits(bit_length(n)) % n")
  expect compiled.outcomes == :numbers(zero, Number(5))
  expect compiled.code.map(instruction => instruction.action) == [
    :draw(1, 3),
    :compute(1, :remainder, :slot(1), :constant(Number(6))),
    :finish(:slot(1)),
    :end_without_result,
    :record(program.result_slot),
  ]
}

test "a value is live until its last use" {
  compiled = compile("results 0 to 1; x = 1; y = x; return y")
  expect compiled.live.map(row => row.find(true)) == [none, 1, 2, none, 0]
}

test "a variable needs a value on every path" {
  expect complaint(compile, "results 0 to 1\nx = 1\nreturn y")
    == "line 3: `y` may have no value here"
  expect complaint(compile, "results 0 to 1\nif bits(1) \{ y = 1; x = y }\nreturn y")
    == "line 3: `y` may have no value here"
  expect complaint(compile, "results 0 to 1\nif bits(1) \{ y = 1 } else \{ y = 0 }\nreturn y")
    == "none"
}

test "constants are kept apart from variables" {
  expect complaint(compile, "results 0 to 1\nk = 3\nreturn bits(k)")
    == "line 3: the number of bits has to be constant, but `k` isn't declared with `const`"
  expect complaint(compile, "const k = bits(1)\nresults 0 to 1")
    == "line 1: `k` has to be constant, so it can't draw bits"
  expect complaint(compile, "const k = 1\nresults 0 to 1\nk = 2")
    == "line 3: `k` is a constant, so it can't be changed"
  expect complaint(compile, "results 0 to 1\nk = 2\nconst k = 1")
    == "line 3: the name `k` is already in use"
}

test "sizes are checked" {
  expect complaint(compile, "results 1 to 0") == "line 1: there are no results from 1 to 0"
  expect complaint(compile, "results 0 to 1; x = bits(-1)")
    == "line 1: the number of bits can't be -1"
  expect complaint(compile, "results 0 to 1; x = bits(2 ** 64)")
    == "line 1: too large to count: the number of bits is over 16384"
  expect complaint(compile, "results 0 to 1; x = 1{" + 1".repeat(5000)}")
    == "line 1: this is nested too deeply"
}

test "a constant lasts until the end of its block" {
  expect complaint(compile, "results 0 to 1; if bits(1) \{ const k = 1; return k }; return k")
    == "line 1: `k` may have no value here"
  expect complaint(compile, "results 0 to 1; for i from 0 to 1 \{ const k = i }; k = 1; return k")
    == "none"
}

test "a constant's `and` and `or` give 1 or 0, and skip what they don't need" {
  (left, right) = (each(0, 5), each(0, 7))
  declared = compile("results {left} and {right} to {left} or {right}").outcomes
  expect declared == :numbers(Number(Int(left * right > 0)), Number(Int(left + right > 0)))
  expect compile("results 0 and 1 / 0 to 2 or 1 / 0").outcomes == :numbers(zero, Number(1))
  expect complaint(compile, "results 0 to bit_length(-1)")
    == "line 1: -1 is negative, so it has no bit length"
}

test "a recipe is too large just past the limits that NOTES.md gives" {
  expect complaint(compile, "shuffle 256") == "none"
  expect complaint(compile, "shuffle 257")
    == "line 1: too large to count: the number of items is over 256"
  expect complaint(compile, "results 0 to 0x{"f".repeat(4096)}") == "none"
  expect complaint(compile, "results 0 to 0x1{"0".repeat(4096)}")
    == "line 1: too large to count: a number has more than 16384 bits"

  // The result takes the place of one variable.
  settings = List.filled_by(1000, n => "v{n} = 0")
  expect complaint(compile, "results 0 to 1; {settings[1..].join("; ")}") == "none"
  expect complaint(compile, "results 0 to 1; {settings.join("; ")}")
    == "line 1: too large to count: the recipe has more than 1000 values"
}

test "one attempt can't affect the next" {
  expect complaint(
    compile,
    "results 0 to 9; n = 0\ntry forever \{\nn = n + 1\nreject if bits(1) }; return n",
  ) == "line 3: `n` could carry over from one attempt to the next"
  expect complaint(
    compile,
    "results 0 to 1; n = 0; try 2 times \{ reject if bits(1); n = 1 } fallback \{}; return n",
  ) == "none"
  expect complaint(
    compile,
    "results 0 to 1; try 2 times \{ reject if bits(1); n = 1 } fallback \{\nreturn n }",
  ) == "line 2: `n` may have no value here"
  expect complaint(compile, "results 0 to 1; try 2 times \{} fallback \{\nreject }")
    == "line 2: `reject` has to be inside a `try`"
  expect complaint(compile, "results 0 to 1; try 0 times \{} fallback \{}")
    == "line 1: the number of tries can't be 0"
}

// Every kind of place where a statement can stand, which is marked `_`. An inner attempt is listed
// only past its last `reject`, so that a complaint can only be about the loop around it.
const places: List<Text> = [
  "_",
  "if bits(1) \{ _ }",
  "if bits(1) \{} else \{ _ }",
  "if bits(1) \{} else if bits(1) \{ _ }",
  "for i from 1 to 2 \{ _ }",
  "try forever \{ reject if bits(1); _ }",
  "try 2 times \{ reject if bits(1); _ } fallback \{}",
  "try 2 times \{ reject if bits(1) } fallback \{ _ }",
]

// Puts a statement on a line of its own in one of those places.
fn placed(statement: Str) -> Text { each(places).replace("_", "\n{statement}\n") }

// The ways for an attempt to be rejected, the last of which is from an inner loop's fallback.
fn rejection() -> Text {
  each(
    "reject if bits(1)",
    "if bits(1) \{} else \{ reject }",
    "try 2 times \{ reject if bits(1) } fallback \{ reject }",
  )
}

fn retried(attempt: Str) -> Text {
  each("try forever \{ _ }", "try 3 times \{ _ } fallback \{}").replace("_", attempt)
}

const carried_over = "`n` could carry over from one attempt to the next"

test "a value can't reach the next attempt, wherever it's set and read" {
  reading = each(
    placed("m = n"),
    "try forever \{ reject if bits(1) > n }",
    "reject if bits(1) and n",
    "if bits(1) \{ return n }",
  )

  attempt = "{reading}; {placed("n = 1")}; {rejection()}"
  expect complaint(compile, "results 0 to 1; n = 0; {retried(attempt)}; return 0")
    .ends_with(carried_over)
  expect complaint(compile, "results 0 to 1; {retried("n = 0; {attempt}")}; return 0") == "none"
}

test "a value that only some attempts set can't be read once they're over" {
  setting = "if bits(1) \{ {placed("n = 1")} }; {rejection()}"
  ending = each(
    "try forever \{ _ }; return n",
    "try forever \{ _; return n }",
    "try 3 times \{ _ } fallback \{ n = 0 }; return n",
    "try 3 times \{ _ } fallback \{ return n }; return 0",
    "try forever \{ try 3 times \{ _ } fallback \{ reject if n }; return 0 }",
  )

  expect complaint(compile, "results 0 to 1; n = 0; {ending.replace("_", setting)}")
    == "line 2: {carried_over}"
  expect complaint(compile, "results 0 to 1; {ending.replace("_", "n = 0; {setting}")}") == "none"
}

test "a swap can stand anywhere after its attempt's last `reject`, and nowhere before" {
  (swap, reject) = (placed("swap 0, 1"), rejection())
  expect complaint(compile, "shuffle 2; {retried("reject if bits(1); {swap}; {reject}")}")
    == "line 2: a `swap` has to come after its attempt's last `reject`"
  expect complaint(compile, "shuffle 2; {retried("{reject}; {swap}")}") == "none"
}

test "only a shuffle swaps, and a rejected attempt can't" {
  expect complaint(compile, "results 0 to 1; swap 0, 1")
    == "line 1: only a shuffle has items to swap"
  expect complaint(compile, "shuffle 2; return 0")
    == "line 1: a shuffle's result is its order, so it returns nothing"
  expect complaint(compile, "shuffle 2; try forever \{\nswap 0, 1\nreject if bits(1) }")
    == "line 2: a `swap` has to come after its attempt's last `reject`"
}

test "a loop that's too long to unroll is refused" {
  expect complaint(compile, "shuffle 2; for i from 0 to 2 ** 64 \{}")
    == "line 1: too large to count: the recipe has more than 200000 parts once its loops are unrolled"
  expect complaint(compile, "shuffle 2; for i from 0 to 2 ** 64 \{ swap 0, 1 }")
    == "line 1: too large to count: the recipe has more than 20000 operations"
}

// Returns the instructions, or the complaint.
fn translation(source: Str) -> Text {
  compiled = compile(source) catch e { return "{e}" }
  "{compiled.code}"
}

test "a constant condition is the same whether it's written in place or named by `const`" {
  operator = each(Operator.all.map(known => copy known.symbol) + ["and", "or"])
  condition = each("_", "not _", "(_) and 1", "0 or (_)", "0 and (_) / 0", "u8(_) or 1 or 1 / 0")
    .replace("_", "{each(0, 2)} {operator} {each(1, 2)}")
  branches = "\{ return bits(1) } else \{ return bits(-1) }"
  expect translation("results 0 to 1; if {condition} {branches}")
    == translation("results 0 to 1; const named = {condition}; if named {branches}")
}
