import ./refusal { Refusal }

test "all that depends on the constant follows it, and its own expression isn't worked out" {
  rest = each(
    "const k = n + 1; results -n to k\ntry n times \{ x = bits(k); reject if x > n } fallback \{ x = 0 }; return x",
    "shuffle n\nfor i from n - 1 down to 1 \{ if n > 2 \{ swap i, bits(m) % n } }",
  )
  value = each(1..5)
  template = Template("const m = 3\nconst n = {each("6", "1 / 0")}\n{rest}", "n")
  filled = template.compile(Number(value))
  edited = compiler.compile("const m = 3\nconst n = {value}\n{rest}")
  expect (filled.outcomes, filled.code) == (edited.outcomes, edited.code)
}

test "only a constant that comes before the results can be left open" {
  source = "const n = 1; results 0 to 1; const k = 1; for i from 0 to 1 \{ x = k }; return x"
  expect Template(source, each("k", "i", "x", "N", "")) fails Refusal { cause: :mistake, .. }
}
