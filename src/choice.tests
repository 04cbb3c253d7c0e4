import ./compiler

test "a small recipe is enumerated, unless only intervals can count it" {
  small = compiler.compile("results 0 to 5; return bits(16) % 6")
  expect count_either_way(small, Budget()).method == :enumeration
  expect count_either_way(small, Budget(10_000)).method == :intervals
  expect count_either_way(small, Budget(100)) fails Refusal { cause: :too_large, .. }
  wide = compiler.compile("results 0 to 5; return bits(17) % 6")
  expect count_either_way(wide, Budget()).method == :intervals
}

test "a mistake is reported if only the second method gets as far as it" {
  program = compiler.compile("results 0 to 4; return bits(16) * 6 >> 16")
  expect count(program, :enumeration, Budget(10_000)) fails Refusal { cause: :too_large, .. }
  expect count_either_way(program, Budget(10_000)) fails Refusal { cause: :mistake, .. }
}
