import ./compiler

test "a race only uses intervals for a small recipe if they're quick" {
  closed = compiler.compile("results 0 to 5; return bits(16) * 6 >> 16")
  expect Race().count(closed, Budget()).method == :intervals
  expect Race().count(closed, Budget(100)) fails Refusal { cause: :too_large, .. }
  scrambled = compiler.compile("results 0 to 5; x = bits(16); return x * x % 6")
  expect Race().count(scrambled, Budget()).method == :enumeration
}

const by_bits =
  "results 0 to 40; x = 0; for i from 1 to 30 \{ x = (x * 2 + bits(1)) % 41 }; return x"

test "a method that's far quicker takes the lead, and loses it when it can't count a value" {
  var race = Race()
  slow = compiler.compile(by_bits)
  either = compiler.compile("results 0 to 0; for i from 1 to 17 \{ x = bits(1) }; return 0")
  wide = compiler.compile("results 0 to 5; return bits(64) % 6")
  expect [either, slow, either, wide, either].map(program => race.count(program, Budget()).method)
    == [:intervals, :enumeration, :enumeration, :intervals, :intervals]
}

test "a method that's only a few times quicker takes the lead in a close race" {
  var race = Race()
  program = compiler.compile("results 0 to 5; return bits(8) % 6")
  methods = List.filled_by(40, _ => race.count(program, Budget()).method)
  expect methods.find(:intervals) == 12 and methods.count(method => method is :intervals) == 28
}
