import ./helpers { complaint }

test "a value is a constant expression" {
  (text, expected) = each(
    ("-3", -3),
    ("0xff", 255),
    ("2**31+1", 2_147_483_649),
    (" u8(-1) - bit_length(1_000) ", 245),
    ("1==1 or 1/0", 1),
  )
  expect parse_value(text) == Number(expected)
}

test "a malformed value is a mistake" {
  text = each("", " ", "1 2", "1;", "1#2", "1\n", "1\n+2", "(1", "1.5", "010", "2^3", "1/0", "=1")
  expect parse_value(text) fails Refusal { cause: :mistake, .. }
}

test "a value has no name and no draw, even one that's skipped" {
  text = each("n", "1 or n", "bit_length(n)", "bits(0)", "0 and bits(1)")
  expect complaint(parse_value, text) == "--for: `{text}`: a value can't use a name or draw bits"
}

test "a value has a recipe's limits, but no line" {
  expect complaint(parse_value, "1 2") == "--for: `1 2`: expected an operator, but found `2`"
  expect parse_value("2**16384") fails Refusal { cause: :too_large, .. }
  expect complaint(parse_value, each("(", "-", "0+", "0 and ").repeat(5000) + "1")
    .ends_with("nested too deeply")
}

test "values are taken once each, in rising order" (first: i8, ranges: List<(i8, u8)>) {
  var list = "{first}", listed = Set.of([Int(first)])
  for (from, length) in ranges {
    to = Int(from) + length % 40
    list.add(",{from}..{to}")
    for value in Int(from)..=to { listed.add(value) }
  }

  expect parse(list) == listed.keys().sorted().map(value => Number(value))
}

test "a malformed list is a mistake, even if it's also too long" {
  list = each("1,", ",1", "1,,2", "1..", "..1", "1...3", "1..2..3", "2..1", "(1,2)", "0..2**64,n")
  expect parse(list) fails Refusal { cause: :mistake, .. }
}

test "a list has up to 100,000 different values" {
  expect parse("1..100000,1..100000,7").size == 100_000
  expect parse("2**64..2**64+49999,-49999..0").size == 100_000
  for list in ["0..100000", "1..100000,-5", "1..60000,50000..100001", "0..2**64"] {
    expect parse(list) fails Refusal { cause: :too_large, .. }
  }
}
