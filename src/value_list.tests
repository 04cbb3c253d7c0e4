fn complaint(text: Str) -> Text {
  _ = parse_value(text) catch e { return "{e}" }
  "none"
}

test "a value is a constant expression" {
  (text, expected) = each(
    ("-3", -3),
    ("0xff", 255),
    ("2**31+1", 2_147_483_649),
    (" u8(-1) - bit_length(1_000) ", 245),
    ("1==1 or 1/0", 1),
  )
  expect parse_value(text) == Number(expected)
}

test "a malformed value is a mistake" {
  text = each("", " ", "1 2", "1;", "1#2", "1\n", "1\n+2", "(1", "1.5", "010", "2^3", "1/0", "=1")
  expect parse_value(text) fails Refusal { cause: :mistake, .. }
}

test "a value has no name and no draw, even one that's skipped" {
  text = each("n", "1 or n", "bit_length(n)", "bits(0)", "0 and bits(1)")
  expect complaint(text) == "--for: `{text}`: a value can't use a name or draw bits"
}

test "a value has a recipe's limits, but no line" {
  expect complaint("1 2") == "--for: `1 2`: expected an operator, but found `2`"
  expect parse_value("2**16384") fails Refusal { cause: :too_large, .. }
  expect complaint(each("(", "-", "0+", "0 and ").repeat(5000) + "1").ends_with("nested too deeply")
}
