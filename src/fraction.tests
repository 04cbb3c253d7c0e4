fn ratio(numerator: Int, denominator: Int) -> Fraction {
  Fraction(Number(numerator), Number(denominator))
}

test "arithmetic keeps the counts of inputs" {
  expect ratio(42, 256).add(ratio(86, 256)) == ratio(128, 256)
  expect ratio(1, 4).add(ratio(1, 6)) == ratio(5, 12)
  expect ratio(2, 8).mul(ratio(2, 4)) == ratio(4, 32)
  expect ratio(3, 8).out_of(Number(64)) == Number(24)
}

test "a decimal says whether it was rounded" {
  expect ratio(0, 7).describe() == "0"
  expect ratio(64, 2).describe() == "32"
  expect ratio(2, 16).describe() == "1/8 (0.125)"
  expect ratio(2, 3).describe() == "2/3 (about 0.666667)"
  expect ratio(41, 4).describe() == "41/4 (10.25)"
  expect ratio(1, 10).describe() == "1/10 (0.1)"
  expect ratio(1, 10_000).describe() == "1/10000 (0.0001)"
  expect ratio(1, 30_000).describe() == "1/30000 (about 3.33333e-5)"
  expect ratio(9_999_999, 100_000).describe() == "9999999/100000 (about 100)"
  expect ratio(20_000_001, 2).describe() == "20000001/2 (about 1e7)"
}

test "a fraction that's smaller than any float doesn't print as zero" {
  expect Fraction(one, number.power_of_two(2000)).describe().ends_with("(about 8.70981e-603)")
}
