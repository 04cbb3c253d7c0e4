import ./models/rational { Rational, integer_of, number_of, whole }

fn fraction_of(numerator: Int, denominator: Int) -> Fraction {
  Fraction(Number(numerator), Number(denominator))
}

test "arithmetic keeps the counts of inputs" {
  expect fraction_of(42, 256).add(fraction_of(86, 256)) == fraction_of(128, 256)
  expect fraction_of(1, 4).add(fraction_of(1, 6)) == fraction_of(5, 12)
  expect fraction_of(2, 8).mul(fraction_of(2, 4)) == fraction_of(4, 32)
  expect fraction_of(3, 8).out_of(Number(64)) == Number(24)
}

test "a decimal says whether it was rounded" {
  expect fraction_of(0, 7).describe() == "0"
  expect fraction_of(64, 2).describe() == "32"
  expect fraction_of(2, 16).describe() == "1/8 (0.125)"
  expect fraction_of(2, 3).describe() == "2/3 (about 0.666667)"
  expect fraction_of(41, 4).describe() == "41/4 (10.25)"
  expect fraction_of(1, 10).describe() == "1/10 (0.1)"
  expect fraction_of(1, 10_000).describe() == "1/10000 (0.0001)"
  expect fraction_of(1, 30_000).describe() == "1/30000 (about 3.33333e-5)"
  expect fraction_of(9_999_999, 100_000).describe() == "9999999/100000 (about 100)"
  expect fraction_of(20_000_001, 2).describe() == "20000001/2 (about 1e7)"
}

test "a fraction that's smaller than any float doesn't print as zero" {
  expect Fraction(one, number.power_of_two(2000)).describe().ends_with("(about 8.70981e-603)")
}

fn ten_to(exponent: Int) -> Rational {
  power = whole(10).pow(exponent.abs())
  if exponent < 0 { Rational(whole(1), power) } else { Rational(power) }
}

// Reads a decimal such as 0.05 or 1.5e-7. Returns its value, and that of a 1 in its sixth
// significant digit.
fn read_decimal(text: Str) -> (Rational, Rational) {
  (mantissa, exponent) = text.cut('e')
  places =
    (mantissa.cut('.').1 else "").size - ((exponent else "0").to_int() else panic("no number"))
  digits = integer_of(mantissa.replace(".", ""))
  expect "{digits}".size <= 6
  (Rational(digits).mul(ten_to(-places)), ten_to("{digits}".size - 6 - places))
}

test "a decimal is the nearest one, and is marked unless it's exact" (
  top: u32,
  bottom: u32,
  exponent: i8,
) {
  exact = Rational(whole(Int(top) + 1), whole(Int(bottom) + 1)).mul(ten_to(exponent / 4))
  unreduced = [exact.numerator, exact.denominator].map(n => number_of(n.mul(whole(6).pow(30))))
  described = Fraction(unreduced[0], unreduced[1]).describe()
  (fraction, note) = described.cut_text(" (")
  expect fraction == "{exact}"
  expect (note is none) == (exact.denominator == whole(1))
  decimal = (note else return).trim_suffix(")")
  (shown, unit) = read_decimal(decimal.trim_prefix("about "))
  expect decimal.starts_with("about ") == (shown != exact)
  twice_error = shown.sub(exact).mul(Rational(whole(if shown.is_below(exact) { -2 } else { 2 })))
  expect not unit.is_below(twice_error)
}
