import ./helpers { from_i128 }

// These values are on both sides of the ends of an Int, where a Number changes its form.
fn edges() -> List<i128> {
  top = i128(Int.max_value())
  [0, 1, -1, 6, -7, 1 << 32, top - 1, top, top + 1, -top, -top - 1, -top - 2]
}

test "arithmetic agrees with i128" {
  a = each(edges())
  b = each(edges())
  expect from_i128(a).add(from_i128(b)) == from_i128(a + b)
  expect from_i128(a).sub(from_i128(b)) == from_i128(a - b)
  expect from_i128(a).mul(from_i128(b)) == from_i128(a * b)
  expect from_i128(a).bit_and(from_i128(b)) == from_i128(a & b)
  expect from_i128(a).is_below(from_i128(b)) == (a < b)
  expect "{from_i128(a).abs()}" == "{a.abs()}"
  if b > 0 {
    expect from_i128(a).div_mod(from_i128(b))
      == (from_i128(a.floor_div(b)), from_i128(a.floor_mod(b)))
    expect from_i128(a).ceil_div(from_i128(b)) == from_i128(-(-a).floor_div(b))
  }
}

test "powers of two have the right length" {
  exponent = each(0..130)
  expect power_of_two(exponent) == Number(2).pow(exponent)
  expect power_of_two(exponent).bit_length() == exponent + 1
  expect power_of_two(exponent).neg().bit_length() == exponent + 1
  expect power_of_two(exponent).previous().bit_length() == exponent
}

expect power_of_two(100).gcd(Number(-24)) == Number(8)
expect Number(0).gcd(Number(9)) == Number(9)
expect Number.parse("ff", 16) == Number(255)
expect Number.parse("12", 2) is none

test "the greatest common divisor agrees with the library's" (parts: [List<u8>; 3], negated: Bool) {
  [a, b, common] =
    parts.map(bytes => big.Nat.from_bytes(bytes).pow(3)) else panic("there are three")
  (x, y) = (a.mul(common).to_integer(), b.mul(common).to_integer())
  expected = x.magnitude.gcd(y.magnitude).to_integer()
  expect narrowed(if negated { x.neg() } else { x }).gcd(narrowed(y)) == narrowed(expected)
}

test "neighbors in Fibonacci's sequence, which take the most steps, have no common divisor" {
  var low = one, high = one
  common = Number(10).pow(30)
  for _ in 0..300 {
    (low, high) = (high, low.add(high))
    expect low.gcd(high) == one and high.mul(common).gcd(low.mul(common)) == common
  }
}

test "counts the runs of a mask" {
  expect [0, 1, 0xff00, 0b1011_0101, -1, -0b1011].map(n => Number(n).run_count())
    == [0, 1, 1, 4, 0, 2]
  expect power_of_two(200).div(Number(3)).run_count() == 100
}
