// Greatest common divisors.
part of number

pub spec fn divides(divisor: Int, n: Int) -> Bool {
  opaque
  divisor > 0 and n.floor_mod(divisor) == 0
}

// Says that the pairs (a, b) and (x, y) have the same common divisors.
pub spec fn same_divisors(a: Int, b: Int, x: Int, y: Int) -> Bool {
  every d: Whole {
    (divides(d.value, a) and divides(d.value, b)) == (divides(d.value, x) and divides(d.value, y))
  }
}

// This is about twice as quick as `gcd` on the longest numbers, but the package `big` only tests
// it. So it's for where a wrong answer would be noticed.
pub fn Number.unproved_gcd(self, other: Number) -> Number {
  if self is :small(a) and other is :small(b) and a >= 0 and b >= 0 { return :small(a.gcd(b)) }
  narrowed(@widened().magnitude.gcd(other.widened().magnitude).to_integer())
}

pub fn Number.gcd(self, other: Number) -> Number {
  claim result.value() >= 0 and same_divisors(@value(), other.value(), result.value(), 0)

  var a = @abs(), b = other.abs()
  while not b.is_zero() {
    invariant same_divisors(@value(), other.value(), a.value(), b.value())

    if a is :large(x) and b is :large(y) and leading_steps(x, y) is some(Steps { p, q, r, s }) {
      proof reversible(a.value(), b.value(), p, q, r, s)
      (a, b) = (narrowed(x.mul_int(p).add(y.mul_int(q))), narrowed(x.mul_int(r).add(y.mul_int(s))))
      if a.is_negative() or b.is_negative() { panic("remainders aren't negative") }
    } else {
      proof reversible(a.value(), b.value(), 0, 1, 1, -a.value().floor_div(b.value()))
      (a, b) = (b, a.mod(b))
    }
  }

  a
}

// Some steps of Euclid's algorithm, which together take (a, b) to (p * a + q * b, r * a + s * b).
data Steps { p: Int, q: Int, r: Int, s: Int }

// Returns the steps that the top 62 bits of two large numbers are enough to find. This is
// Lehmer's shortcut, which saves dividing the whole numbers at each step.
fn leading_steps(a: big.Integer, b: big.Integer) -> Steps? {
  claim if result is some(Steps { p, q, r, s }) { p * s - q * r == 1 or p * s - q * r == -1 }

  dropped = max(a.magnitude.bit_length(), b.magnitude.bit_length()) - 62
  var x = try a.shr(dropped).to_int(), y = try b.shr(dropped).to_int()
  var p = 1, q = 0, r = 0, s = 1
  while y + r > 0 and y + s > 0 {
    quotient = (x + p) / (y + r)
    if quotient != (x + q) / (y + s) { break }
    (p, q, r, s) = (r, s, p - quotient * r, q - quotient * s)
    (x, y) = (y, x - quotient * y)
  }

  if q == 0 { none } else { Steps { p, q, r, s } }
}

// Steps that can be undone in whole numbers keep the common divisors.
proof fn reversible(a: Int, b: Int, p: Int, q: Int, r: Int, s: Int) {
  require p * s - q * r == 1 or p * s - q * r == -1
  claim same_divisors(a, b, p * a + q * b, r * a + s * b)

  (x, y, sign) = (p * a + q * b, r * a + s * b, p * s - q * r)

  // This is how they're undone, so each pair is made of multiples of the other.
  prove a == sign * s * x - sign * q * y and b == sign * p * y - sign * r * x
  prove every d: Whole {
    (divides(d.value, a) and divides(d.value, b)) == (divides(d.value, x) and divides(d.value, y))
  } by {
    divides_sum(d.value, a, b, p, q)
  }
}

proof fn divides_sum(d: Int, a: Int, b: Int, p: Int, q: Int) {
  claim if divides(d, a) and divides(d, b) { divides(d, p * a + q * b) }
}

pub spec fn are_coprime(a: Int, b: Int) -> Bool {
  every d: Whole {
    if divides(d.value, a) and divides(d.value, b) { d.value == 1 }
  }
}

// What dividing two numbers by their greatest common divisor does.
pub proof fn nothing_left_in_common(a: Int, b: Int, gcd: Int) {
  require b > 0, gcd >= 0, same_divisors(a, b, gcd, 0)
  claim gcd > 0 and a.floor_div(gcd) * gcd == a and b.floor_div(gcd) * gcd == b
  claim are_coprime(a.floor_div(gcd), b.floor_div(gcd))

  common_divisor(a, b, gcd, b + 1)
  common_divisor(a, b, gcd, gcd)
  prove gcd > 0
  (x, y) = (a.floor_div(gcd), b.floor_div(gcd))
  prove x * gcd == a and y * gcd == b
  prove every d: Whole {
    if divides(d.value, x) and divides(d.value, y) { d.value == 1 }
  } by {
    quotient_is(a, d.value * gcd, x.floor_div(d.value))
    quotient_is(b, d.value * gcd, y.floor_div(d.value))
    common_divisor(a, b, gcd, d.value * gcd)
  }
}

proof fn common_divisor(a: Int, b: Int, gcd: Int, d: Int) {
  require same_divisors(a, b, gcd, 0), d >= 0
  claim if d > 0 {
    (a.floor_mod(d) == 0 and b.floor_mod(d) == 0) == (gcd.floor_mod(d) == 0)
  }
}
