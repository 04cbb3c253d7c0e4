// Fractions for the tests' models, which share no arithmetic with the program's own.
import big { Integer }
import ../fraction { Fraction }
import ../number { Number }

// It's always in lowest terms, so `==` compares values.
pub type Rational { pub readonly numerator: Integer, pub readonly denominator: Integer }

pub fn whole(n: Int) -> Integer { Integer.from_int(n) }

pub fn two_to(exponent: Size) -> Integer { whole(1).shl(exponent) }

// Returns the quotient, rounded down, and the remainder.
pub fn divided(dividend: Integer, divisor: Integer) -> (Integer, Integer) {
  division = dividend.div_rem_floor(divisor) else panic("the divisor isn't 0")
  (division.quotient, division.remainder)
}

pub fn rounded_up(dividend: Integer, divisor: Integer) -> Integer {
  divided(dividend.neg(), divisor).0.neg()
}

pub fn Rational.new(numerator: Integer, denominator: Integer = whole(1)) -> Rational {
  common = numerator.magnitude.gcd(denominator.magnitude).to_integer()
  Rational { numerator: divided(numerator, common).0, denominator: divided(denominator, common).0 }
}

pub fn Rational.add(self, other: Rational) -> Rational {
  sum = @numerator.mul(other.denominator).add(other.numerator.mul(@denominator))
  Rational(sum, @denominator.mul(other.denominator))
}

pub fn Rational.sub(self, other: Rational) -> Rational { @add(other.mul(Rational(whole(-1)))) }

pub fn Rational.mul(self, other: Rational) -> Rational {
  Rational(@numerator.mul(other.numerator), @denominator.mul(other.denominator))
}

pub fn Rational.div(self, other: Rational) -> Rational {
  @mul(Rational(other.denominator, other.numerator))
}

pub fn Rational.is_below(self, other: Rational) -> Bool { @sub(other).numerator.negative }

pub Rational is Shown {
  fn text(self) -> Text {
    if @denominator == whole(1) { "{@numerator}" } else { "{@numerator}/{@denominator}" }
  }
}

// These carry the program's numbers to a model and back, by their digits.
pub fn integer_of(digits: Str) -> Integer {
  Integer.parse_decimal(digits, digits.size) else panic("`{digits}` is a number")
}

pub fn number_of(n: Integer) -> Number {
  Number.parse("{n}", 10) else panic("an Integer prints as digits")
}

pub fn rational_of(given: Fraction) -> Rational {
  Rational(integer_of("{given.numerator}"), integer_of("{given.denominator}"))
}

test "a rational is kept in lowest terms" {
  (half, third) = (Rational(whole(4), whole(8)), Rational(whole(1), whole(3)))
  expect "{half.add(third)} {third.sub(half)} {half.mul(third)} {half.div(third)}"
    == "5/6 -1/6 1/6 3/2"
  expect "{half.add(half)} {half.sub(half)}" == "1 0"
}
