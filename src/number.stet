// Whole numbers of any size. Most of a recipe's numbers fit in an Int, and those don't allocate.
part gcd

import big
import ./bit_laws

// A number is `large` only if it doesn't fit in an Int, so `==` compares values.
pub type Number = small(Int) | large(Frozen<Large>)

pub type Large = big.Integer where it.to_int() is none

pub spec fn Number.value(self) -> Int {
  match self {
    :small(n) => n
    :large(n) => n.value()
  }
}

pub proof fn Number.equals_by_value(self, other: Number) {
  claim (self == other) == (@value() == other.value())

  if self is :large(a) and other is :large(b) { a.equals_by_value(b) }
}

// For a claim about every whole number, since `every n: Int` only covers 64 bits.
pub spec data Whole { value: Int }

pub const zero: Number = :small(0)
pub const one: Number = :small(1)

pub fn Number.new(n: Int) -> Number { :small(n) }

fn narrowed(take n: big.Integer) -> Number {
  claim result.value() == (old n).value()

  if n.to_int() is some(small) { :small(small) } else { :large(Frozen.of(n)) }
}

fn Number.widened(self) -> big.Integer {
  claim result.value() == @value()

  match self {
    :small(n) => big.Integer.from_int(n)
    :large(n) => n
  }
}

pub fn Number.parse(digits: Str, radix: Int) -> Number? {
  require 2 <= radix <= 36

  narrowed(try big.Integer.parse_radix(digits, radix, digits.size))
}

pub Number is Shown {
  fn text(self) -> Text {
    claim result == signed_decimal(@value())

    @widened().decimal()
  }
}

pub fn Number.to_int(self) -> Int? {
  if self is :small(n) { n } else { none }
}

pub spec fn is_length_of(length: Int, n: Int) -> Bool {
  n < Int(2).power(length) and (length == 0 or Int(2).power(length - 1) <= n)
}

// Returns how many bits the number takes without its sign, which is 0 for zero.
pub fn Number.bit_length(self) -> Int {
  claim result >= 0
  claim if @value() >= 0 { is_length_of(result, @value()) }

  proof powers_of_two_agree()
  match self {
    :small(n) => if n == Int.min_value() { 64 } else { n.abs().bit_width() }
    :large(n) => n.magnitude.bit_length()
  }
}

pub fn Number.is_zero(self) -> Bool {
  claim result == (@value() == 0)

  self is :small(0)
}

pub fn Number.is_negative(self) -> Bool { @is_below(zero) }

pub fn Number.is_positive(self) -> Bool { zero.is_below(self) }

pub fn Number.is_below(self, other: Number) -> Bool {
  claim result == (@value() < other.value())

  match (self, other) {
    (:small(a), :small(b)) => a < b
    (:small(_), :large(b)) => not b.negative
    (:large(a), :small(_)) => a.negative
    (:large(a), :large(b)) => a.compare(b) < 0
  }
}

pub fn Number.min(self, other: Number) -> Number {
  if other.is_below(self) { other } else { self }
}

pub fn Number.max(self, other: Number) -> Number {
  if @is_below(other) { other } else { self }
}

pub fn Number.neg(self) -> Number { zero.sub(self) }

pub fn Number.abs(self) -> Number {
  if @is_negative() { @neg() } else { self }
}

pub fn Number.next(self) -> Number { @add(one) }

pub fn Number.previous(self) -> Number { @sub(one) }

pub fn Number.add(self, other: Number) -> Number {
  claim result.value() == @value() + other.value()

  if self is :small(a) and other is :small(b) and a.checked_add(b) is some(n) { return :small(n) }
  narrowed(@widened().add(other.widened()))
}

pub fn Number.sub(self, other: Number) -> Number {
  claim result.value() == @value() - other.value()

  if self is :small(a) and other is :small(b) and a.checked_sub(b) is some(n) { return :small(n) }
  narrowed(@widened().sub(other.widened()))
}

pub fn Number.mul(self, other: Number) -> Number {
  claim result.value() == @value() * other.value()

  if self is :small(a) and other is :small(b) and a.checked_mul(b) is some(n) { return :small(n) }
  narrowed(@widened().mul(other.widened()))
}

pub fn Number.pow(self, exponent: Size) -> Number {
  claim result.value() == @value().power(exponent)

  proof powers_agree(@value(), exponent)
  narrowed(@widened().pow(exponent))
}

proof fn powers_agree(base: Int, exponent: Int) {
  claim big.power(base, exponent) == base.power(exponent)

  if exponent > 0 { powers_agree(base, exponent - 1) }
}

proof fn powers_of_two_agree() {
  claim every n: Size {
    big.power(2, n) == Int(2).power(n) and 1 << n == Int(2).power(n)
  } by {
    shift_is_power(n)
  }
}

pub fn power_of_two(exponent: Size) -> Number {
  claim result.value() > 0
  claim result.value() == Int(2).power(exponent)

  proof powers_of_two_agree()
  if exponent < 63 { :small(1 << exponent) } else { narrowed(one.widened().shl(exponent)) }
}

// Returns the quotient, rounded down, and the remainder, which is never negative.
pub fn Number.div_mod(self, divisor: Number) -> (Number, Number) {
  require divisor.is_positive()
  claim result.0.value() == @value().floor_div(divisor.value())
  claim result.1.value() == @value().floor_mod(divisor.value())

  if self is :small(a) and divisor is :small(b) {
    return (:small(a.floor_div(b)), :small(a.floor_mod(b)))
  }

  division = @widened().div_rem_floor(divisor.widened()) else panic("the divisor is positive")
  (narrowed(division.quotient), narrowed(division.remainder))
}

pub proof fn quotient_is(dividend: Int, divisor: Int, quotient: Int) {
  require divisor > 0, quotient * divisor <= dividend < quotient * divisor + divisor
  claim dividend.floor_div(divisor) == quotient
  claim dividend.floor_mod(divisor) == dividend - quotient * divisor
}

pub fn Number.div(self, divisor: Number) -> Number { @div_mod(divisor).0 }

pub fn Number.mod(self, divisor: Number) -> Number { @div_mod(divisor).1 }

pub fn Number.ceil_div(self, divisor: Number) -> Number { @previous().div(divisor).next() }

// A negative number acts as two's complement, with endless ones at the top.
pub fn Number.bit_and(self, other: Number) -> Number {
  claim if self is :small(a) and other is :small(b) { result.value() == bit_laws.and_of(a, b) }

  if self is :small(a) and other is :small(b) {
    proof bit_laws.on_words(a, b)
    return :small(a & b)
  }

  narrowed(@widened().bit_and(other.widened()))
}

// Returns how many runs of ones the number's bits have, or runs of zeros if it's negative.
pub fn Number.run_count(self) -> Int {
  bits = if @is_negative() { @neg().previous() } else { self }
  match bits.sub(bits.bit_and(bits.add(bits))) {
    :small(starts) => starts.count_ones()
    :large(starts) => starts.magnitude.count_ones()
  }
}
