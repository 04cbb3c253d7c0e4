// What a recipe's operators mean. Numbers never wrap, and a comparison gives 1 or 0.
part meaning

import ./bit_laws
import ./number { Number, one, power_of_two, zero }
import ./refusal { mistake, too_large }

// The most bits that a number in a recipe may have.
pub const max_bits = 16_384

pub const comparison_precedence = 1

// An operator with a higher precedence binds more tightly. The order is Python's.
pub table Operator | symbol: Str | precedence: Int {
  equal            | "=="        | comparison_precedence
  unequal          | "!="        | comparison_precedence
  below            | "<"         | comparison_precedence
  at_most          | "<="        | comparison_precedence
  above            | ">"         | comparison_precedence
  at_least         | ">="        | comparison_precedence
  bit_or           | "|"         | 2
  bit_xor          | "xor"       | 3
  bit_and          | "&"         | 4
  shift_left       | "<<"        | 5
  shift_right      | ">>"        | 5
  add              | "+"         | 6
  subtract         | "-"         | 6
  multiply         | "*"         | 7
  divide           | "/"         | 7
  remainder        | "%"         | 7
  power            | "**"        | 8
}

pub fn Operator.apply(self, left: Number, right: Number) -> Number {
  claim if succeeds { @allows(left.value(), right.value()) }
  claim if succeeds and not @is_only_tested(left, right) {
    result.value() == @meaning(left.value(), right.value())
  }

  proof left.equals_by_value(right)
  proof bit_laws.by_common_bits(left.value(), right.value())
  answer = match self {
    :equal => truth(left == right)
    :unequal => truth(left != right)
    :below => truth(left.is_below(right))
    :at_most => truth(not right.is_below(left))
    :above => truth(right.is_below(left))
    :at_least => truth(not left.is_below(right))
    :bit_or => left.add(right).sub(left.bit_and(right))
    :bit_xor => left.add(right).sub(left.bit_and(right).mul(Number(2)))
    :bit_and => left.bit_and(right)
    :shift_left => left.mul(shift_factor(right))
    :shift_right => left.div(shift_factor(right))
    :add => left.add(right)
    :subtract => left.sub(right)
    :multiply => left.mul(right)
    :divide => divide(left, right).0
    :remainder => divide(left, right).1
    :power => power(left, right)
  }

  check_size(answer)
  answer
}

pub fn truth(holds: Bool) -> Number {
  if holds { one } else { zero }
}

fn oversized() -> refusal.Refusal { too_large("a number has more than {max_bits} bits") }

pub fn check_size(n: Number) {
  if n.bit_length() > max_bits { fail oversized() }
}

// Returns the power of two that a shift multiplies or divides by.
pub fn shift_factor(places: Number) -> Number {
  claim if succeeds {
    places.value() >= 0 and result.value() == Int(2).power(places.value())
  }

  if places.is_negative() {
    fail mistake("a shift can be by {places}, which is negative")
  }

  power_of_two(limited(places, "the shift"))
}

// An exponent or a shift has a limit of its own, even where the answer would be short.
fn limited(amount: Number, role: Str) -> Int {
  if amount.to_int() is some(n) and n <= max_bits { return n }
  fail too_large("{role} is above {max_bits}")
}

fn divide(dividend: Number, divisor: Number) -> (Number, Number) {
  check_division(dividend, divisor)
  dividend.div_mod(divisor)
}

// Languages round a negative quotient in different ways, and a guess could give a wrong verdict.
pub fn check_division(dividend: Number, divisor: Number) {
  if divisor.is_zero() { fail mistake("a division can be by zero") }
  if dividend.is_negative() or divisor.is_negative() {
    fail mistake("/ and % take no negative numbers, but can get {dividend} and {divisor} here")
  }
}

fn power(base: Number, exponent: Number) -> Number {
  if exponent.is_negative() {
    fail mistake("an exponent can be {exponent}, which is negative")
  }

  n = limited(exponent, "the exponent")
  if (base.bit_length() - 1) * n > max_bits { fail oversized() }
  base.pow(n)
}
