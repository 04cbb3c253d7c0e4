// Exact fractions that are never negative.
import ./number { Number, nothing_left_in_common, one }

// Arithmetic doesn't reduce a fraction, so a chance keeps its meaning as a count of inputs out of
// all the inputs: 42/256 stays 42/256.
pub data Fraction { numerator: Number, denominator: Number }
  where not numerator.is_negative() and denominator.is_positive()

pub fn Fraction.new(take numerator: Number, take denominator: Number = one) -> Fraction {
  Fraction { numerator, denominator }
}

// Any common multiple would give the same odds, and `out_of` checks that this is one.
pub fn least_common_multiple(a: Number, b: Number) -> Number {
  if a == b { a } else { a.div(a.unproved_gcd(b)).mul(b) }
}

// Returns the numerator that the fraction has over `total`, a multiple of its denominator.
pub fn Fraction.out_of(self, total: Number) -> Number {
  claim result.value() * @denominator.value() == @numerator.value() * total.value()

  if total == @denominator { return @numerator }
  (scale, left_over) = total.div_mod(@denominator)
  if not left_over.is_zero() { panic("the total is a multiple of the denominator") }
  @numerator.mul(scale)
}

pub fn Fraction.add(self, other: Fraction) -> Fraction {
  total = least_common_multiple(@denominator, other.denominator)
  Fraction(@out_of(total).add(other.out_of(total)), total)
}

pub fn Fraction.mul(self, other: Fraction) -> Fraction {
  Fraction(@numerator.mul(other.numerator), @denominator.mul(other.denominator))
}

pub fn Fraction.times(self, count: Number) -> Fraction {
  Fraction(@numerator.mul(count), @denominator)
}

pub spec fn Fraction.is_lowest_terms_of(self, numerator: Int, denominator: Int) -> Bool {
  @numerator.value() * denominator == numerator * @denominator.value()
    and number.are_coprime(@numerator.value(), @denominator.value())
}

pub fn Fraction.reduced(self) -> Fraction {
  claim result.is_lowest_terms_of(@numerator.value(), @denominator.value())

  divisor = @numerator.gcd(@denominator)
  proof nothing_left_in_common(@numerator.value(), @denominator.value(), divisor.value())
  Fraction(@numerator.div(divisor), @denominator.div(divisor))
}

// Returns the fraction in its lowest terms.
pub fn Fraction.exact(self) -> Text {
  claim if @reduced() returns lowest {
    (numerator, denominator) = (lowest.numerator.value(), lowest.denominator.value())
    if denominator == 1 {
      result == signed_decimal(numerator)
    } else {
      result == signed_decimal(numerator) + "/" + signed_decimal(denominator)
    }
  }

  @reduced().written()
}

// Returns the exact fraction, followed by its decimal form unless it's whole.
pub fn Fraction.describe(self) -> Text {
  claim if @reduced().denominator.value() == 1 {
    result == @exact()
  } else {
    result.starts_with(@exact() + " (")
  }

  lowest = @reduced()
  exact = lowest.written()
  if lowest.denominator == one { exact } else { "{exact} ({lowest.decimal()})" }
}

fn Fraction.written(self) -> Text {
  if @denominator == one { "{@numerator}" } else { "{@numerator}/{@denominator}" }
}

const significant_digits = 6

// Returns the fraction as a decimal, which begins with "about" if it had to be rounded. No float is
// involved, since the bias of a retry loop can be smaller than any float.
fn Fraction.decimal(self) -> Text {
  require @numerator.is_positive()

  // The first digit's place is the difference of the two lengths, or one less.
  var place = "{@numerator}".size - "{@denominator}".size
  unit = @times_power_of_ten(-place)
  if unit.numerator.is_below(unit.denominator) { place -= 1 }

  scaled = @times_power_of_ten(significant_digits - 1 - place)
  (whole, left_over) = scaled.numerator.div_mod(scaled.denominator)
  rounds_up = not left_over.add(left_over).is_below(scaled.denominator)
  digits = "{if rounds_up { whole.next() } else { whole }}"
  if digits.size > significant_digits { place += 1 }

  text = with_point(digits.trim_chars("0"), place)
  if left_over.is_zero() { text } else { "about {text}" }
}

fn Fraction.times_power_of_ten(self, exponent: Int) -> Fraction {
  power = Number(10).pow(exponent.abs())
  if exponent >= 0 { @times(power) } else { Fraction(@numerator, @denominator.mul(power)) }
}

// Writes digits whose first one stands for 10 to the power `place`.
fn with_point(digits: Str, place: Int) -> Text {
  if place < -4 or place >= significant_digits { return "{with_point(digits, 0)}e{place}" }
  if place < 0 { return "0.{"0".repeat(-place - 1)}{digits}" }
  if digits.size <= place + 1 { return digits.pad_end(place + 1, '0') }
  "{digits[..place + 1]}.{digits[place + 1..]}"
}
