// The recipe's operators, applied to a whole region of inputs at once. Each function either gives
// an answer that's exact at every input of the region, or fails with the Split that it needs first.
part intervals_proofs

import ./bit_laws { and_of, by_common_bits, highest_run, nothing_in_common, with_zero }
import ./number { Number, one, power_of_two, quotient_is, zero }
import ./operators { Operator, check_division, check_size, shift_factor, truth }
import ./region { Region }
import ./span { Span }
import ./split { Split, cheapest, to_fix, to_undivide, to_untangle }
import ./stripes { Division }
import ./value { Point, Value }

pub fn apply(region: Region, operator: Operator, left: Value, right: Value) -> Value {
  // No input of the region goes wrong here.
  claim if succeeds {
    every point: Point {
      if region.holds(point) { operator.allows(left.at(point), right.at(point)) }
    }
  }

  // The formula is exact at every input, except that plain numbers are left to `Operator.apply`.
  claim if succeeds
      and (left.terms.size + right.terms.size > 0
        or not operator.is_only_tested(left.constant, right.constant)) {
    every point: Point {
      if region.holds(point) {
        result.at(point) == operator.meaning(left.at(point), right.at(point))
      }
    }
  }

  if left.terms.is_empty() and right.terms.is_empty() {
    return Value(operator.apply(left.constant, right.constant))
  }

  proof bit_laws_hold(left, right)
  answer = region.simplified(match operator {
    :equal => Value(truth(is_equal(region, left, right)))
    :unequal => Value(truth(not is_equal(region, left, right)))
    :below => Value(truth(is_below(region, left, right)))
    :at_most => Value(truth(not is_below(region, right, left)))
    :above => Value(truth(is_below(region, right, left)))
    :at_least => Value(truth(not is_below(region, left, right)))
    :shift_left => left.times(shift_factor(constant(region, right)))
    :add => left.add(right)
    :subtract => left.sub(right)
    :multiply => product(region, left, right)
    :shift_right => quotient(region, left, shift_factor(constant(region, right)))
    :divide => quotient(region, left, checked_divisor(region, left, right))
    :remainder => remainder(region, left, checked_divisor(region, left, right))
    :bit_and => common_bits(region, left, right)
    :bit_or => left.add(right).sub(common_bits(region, left, right))
    :bit_xor => left.add(right).sub(common_bits(region, left, right).times(Number(2)))
    :power => Value(operator.apply(constant(region, left), constant(region, right)))
  })

  check_size(answer.constant)
  for term in answer.terms { check_size(term.factor) }
  answer
}

// Returns what `apply` costs, apart from the size of its answer.
pub fn steps(operator: Operator, left: Value, right: Value) -> Size {
  operands = left.steps() + right.steps()
  is_masking =
    operator is :bit_and | :bit_or | :bit_xor and left.terms.is_empty() != right.terms.is_empty()
  if not is_masking { return operands }
  mask = if left.terms.is_empty() { left.constant } else { right.constant }

  // `masked_runs` divides twice for each run, which is slower if the mask doesn't fit in an Int.
  run_steps = if mask.to_int() is none { 100 } else { 20 }
  operands + max(mask.run_count() - 1, 0) * (run_steps + operands)
}

// Returns the one number that a value is.
pub fn constant(region: Region, value: Value) -> Number {
  claim if succeeds {
    every point: Point { result.value() == value.at(point) }
  }

  if not value.terms.is_empty() { fail to_fix(region, value) }
  value.constant
}

fn product(region: Region, left: Value, right: Value) -> Value {
  claim if succeeds {
    every point: Point { result.at(point) == left.at(point) * right.at(point) }
  }

  if left.terms.is_empty() { return right.times(left.constant) }
  if right.terms.is_empty() { return left.times(right.constant) }
  fail cheapest(region, [to_fix(region, left), to_fix(region, right)])
}

pub fn is_equal(region: Region, left: Value, right: Value) -> Bool {
  claim if succeeds {
    every point: Point {
      if region.holds(point) { result == (left.at(point) == right.at(point)) }
    }
  }

  not is_below(region, left, right) and not is_below(region, right, left)
}

pub fn is_below(region: Region, left: Value, right: Value) -> Bool {
  claim if succeeds {
    every point: Point {
      if region.holds(point) { result == (left.at(point) < right.at(point)) }
    }
  }

  if left.terms.is_empty() and right.terms.is_empty() {
    return left.constant.is_below(right.constant)
  }

  difference = region.simplified(left.sub(right))
  bounds = region.bounds(difference)
  if bounds.last().is_negative() { return true }
  if not bounds.first.is_negative() { return false }

  // Near the ends of an axis, the sign may be settled whatever the other axes are. Those ends are
  // cut off if they're at least half of it, since thinner slices could go on almost forever.
  for term in difference.terms {
    others = region.bounds(difference.without(other => other.axis == term.axis))
    (a, b) = (sign_change(term.factor, others.first), sign_change(term.factor, others.last()))
    range = region.range(term.axis)
    unsettled = Span(a.min(b), a.max(b)).within(range)
    if range.size().is_below(unsettled.size().mul(Number(2))) { continue }
    for at in [a, b] {
      if range.first.is_below(at) and at.is_below(range.end) { fail Split.cut(term.axis, at) }
    }
  }

  fail to_untangle(region, difference)
}

// Returns the n at which `factor * n + offset` stops or starts being negative.
fn sign_change(factor: Number, offset: Number) -> Number {
  if factor.is_positive() { offset.neg().ceil_div(factor) } else { offset.div(factor.neg()).next() }
}

fn checked_divisor(region: Region, dividend: Value, divisor: Value) -> Number {
  claim if succeeds {
    every point: Point {
      if region.holds(point) {
        dividend.at(point) >= 0 and result.value() == divisor.at(point) > 0
      }
    }
  }

  // A fault is reported even if the divisor has too many values to go through.
  if is_below(region, dividend, Value(zero)) or is_below(region, divisor, Value(one)) {
    check_division(region.example(dividend), region.example(divisor))
    panic("what's wrong at every input is wrong at the example")
  }

  constant(region, divisor)
}

fn remainder(region: Region, value: Value, divisor: Number) -> Value {
  require divisor.is_positive()
  claim if succeeds {
    every point: Point {
      if region.holds(point) {
        result.at(point) == value.at(point).floor_mod(divisor.value())
      }
    }
  }

  region.simplified(value.sub(quotient(region, value, divisor).times(divisor)))
}

// Divides by a positive number, and rounds down.
fn quotient(region: Region, value: Value, divisor: Number) -> Value {
  require divisor.is_positive()
  claim if succeeds {
    every point: Point {
      if region.holds(point) {
        result.at(point) == value.at(point).floor_div(divisor.value())
      }
    }
  }

  if evident_quotient(region, value, divisor) is some(evident) { return evident }
  (whole, rest) = value.split_multiples(divisor)
  proof multiples_apart(value, whole, rest, divisor.value())

  // Dividing by a factor of the divisor first can leave fewer terms, as with the digits of a
  // number.
  var largest = zero
  for term in rest.terms { largest = largest.max(term.factor.abs()) }
  common = largest.gcd(divisor)
  proof number.nothing_left_in_common(largest.value(), divisor.value(), common.value())
  if common != one and evident_quotient(region, rest, common) is some(coarse) {
    proof in_two_steps(rest, common.value(), divisor.value())
    return whole.add(quotient(region, coarse, divisor.div(common)))
  }

  [term] = rest.terms else fail to_untangle(region, rest)
  source = term.axis.source
  if term.axis.part != :input { fail to_undivide(region, source) }
  if term.factor.is_negative() {
    proof mirrored(rest, divisor.value())
    return whole.sub(quotient(region, rest.neg().plus(divisor.previous()), divisor))
  }

  prove every point: Point {
    rest.at(point) == term.factor.value() * point.along(source, :input) + rest.constant.value()
  }

  division = Division { scale: term.factor, offset: rest.constant, divisor }
  pattern = region.sources[source].pattern else fail Split.divide(source, division)
  if pattern.division != division { fail to_undivide(region, source) }

  whole.add(Value.along(source, :quotient))
}

// Returns the quotient if the terms that the divisor doesn't go into are too small to change it.
fn evident_quotient(region: Region, value: Value, divisor: Number) -> Value? {
  require divisor.is_positive()
  claim if result is some(evident) {
    every point: Point {
      if region.holds(point) {
        evident.at(point) == value.at(point).floor_div(divisor.value())
      }
    }
  }

  (whole, rest) = value.split_multiples(divisor)
  bounds = region.bounds(rest)
  lowest = bounds.first.div(divisor)
  if lowest == bounds.last().div(divisor) { whole.plus(lowest) } else { none }
}

// Returns `left & right`.
fn common_bits(region: Region, left: Value, right: Value) -> Value {
  claim if succeeds {
    every point: Point {
      if region.holds(point) { result.at(point) == and_of(left.at(point), right.at(point)) }
    }
  }

  proof bit_laws_hold(left, right)
  if fits_below(region, left, right) or fits_below(region, right, left) { return Value(zero) }
  if right.terms.is_empty() { return masked(region, left, right.constant) }
  if left.terms.is_empty() { return masked(region, right, left.constant) }
  fail cheapest(region, [to_fix(region, left), to_fix(region, right)])
}

// Returns true if all the bits of `low` are known to be below those of `high`.
fn fits_below(region: Region, low: Value, high: Value) -> Bool {
  claim if result {
    every point: Point {
      if region.holds(point) { and_of(high.at(point), low.at(point)) == 0 }
    }
  }

  bounds = region.bounds(low)
  (whole, rest) = high.split_multiples(power_of_two(bounds.last().bit_length()))
  if bounds.first.is_negative() or rest != Value(zero) { return false }
  prove every point: Point {
    if region.holds(point) { and_of(high.at(point), low.at(point)) == 0 }
  } by {
    nothing_in_common(low.at(point), whole.at(point), bounds.last().bit_length())
  }

  true
}

fn masked(region: Region, value: Value, mask: Number) -> Value {
  claim if succeeds {
    every point: Point {
      if region.holds(point) { result.at(point) == and_of(value.at(point), mask.value()) }
    }
  }

  proof bit_laws_hold(value, Value(mask))
  if not mask.is_negative() { return masked_runs(region, value, mask) }
  value.sub(masked_runs(region, value, mask.neg().previous()))
}

// Each run of ones in the mask keeps the difference between two remainders.
fn masked_runs(region: Region, value: Value, mask: Number) -> Value {
  require not mask.is_negative()
  claim if succeeds {
    every point: Point {
      if region.holds(point) { result.at(point) == and_of(value.at(point), mask.value()) }
    }
  }

  var kept = Value(zero), rest = value, runs = mask
  while not runs.is_zero() {
    invariant runs.value() >= 0
    invariant every point: Point {
      if region.holds(point) {
        and_of(value.at(point), mask.value())
          == kept.at(point) + and_of(rest.at(point), runs.value())
      }
    }

    end = runs.bit_length()
    above = power_of_two(end)
    start = above.previous().sub(runs).bit_length()
    lowest = power_of_two(start)
    prove every point: Point {
      bit_laws.splits_at(rest.at(point), runs.value(), lowest.value(), above.value())
    } by {
      highest_run(rest.at(point), runs.value(), start, end)
    }

    from_top = remainder(region, rest, above)
    rest = remainder(region, from_top, lowest)
    kept = kept.add(from_top).sub(rest)
    runs = runs.mod(lowest)
  }

  prove every point: Point { and_of(rest.at(point), 0) == 0 } by { with_zero(rest.at(point)) }
  kept
}
