// The laws behind the interval rules, stated for formulas.
part of intervals

// The multiples of the divisor can be divided on their own.
proof fn multiples_apart(value: Value, whole: Value, rest: Value, divisor: Int) {
  require divisor > 0
  require every point: Point {
    value.at(point) == whole.at(point) * divisor + rest.at(point)
  }

  claim every point: Point {
    value.at(point).floor_div(divisor) == whole.at(point) + rest.at(point).floor_div(divisor)
  }
}

proof fn in_two_steps(value: Value, factor: Int, divisor: Int) {
  require factor > 0, divisor > 0, divisor.floor_div(factor) * factor == divisor
  claim divisor.floor_div(factor) > 0
  claim every point: Point {
    value.at(point).floor_div(divisor)
      == value.at(point).floor_div(factor).floor_div(divisor.floor_div(factor))
  } by {
    quotient_is(
      value.at(point),
      divisor,
      value.at(point).floor_div(factor).floor_div(divisor.floor_div(factor)),
    )
  }
}

// Rounding down is rounding the opposite number up.
proof fn mirrored(value: Value, divisor: Int) {
  require divisor > 0
  claim every point: Point {
    value.at(point).floor_div(divisor) == -(divisor - 1 - value.at(point)).floor_div(divisor)
  }
}

proof fn bit_laws_hold(left: Value, right: Value) {
  claim every point: Point { bit_laws.follows_from_and(left.at(point), right.at(point)) } by {
    by_common_bits(left.at(point), right.at(point))
  }
}
