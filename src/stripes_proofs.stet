// Why the closed form in `Stripes.size` equals a count of the members.
part of stripes

spec fn quotients(count: Int, scale: Int, offset: Int, divisor: Int) -> Int {
  decreases count

  if count <= 0 or divisor <= 0 { return 0 }
  quotients(count - 1, scale, offset, divisor) + (scale * (count - 1) + offset).floor_div(divisor)
}

// The multiples of the divisor in the scale and the offset can be summed on their own.
proof fn whole_parts(count: Int, scale: Int, offset: Int, divisor: Int) {
  require count >= 0, divisor > 0
  decreases count
  claim quotients(count, scale, offset, divisor)
    == scale.floor_div(divisor) * (count * (count - 1)).floor_div(2)
      + offset.floor_div(divisor) * count
      + quotients(count, scale.floor_mod(divisor), offset.floor_mod(divisor), divisor)

  if count > 0 {
    last = count - 1
    whole_parts(last, scale, offset, divisor)
    rest = (scale.floor_mod(divisor) * last + offset.floor_mod(divisor)).floor_div(divisor)
    quotient_is(
      scale * last + offset,
      divisor,
      scale.floor_div(divisor) * last + offset.floor_div(divisor) + rest,
    )
    prove (count * last).floor_div(2) == (last * (last - 1)).floor_div(2) + last
  }
}

// With a slope below 1, each new column is as high as the last one, or adds one row.
proof fn swapped_axes(count: Int, slope: Int, start: Int, divisor: Int) {
  require count >= 1, 0 <= slope < divisor, 0 <= start < divisor
  decreases count
  claim quotients(count, slope, start, divisor)
    == (slope * (count - 1) + start).floor_div(divisor) * (count - 1) - quotients(
      (slope * (count - 1) + start).floor_div(divisor),
      divisor,
      divisor - start - 1,
      slope,
    )

  if count > 1 {
    swapped_axes(count - 1, slope, start, divisor)
    before = (slope * (count - 2) + start).floor_div(divisor)
    dividend = slope * (count - 1) + start

    // The new row has a point above the line in every earlier column but the first.
    if dividend >= before * divisor + divisor {
      quotient_is(divisor * before + divisor - start - 1, slope, count - 2)
    }
  }
}

proof fn window_by_quotients(dividend: Int, divisor: Int, first: Int, end: Int) {
  require divisor > 0, 0 <= first <= end <= divisor
  claim (dividend - first).floor_div(divisor) - (dividend - end).floor_div(divisor)
    == Int(first <= dividend.floor_mod(divisor) < end)

  (quotient, remainder) = (dividend.floor_div(divisor), dividend.floor_mod(divisor))

  // Subtracting the window's start lowers the quotient only if the remainder is below that.
  quotient_is(dividend - first, divisor, quotient - Int(remainder < first))

  // The same goes for its other end.
  quotient_is(dividend - end, divisor, quotient - Int(remainder < end))
}

spec fn Stripes.by_quotients(self, count: Int) -> Int {
  pattern = @pattern else return count
  (scale, divisor) = (pattern.division.scale.value(), pattern.division.divisor.value())
  (first, end) = (pattern.window.first.value(), pattern.window.end.value())
  if end - first == divisor { return count }
  start = scale * @span.first.value() + pattern.division.offset.value()
  quotients(count, scale, start - first, divisor) - quotients(count, scale, start - end, divisor)
}

proof fn size_by_quotients(set: Stripes, count: Int) {
  require 0 <= count <= max(set.span.end.value() - set.span.first.value(), 0)
  decreases count
  claim set.count_below(set.span.first.value() + count) == set.by_quotients(count)

  if count > 0 {
    size_by_quotients(set, count - 1)
    if set.pattern is some(Pattern { division, window }) {
      dividend =
        division.scale.value() * (set.span.first.value() + count - 1) + division.offset.value()
      window_by_quotients(
        dividend,
        division.divisor.value(),
        window.first.value(),
        window.end.value(),
      )
    }
  }
}
