import ./number { power_of_two }

fn stripes(span: Span, scale: Number, offset: Number, divisor: Number, window: Span) -> Stripes {
  Stripes { span, pattern: Pattern { division: Division { scale, offset, divisor }, window } }
}

test "counting and searching agree with trying every number" (
  first: i8,
  length: u8,
  scale: i8,
  offset: i8,
  period: u8,
  ends: (u8, u8),
) {
  divisor = Int(period) + 1
  (a, b) = (Int(ends.0) % (divisor + 1), Int(ends.1) % (divisor + 1))
  members = List.filled_by(length, at => first + at).filter(n => {
    min(a, b) <= (scale * n + offset).floor_mod(divisor) < max(a, b)
  })

  span = Span(Number(first), Number(Int(first) + length))
  window = Span(Number(min(a, b)), Number(max(a, b)))
  set = stripes(span, Number(scale), Number(offset), Number(divisor), window)
  expect set.size() == Number(members.size)
  for n in -130..390 {
    expect set.has(Number(n)) == members.has(n)
    expect set.first_from(Number(n))
      == members.first_where(member => member >= n).map(m => Number(m))
  }
}

test "an odd multiplier takes each 128-bit number to a different remainder" {
  all = power_of_two(128)
  odd = Number(3).pow(77)
  set = stripes(Span(zero, all), odd, zero, all, Span(Number(1000), Number(1007)))
  expect set.size() == Number(7)
  expect set.first() is some(first)
    and set.has(first)
    and Stripes { ..set, span: Span(zero, first) }.size() == zero
  expect inverse(odd, all).mul(odd).mod(all) == one
}
