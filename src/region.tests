// Holds x, (3 * x + 1) / 8 and (3 * x + 1) % 8, for x from 0 to 19.
fn divided() -> Region {
  var region = Region(3)
  x = region.draw(Span(zero, Number(20)))
  region.divide(0, Division { scale: Number(3), offset: one, divisor: Number(8) })
  for slot, value in [x, Value.along(0, :quotient), Value.along(0, :remainder)] {
    region.set(slot, value)
  }

  region
}

test "a formula is reduced to one axis where it can be" {
  region = divided()
  (x, quotient, remainder) = (Value.along(0), Value.along(0, :quotient), Value.along(0, :remainder))
  product = x.times(Number(3)).plus(one)
  expect region.simplified(product.sub(quotient.times(Number(8)))) == remainder
  expect region.simplified(product.sub(remainder)) == quotient.times(Number(8))
  expect region.simplified(quotient.times(Number(8)).add(remainder)) == product
  expect region.bounds(remainder.neg()) == Span(Number(-7), one)
  expect region.bounds(quotient) == Span(zero, Number(8))
  expect region.example(remainder) == one
}

test "what nothing reads is forgotten, and its inputs are merged" {
  var region = divided(), other = Region(3)
  other.set(1, other.draw(Span(zero, Number(5))))
  region.adopt(other)
  expect region.input_count() == Number(100)
  expect region.forget([true, true, false]) == one
  expect region.sources[0].pattern is none
  expect region.forget([false, true, false]) == Number(20)
  expect region == other
}
