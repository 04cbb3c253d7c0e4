import ./refusal
import ./value { Axis }

const x_axis = Axis { source: 0, part: :input }
const y_axis = Axis { source: 1, part: :input }

fn k(n: Int) -> Value { Value(Number(n)) }

// Returns a region in which slot 0 is below `x_end` and slot 1 is below `y_end`, and those values.
fn two_draws(x_end: Int, y_end: Int) -> (Region, Value, Value) {
  var region = Region(2)
  x = region.draw(Span(zero, Number(x_end)))
  y = region.draw(Span(zero, Number(y_end)))
  region.set(0, x)
  region.set(1, y)
  (region, x, y)
}

fn needed(operation: fn() -> Value fails refusal.Refusal | Split) -> Split? {
  _ = operation() catch Split(split) { return split }
  none
}

test "sums and multiples need no split" {
  (region, x, y) = two_draws(1 << 60, 8)
  shifted = apply(region, :shift_left, x, k(3))
  expect apply(region, :subtract, shifted, apply(region, :multiply, k(8), x)) == k(0)
  expect region.bounds(apply(region, :add, shifted, y)) == Span(zero, number.power_of_two(63))
}

test "a comparison cuts an axis just where its answer changes" {
  (region, x, _) = two_draws(100, 8)
  expect apply(region, :below, x, k(100)) == k(1)
  expect needed(() => apply(region, :below, x, k(99))) == :cut(x_axis, Number(99))
  expect needed(() => apply(region, :above, x.times(Number(3)), k(30))) == :cut(x_axis, Number(11))
  expect needed(() => apply(region, :at_least, x.times(Number(3)), k(30)))
    == :cut(x_axis, Number(10))
}

test "what has no formula is split along the shorter axis" {
  (region, x, y) = two_draws(1 << 60, 8)
  expect needed(() => apply(region, :multiply, x, y)) == :cases(y_axis)
  expect needed(() => apply(region, :shift_left, x, y)) == :cases(y_axis)
  expect needed(() => apply(region, :below, x, y)) == :cut(x_axis, Number(7))
}
