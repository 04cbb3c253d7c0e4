fn formula(constant: Int, first: Int, second: Int) -> Value {
  Value.along(1)
    .times(Number(second))
    .add(Value.along(0).times(Number(first)))
    .plus(Number(constant))
}

test "equal formulas are equal values, however they were built" (a: [i8; 3], b: [i8; 3], n: i8) {
  left = formula(a[0], a[1], a[2])
  right = formula(b[0], b[1], b[2])
  expect left.add(right) == formula(Int(a[0]) + b[0], Int(a[1]) + b[1], Int(a[2]) + b[2])
  expect left.times(Number(n)) == formula(Int(a[0]) * n, Int(a[1]) * n, Int(a[2]) * n)
  expect left.add(right).sub(right) == left
  expect left.sub(left) == Value(zero)
  expect left.factor(1) == Number(a[2])
}

expect formula(-1, 12, 5).split_multiples(Number(4)) == (formula(-1, 3, 0), formula(3, 0, 5))
