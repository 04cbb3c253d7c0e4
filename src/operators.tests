import ./refusal { Refusal }

fn Operator.on(self, left: Int, right: Int) -> Number { @apply(Number(left), Number(right)) }

test "bit operators treat negative numbers as two's complement" (a: Int, b: Int) {
  expect Operator.bit_and.on(a, b) == Number(a & b)
  expect Operator.bit_or.on(a, b) == Number(a | b)
  expect Operator.bit_xor.on(a, b) == Number(a ^ b)
  expect Operator.shift_right.on(a, 3) == Number(a >> 3)
}

test "nothing wraps" {
  expect Operator.shift_left.on(1, 64) == Operator.power.on(2, 64)
  expect "{Operator.multiply.on(1 << 62, 8)}" == "36893488147419103232"
  expect Operator.subtract.on(0, 1) == Number(-1)
}

test "an operation with no agreed answer is a mistake" {
  expect Operator.remainder.on(5, 0) fails Refusal { cause: :mistake, .. }
  expect Operator.remainder.on(-6, 6) fails Refusal { cause: :mistake, .. }
  expect Operator.divide.on(6, -4) fails Refusal { cause: :mistake, .. }
  expect Operator.shift_left.on(1, -1) fails Refusal { cause: :mistake, .. }
  expect Operator.power.on(2, -1) fails Refusal { cause: :mistake, .. }
}

test "a number that would fill the memory is refused" {
  expect Operator.power.on(2, max_bits - 1).bit_length() == max_bits
  expect Operator.power.on(2, max_bits) fails Refusal { cause: :too_large, .. }
  expect Operator.power.on(10, 1 << 60) fails Refusal { cause: :too_large, .. }
  expect Operator.shift_left.on(1, 1 << 60) fails Refusal { cause: :too_large, .. }
}
