import ./refusal { Refusal }

fn Operator.on(self, left: Int, right: Int) -> Number { @apply(Number(left), Number(right)) }

test "bit operators treat negative numbers as two's complement" (a: Int, b: Int) {
  expect Operator.bit_and.on(a, b) == Number(a & b)
  expect Operator.bit_or.on(a, b) == Number(a | b)
  expect Operator.bit_xor.on(a, b) == Number(a ^ b)
  expect Operator.shift_right.on(a, 3) == Number(a >> 3)
}

test "nothing wraps" {
  expect Operator.shift_left.on(1, 64) == Operator.power.on(2, 64)
  expect "{Operator.multiply.on(1 << 62, 8)}" == "36893488147419103232"
  expect Operator.subtract.on(0, 1) == Number(-1)
}

test "an operation with no agreed answer is a mistake" {
  expect Operator.remainder.on(5, 0) fails Refusal { cause: :mistake, .. }
  expect Operator.remainder.on(-6, 6) fails Refusal { cause: :mistake, .. }
  expect Operator.divide.on(6, -4) fails Refusal { cause: :mistake, .. }
  expect Operator.shift_left.on(1, -1) fails Refusal { cause: :mistake, .. }
  expect Operator.power.on(2, -1) fails Refusal { cause: :mistake, .. }
}

test "a number that would fill the memory is refused" {
  expect Operator.power.on(2, max_bits - 1).bit_length() == max_bits
  expect Operator.power.on(2, max_bits) fails Refusal { cause: :too_large, .. }
  expect Operator.power.on(10, 1 << 60) fails Refusal { cause: :too_large, .. }
  expect Operator.shift_left.on(1, 1 << 60) fails Refusal { cause: :too_large, .. }
}

test "an operation is too large just when a limit is passed, and the message says which" {
  left = each(0, 1, -1, 2, -3, 1 << 62)
  right = each(1, 264, 265, 10_337, 10_338, 16_383, 16_384, 16_385, 20_000)
  (operator, role, answer) = each(
    (Operator.power, "exponent", Number(left).pow(right)),
    (Operator.shift_left, "shift", Number(left).mul(power_of_two(right))),
    (Operator.shift_right, "shift", Number(left).div(power_of_two(right))),
  )

  expected = if right > 16_384 {
    "too large to count: the {role} is above 16384"
  } else if answer.bit_length() > 16_384 {
    "too large to count: a number has more than 16384 bits"
  } else {
    "{answer}"
  }

  expect ("{operator.on(left, right)}" catch e { "{e}" }) == expected
}
