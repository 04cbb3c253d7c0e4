import ./refusal { Refusal }

fn scales_of(accepted: Int, fallback: Int, total: Int) -> Scales {
  Scales { accepted: Number(accepted), fallback: Number(fallback), total: Number(total) }
}

test "an input can be accepted at any of the tries" {
  expect scales(Number(8), Number(2), 1) == scales_of(1, 1, 8)
  expect scales(Number(8), Number(2), 3) == scales_of(8 * 8 + 2 * 8 + 2 * 2, 2 * 2, 512)
  expect scales(Number(8), zero, 3) == scales_of(64, 0, 512)
  expect scales(Number(8), Number(8), 3) == scales_of(3 * 64, 64, 512)
}

test "an uncapped loop shares everything among the accepted inputs" {
  expect scales(Number(8), Number(2), none) == scales_of(1, 0, 6)
  expect scales(Number(8), Number(8), none) fails Refusal { cause: :mistake, .. }
}

expect scales(Number(8), Number(2), 1 << 40) fails Refusal { cause: :too_large, .. }

// A loop that draws nothing can have any cap.
expect scales(one, one, 1 << 32) == scales_of(1 << 32, 1, 1)
