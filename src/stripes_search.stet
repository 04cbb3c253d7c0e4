// Why `Stripes.first_from` finds the lowest member.
part of stripes

// Says that k strides, around a circle of `modulus`, end from `low` to `high`.
spec fn lands(k: Int, stride: Int, modulus: Int, low: Int, high: Int) -> Bool {
  k >= 0 and modulus > 0 and low <= (k * stride).floor_mod(modulus) <= high
}

// Returns the fewest strides that get to `target` after so many laps.
spec fn strides_to(target: Int, laps: Int, stride: Int, modulus: Int) -> Int {
  if laps < 0 or stride <= 0 { -1 } else { (modulus * laps + target - 1).floor_div(stride) + 1 }
}

// This is `first_multiple` as a recursion, with -1 for none.
spec fn first_landing(stride: Int, modulus: Int, low: Int, high: Int) -> Int {
  decreases modulus

  if modulus <= 0 or stride.floor_mod(modulus) == 0 { return -1 }
  step = stride.floor_mod(modulus)
  laps = if strides_to(low, 0, step, modulus) * step <= high {
    0
  } else {
    first_landing(modulus, step, (-high).floor_mod(step), (-low).floor_mod(step))
  }

  strides_to(low, laps, step, modulus)
}

// Turns the answer to the last of `first_multiple`'s smaller problems into that of the first.
spec fn unwound(levels: [(Number, Number, Number)], laps: Int) -> Int {
  claim if laps == -1 { result == -1 }

  (stride, modulus, low) = levels.last() else return laps
  unwound(levels[..levels.size - 1], strides_to(low.value(), laps, stride.value(), modulus.value()))
}

// Only the stride's remainder matters.
proof fn shorter_stride(k: Int, stride: Int, modulus: Int) {
  require modulus > 0
  claim (k * stride).floor_mod(modulus) == (k * stride.floor_mod(modulus)).floor_mod(modulus)
}

// If the first lap strides over the window, both its ends are just short of the same stride.
proof fn stridden_over(step: Int, modulus: Int, low: Int, high: Int) {
  require step > 0, low <= high, strides_to(low, 0, step, modulus) * step > high
  claim (-high).floor_mod(step) == strides_to(low, 0, step, modulus) * step - high
  claim (-low).floor_mod(step) == strides_to(low, 0, step, modulus) * step - low
}

proof fn first_landing_lands(stride: Int, modulus: Int, low: Int, high: Int) {
  require 0 < low <= high < modulus
  decreases modulus
  claim first_landing(stride, modulus, low, high) == -1
    or lands(first_landing(stride, modulus, low, high), stride, modulus, low, high)

  (k, step) = (first_landing(stride, modulus, low, high), stride.floor_mod(modulus))
  shorter_stride(k, stride, modulus)
  if step > 0 {
    past = strides_to(low, 0, step, modulus)
    if past * step > high {
      stridden_over(step, modulus, low, high)
      first_landing_lands(modulus, step, past * step - high, past * step - low)
      laps = first_landing(modulus, step, past * step - high, past * step - low)
      if laps >= 0 {
        quotient_is(modulus * laps + low - 1, step, (laps * modulus).floor_div(step) + past - 1)
        quotient_is(k * step, modulus, laps)
      }
    }
  }
}

proof fn none_lands_sooner(k: Int, stride: Int, modulus: Int, low: Int, high: Int) {
  require 0 < low <= high < modulus, lands(k, stride, modulus, low, high)
  decreases modulus
  claim 0 <= first_landing(stride, modulus, low, high) <= k

  step = stride.floor_mod(modulus)
  shorter_stride(k, stride, modulus)
  (laps, past) = ((k * step).floor_div(modulus), strides_to(low, 0, step, modulus))
  prove laps >= 0 and laps * modulus + low <= k * step <= laps * modulus + high
  if past * step > high {
    stridden_over(step, modulus, low, high)
    quotient_is(laps * modulus, step, k - past)
    none_lands_sooner(laps, modulus, step, past * step - high, past * step - low)
    fewest = first_landing(modulus, step, past * step - high, past * step - low)
    prove modulus * fewest + low <= k * step
  }
}

// How far the window is ahead of the remainder that `start` has.
spec fn Pattern.gap_from(self, start: Int) -> Int {
  (@window.first.value() - @division.remainder_at(start)).floor_mod(@division.divisor.value())
}

spec fn Pattern.width(self) -> Int { @window.end.value() - @window.first.value() }

// From a number that isn't kept, the one k further on is kept if k strides land in the window, as
// it's seen from there.
proof fn seen_from(pattern: Pattern, start: Int, k: Int, low: Int, high: Int) {
  require k >= 0, not pattern.passes(start)
  require low == pattern.gap_from(start), low <= high, high == low + pattern.width() - 1
  claim 0 < low and high < pattern.division.divisor.value()
  claim pattern.passes(start + k)
    == lands(k, pattern.division.scale.value(), pattern.division.divisor.value(), low, high)

  (scale, divisor) = (pattern.division.scale.value(), pattern.division.divisor.value())
  (first, remainder) = (pattern.window.first.value(), pattern.division.remainder_at(start))
  quotient_is(first - remainder, divisor, -Int(first < remainder))
  wraps = remainder + (k * scale).floor_mod(divisor) >= divisor
  laps = pattern.division.quotient_at(start) + (k * scale).floor_div(divisor) + Int(wraps)
  quotient_is(scale * (start + k) + pattern.division.offset.value(), divisor, laps)
}

proof fn search_is_right(pattern: Pattern, start: Int, low: Int, high: Int) {
  require not pattern.passes(start)
  require low == pattern.gap_from(start), low <= high, high == low + pattern.width() - 1
  claim low > 0
  claim pattern.is_next(
    start,
    first_landing(pattern.division.scale.value(), pattern.division.divisor.value(), low, high),
  )

  (scale, divisor) = (pattern.division.scale.value(), pattern.division.divisor.value())
  k = first_landing(scale, divisor, low, high)
  seen_from(pattern, start, max(k, 0), low, high)
  first_landing_lands(scale, divisor, low, high)
  prove every n: Whole {
    if n.value >= start and pattern.passes(n.value) { 0 <= k <= n.value - start }
  } by {
    seen_from(pattern, start, n.value - start, low, high)
    none_lands_sooner(n.value - start, scale, divisor, low, high)
  }
}

// Says that the first number which is kept, from `start` on, is k further. It's -1 if none is.
spec fn Pattern.is_next(self, start: Int, k: Int) -> Bool {
  (k == -1 or k >= 0 and @passes(start + k)) and every n: Whole {
    if n.value >= start and @passes(n.value) { 0 <= k <= n.value - start }
  }
}
