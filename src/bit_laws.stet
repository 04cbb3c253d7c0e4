// The laws of `&`, `|` and `xor` that let a mask be worked out from remainders. Only proofs use
// this.
import ./number { is_length_of, quotient_is }
import ./operators { Operator }

pub spec fn and_of(a: Int, b: Int) -> Int { Operator.bit_and.bit_by_bit(a, b) }

pub spec fn follows_from_and(a: Int, b: Int) -> Bool {
  and_of(b, a) == and_of(a, b)
    and and_of(a, -b - 1) == a - and_of(a, b)
    and Operator.bit_or.bit_by_bit(a, b) == a + b - and_of(a, b)
    and Operator.bit_xor.bit_by_bit(a, b) == a + b - 2 * and_of(a, b)
}

pub proof fn by_common_bits(a: Int, b: Int) {
  decreases max(a, -a - 1) + max(b, -b - 1)
  claim follows_from_and(a, b)

  if not (-1 <= a <= 0 and -1 <= b <= 0) { by_common_bits(a.floor_div(2), b.floor_div(2)) }
}

pub proof fn with_zero(a: Int) {
  decreases max(a, -a - 1)
  claim and_of(a, 0) == 0

  if not (-1 <= a <= 0) { with_zero(a.floor_div(2)) }
}

proof fn with_ones(a: Int, length: Int) {
  require length >= 0, 0 <= a < Int(2).power(length)
  decreases length
  claim and_of(a, Int(2).power(length) - 1) == a

  if length > 0 { with_ones(a.floor_div(2), length - 1) }
}

// The bits above a place and those below it don't affect each other.
proof fn high_and_low(a_high: Int, a_low: Int, b_high: Int, b_low: Int, place: Int) {
  require place >= 0, 0 <= a_low < Int(2).power(place), 0 <= b_low < Int(2).power(place)
  decreases place
  claim and_of(a_high * Int(2).power(place) + a_low, b_high * Int(2).power(place) + b_low)
    == and_of(a_high, b_high) * Int(2).power(place) + and_of(a_low, b_low)

  if place > 0 {
    high_and_low(a_high, a_low.floor_div(2), b_high, b_low.floor_div(2), place - 1)
  }
}

pub proof fn nothing_in_common(low: Int, high: Int, place: Int) {
  require place >= 0, 0 <= low < Int(2).power(place)
  claim and_of(high * Int(2).power(place), low) == 0

  high_and_low(high, 0, 0, low, place)
  with_zero(low)
  by_common_bits(low, 0)
}

// Says that the mask keeps all of a's bits from `lowest` up to `above`, and none that's higher.
pub spec fn splits_at(a: Int, mask: Int, lowest: Int, above: Int) -> Bool {
  if lowest <= 0 or above <= 0 { return false }
  rest = a.floor_mod(above).floor_mod(lowest)
  and_of(a, mask) == a.floor_mod(above) - rest + and_of(rest, mask.floor_mod(lowest))
}

// The mask's highest run of ones is from the place `start` up to `end`.
pub proof fn highest_run(a: Int, mask: Int, start: Int, end: Int) {
  require mask >= 0, end >= 0, mask < Int(2).power(end)
  require start >= 0, is_length_of(start, Int(2).power(end) - 1 - mask)
  claim splits_at(a, mask, Int(2).power(start), Int(2).power(end))

  (above, lowest) = (Int(2).power(end), Int(2).power(start))
  top = a.floor_mod(above)
  high_and_low(a.floor_div(above), top, 0, mask, end)
  with_zero(a.floor_div(above))
  prove and_of(a, mask) == and_of(top, mask)  // The bits above the mask drop out.

  if start > 0 { power_grows_with_exponent(2, end, start - 1) }
  power_of_sum(2, end - start, start)
  run = Int(2).power(end - start) - 1
  high_and_low(top.floor_div(lowest), top.floor_mod(lowest), run, mask.floor_mod(lowest), start)
  with_ones(top.floor_div(lowest), end - start)
}

// The processor's `&` agrees.
pub proof fn on_words(a: Int, b: Int) {
  require Int.min_value() <= a <= Int.max_value(), Int.min_value() <= b <= Int.max_value()
  decreases max(a, -a - 1) + max(b, -b - 1)
  claim a & b == and_of(a, b)

  if not (-1 <= a <= 0 and -1 <= b <= 0) {
    on_words(a >> 1, b >> 1)
    prove a & b == 2 * ((a >> 1) & (b >> 1)) + min(a & 1, b & 1) by bits
  }
}
