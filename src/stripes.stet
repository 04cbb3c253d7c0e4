// Sets of numbers that repeat with a period, such as those whose product with 6 has its low 64 bits
// in some interval. Such a set is counted and searched by variants of Euclid's algorithm, so the
// work grows with the length of its numbers, and not with how many it holds.
part stripes_proofs, stripes_search

import ./budget { arithmetic_steps }
import ./number { Number, Whole, one, quotient_is, zero }
import ./span { Span }

// Stands for dividing `scale * n + offset` by `divisor`.
pub data Division { scale: Number, offset: Number, divisor: Number } where divisor.is_positive()

pub spec fn Division.quotient_at(self, n: Int) -> Int {
  (@scale.value() * n + @offset.value()).floor_div(@divisor.value())
}

pub spec fn Division.remainder_at(self, n: Int) -> Int {
  (@scale.value() * n + @offset.value()).floor_mod(@divisor.value())
}

pub proof fn Division.keeps_order(self, low: Int, high: Int) {
  require @scale.value() > 0
  claim every n in low..=high { @quotient_at(low) <= @quotient_at(n) <= @quotient_at(high) }
}

pub fn Division.quotient(self, n: Number) -> Number { @scale.mul(n).add(@offset).div(@divisor) }

pub fn Division.remainder(self, n: Number) -> Number { @scale.mul(n).add(@offset).mod(@divisor) }

// Returns the lowest number whose quotient and remainder are these, or come after them.
pub fn Division.first_reaching(self, quotient: Number, remainder: Number) -> Number {
  require @scale.is_positive()

  quotient.mul(@divisor).add(remainder).sub(@offset).ceil_div(@scale)
}

// Keeps the numbers whose remainder is in the window.
pub data Pattern { division: Division, window: Span }
  where not window.first.is_negative()
    and not division.divisor.is_below(window.end)
    and not window.end.is_below(window.first)

pub fn Pattern.keeps(self, n: Number) -> Bool { @window.has(@division.remainder(n)) }

pub fn Pattern.keeps_all(self) -> Bool { @window.size() == @division.divisor }

// Returns the numbers that are kept and have this quotient.
pub fn Pattern.with_quotient(self, quotient: Number) -> Span {
  Span(
    @division.first_reaching(quotient, @window.first),
    @division.first_reaching(quotient, @window.end),
  )
}

// Returns disjoint patterns that together keep the same numbers. They have no offset, and a scale
// of at most half the divisor, so that patterns which move in step get equal divisions.
pub fn Pattern.normalized(self) -> List<Pattern> {
  divisor = @division.divisor
  var scale = @division.scale.mod(divisor), first = @window.first.sub(@division.offset)
  if divisor.sub(scale).is_below(scale) {
    scale = divisor.sub(scale)
    first = first.add(@window.size()).previous().neg()
  }

  division = Division { scale, offset: zero, divisor }
  window = Span(zero, @window.size()).shifted(first.mod(divisor))
  [window, window.shifted(divisor.neg())].filter_map(lap => {
    part = lap.within(Span(zero, divisor))
    if part.is_empty() { none } else { Pattern { division, window: part } }
  })
}

// The numbers of the span that the pattern keeps, or all of them if there's no pattern.
pub data Stripes { span: Span, pattern: Pattern? = none }

// The definition of the set, which the claims below are stated in.
pub spec fn Stripes.holds(self, n: Int) -> Bool {
  @span.first.value() <= n < @span.end.value()
    and if @pattern is some(pattern) { pattern.passes(n) } else { true }
}

spec fn Pattern.passes(self, n: Int) -> Bool {
  @window.first.value() <= @division.remainder_at(n) < @window.end.value()
}

// Counts the members below `end`, by trying every number.
pub spec fn Stripes.count_below(self, end: Int) -> Int {
  decreases end - @span.first.value()

  if end <= @span.first.value() { 0 } else { @count_below(end - 1) + Int(@holds(end - 1)) }
}

pub fn Stripes.has(self, n: Number) -> Bool {
  claim result == @holds(n.value())

  if not @span.has(n) { return false }
  pattern = @pattern else return true
  pattern.keeps(n)
}

pub fn Stripes.size(self) -> Number {
  claim result.value() == @count_below(@span.end.value())

  count = @span.size()
  proof size_by_quotients(self, count.value())
  pattern = @pattern else return count
  proof pattern.window.size().equals_by_value(pattern.division.divisor)
  if pattern.keeps_all() { return count }

  // Subtracting the window's end gives a lower quotient than subtracting its start does, by 1,
  // exactly when the remainder is in the window.
  Division { scale, offset, divisor } = pattern.division
  start = scale.mul(@span.first).add(offset)
  to_first = quotient_sum(count, scale, start.sub(pattern.window.first), divisor)
  to_first.sub(quotient_sum(count, scale, start.sub(pattern.window.end), divisor))
}

// Returns the sum of `(scale * i + offset) / divisor`, rounded down, for each i below `count`.
fn quotient_sum(
  take count: Number,
  take scale: Number,
  take offset: Number,
  take divisor: Number,
) -> Number {
  proved require divisor.value() > 0
  claim result.value() == quotients(
    (old count).value(),
    (old scale).value(),
    (old offset).value(),
    (old divisor).value(),
  )

  spec wanted = quotients(count.value(), scale.value(), offset.value(), divisor.value())
  var sum = zero, sign = one
  while count.is_positive() {
    invariant sign.value() == 1 or sign.value() == -1
    invariant wanted
      == sum.value()
        + sign.value() * quotients(count.value(), scale.value(), offset.value(), divisor.value())

    last = count.previous()
    (whole_scale, slope) = scale.div_mod(divisor)
    (whole_offset, start) = offset.div_mod(divisor)
    triangle = count.mul(last).div(Number(2))

    // What's left counts the points under a line whose slope is below 1. That's a whole rectangle,
    // less the points above the line, which are a shorter sum of the same form with the axes
    // swapped.
    height = slope.mul(last).add(start).div(divisor)
    part = whole_scale.mul(triangle).add(whole_offset.mul(count)).add(height.mul(last))
    proof whole_parts(count.value(), scale.value(), offset.value(), divisor.value())
    proof swapped_axes(count.value(), slope.value(), start.value(), divisor.value())
    sum = sum.add(part.mul(sign))
    sign = sign.neg()
    count = height
    offset = divisor.sub(start).previous()
    scale = replace(edit divisor, slope)
  }

  sum
}

// Returns the lowest member that isn't below `from`.
pub fn Stripes.first_from(self, from: Number) -> Number? {
  claim if result is some(found) { @holds(found.value()) and from.value() <= found.value() }
  claim every n: Whole {
    if @holds(n.value) and from.value() <= n.value {
      result is some(found) and found.value() <= n.value
    }
  }

  var first = from.max(@span.first)
  if @pattern is some(pattern) {
    if pattern.window.is_empty() { return none }
    remainder = pattern.division.remainder(first)
    if not pattern.window.has(remainder) {
      Division { scale, divisor, .. } = pattern.division
      low = pattern.window.first.sub(remainder).mod(divisor)
      high = low.add(pattern.window.size()).previous()
      proof search_is_right(pattern, first.value(), low.value(), high.value())
      first = first.add(try first_multiple(scale, divisor, low, high))
      prove pattern.passes(first.value())
    }
  }

  if @span.has(first) { first } else { none }
}

pub fn Stripes.first(self) -> Number? { @first_from(@span.first) }

// Returns the lowest k for which `k * stride`, modulo `modulus`, is from `low` to `high`. Those two
// have to be above 0 and below the modulus.
fn first_multiple(
  take stride: Number,
  take modulus: Number,
  take low: Number,
  take high: Number,
) -> Number? {
  proved require low.value() > 0
  claim (result?.value() else -1) == first_landing(
    (old stride).value(),
    (old modulus).value(),
    (old low).value(),
    (old high).value(),
  )

  spec wanted = first_landing(stride.value(), modulus.value(), low.value(), high.value())
  var levels = List<(Number, Number, Number)>()
  loop {
    invariant wanted
      == unwound(levels, first_landing(stride.value(), modulus.value(), low.value(), high.value()))
    invariant low.value() >= 0
      and every level in levels { level.1.value() > 0 and level.2.value() >= 0 }

    stride = stride.mod(modulus)
    if stride.is_zero() { return none }
    levels.push((stride, modulus, low))
    if not high.is_below(low.ceil_div(stride).mul(stride)) { break }

    // The first lap strides over the window. Finding the lap that doesn't is a smaller problem of
    // the same kind.
    (low, high) = (high.neg().mod(stride), low.neg().mod(stride))
    swap(edit stride, edit modulus)
  }

  var laps = zero
  for at, (step, lap, target) in reverse levels {
    invariant laps.value() >= 0 and wanted == unwound(levels[..at], laps.value())

    laps = lap.mul(laps).add(target).ceil_div(step)
  }

  laps
}

// Returns the number that gives 1 when it's multiplied by `n`, modulo `modulus`. The two can have
// no common factor.
pub fn inverse(n: Number, modulus: Number) -> Number {
  if modulus == one { return zero }
  first_multiple(n, modulus, one, one) else panic("a number with no common factor has an inverse")
}

// Returns what it costs to count or search the set.
pub fn Stripes.steps(self) -> Size {
  pattern = @pattern else return 1 + arithmetic_steps(@span.end)
  Division { scale, divisor, .. } = pattern.division
  rounds = if pattern.keeps_all() { 1 } else { 2 + min(scale.bit_length(), divisor.bit_length()) }
  rounds * 8 * (1 + arithmetic_steps(divisor) + arithmetic_steps(@span.end))
}
