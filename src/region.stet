// A set of inputs, and the values that a recipe holds for each of them.
//
// The inputs are every combination of one member from each source. A value is a formula that's
// exact on all of them. When an operation has no such formula, the region is split into parts that
// do.
part region_splits

import ./number { Number, one, zero }
import ./program { Slot }
import ./span { Span }
import ./stripes { Division, Pattern, Stripes }
import ./value { Axis, Point, Value, sum_at }

// No source is empty, and the scale of a source's division has no factor in common with its
// divisor.
pub type Region { pub readonly sources: List<Stripes> = [], pub readonly values: List<Value?> }
  claim every source in @sources { has_positive_scale(source) }

spec fn has_positive_scale(source: Stripes) -> Bool {
  if source.pattern is some(pattern) { pattern.division.scale.value() > 0 } else { true }
}

// Says that the point is one of the region's inputs, with the quotients and remainders it has.
pub spec fn Region.holds(self, point: Point) -> Bool {
  every source in 0..@sources.size { @source_holds(source, point) }
}

pub spec fn Region.source_holds(self, source: Int, point: Point) -> Bool {
  stripes = @sources.get(source) else return false
  input = point.along(source, :input)
  pattern = stripes.pattern else return stripes.holds(input)
  stripes.holds(input)
    and point.along(source, :quotient) == pattern.division.quotient_at(input)
    and point.along(source, :remainder) == pattern.division.remainder_at(input)
}

pub fn Region.new(slot_count: Size) -> Region { Region { values: List.filled(slot_count, none) } }

pub fn Region.set(edit self, slot: Slot, take value: Value) { @values[slot] = value }

// Adds a source, and returns the value of its input.
pub fn Region.draw(edit self, take inputs: Span) -> Value {
  proved require not inputs.is_empty()

  @sources.push(Stripes { span: inputs })
  Value.along(@sources.size - 1)
}

pub fn Region.input_count(self) -> Number {
  var count = one
  for source in @sources { count = count.mul(source.size()) }
  count
}

pub fn Region.pattern(self, source: Size) -> Pattern {
  @sources[source].pattern else panic("only a divided source has a quotient and a remainder")
}

// Returns a span that holds every number which the axis takes, and perhaps some others.
pub fn Region.range(self, axis: Axis) -> Span {
  claim every point: Point {
    if @holds(point) { result.holds(point.along(axis.source, axis.part)) }
  }

  span = @sources[axis.source].span
  match axis.part {
    :input => span
    :quotient => {
      division = @pattern(axis.source).division
      proof division.keeps_order(span.first.value(), span.end.value() - 1)
      Span(division.quotient(span.first), division.quotient(span.last()).next())
    }
    :remainder => @pattern(axis.source).window
  }
}

// Returns a span that holds every number which the value takes, and perhaps some others.
pub fn Region.bounds(self, value: Value) -> Span {
  claim every point: Point {
    if @holds(point) { result.holds(value.at(point)) }
  }

  var low = value.constant, high = value.constant
  for done, term in value.terms {
    invariant every point: Point {
      if @holds(point) {
        low.value() <= value.constant.value() + sum_at(value.terms[..done], point) <= high.value()
      }
    }

    range = @range(term.axis)
    (a, b) = (term.factor.mul(range.first), term.factor.mul(range.last()))
    prove every point: Point {
      if @holds(point) {
        min(a.value(), b.value()) <= term.at(point) <= max(a.value(), b.value())
      }
    }

    low = low.add(a.min(b))
    high = high.add(a.max(b))
  }

  Span(low, high.next())
}

// Returns the value at one of the region's inputs, which is the same input for every value.
pub fn Region.example(self, value: Value) -> Number {
  @value_at(value, @sources.map(source => source.first() else panic("no source is empty")))
}

fn Region.value_at(self, value: Value, inputs: [Number]) -> Number {
  var sum = value.constant
  for term in value.terms {
    source = term.axis.source
    along = match term.axis.part {
      :input => inputs[source]
      :quotient => @pattern(source).division.quotient(inputs[source])
      :remainder => @pattern(source).division.remainder(inputs[source])
    }

    sum = sum.add(term.factor.mul(along))
  }

  sum
}

// A source's input, quotient and remainder are related, so a value has many formulas. This returns
// one that uses a single axis of each source, where there is one.
pub fn Region.simplified(self, take value: Value) -> Value {
  claim every point: Point {
    if @holds(point) { result.at(point) == (old value).at(point) }
  }

  for source, stripes in @sources {
    pattern = stripes.pattern else continue
    if value.terms.count(term => term.axis.source == source) < 2 { continue }
    Division { scale, offset, divisor } = pattern.division

    // This is 0 at every input, so any multiple of it can be added.
    nothing = Value.along(source)
      .times(scale)
      .plus(offset)
      .sub(Value.along(source, :quotient).times(divisor))
      .sub(Value.along(source, :remainder))
    prove every point: Point {
      if @holds(point) { nothing.at(point) == 0 }
    }

    value = value.add(nothing.times(value.factor(source, :remainder)))
    by_remainder = value.sub(nothing.times(value.factor(source).div(scale)))
    if by_remainder.terms.count(term => term.axis.source == source) == 1 { value = by_remainder }
  }

  value
}

// Drops the values that won't be read again, and the sources that no other value depends on, so
// that they don't keep regions apart. Returns how many of the old inputs each new one stands for.
pub fn Region.forget(edit self, live: [Bool]) -> Number {
  for slot, is_live in live {
    if not is_live { @values[slot] = none }
  }

  var merged = one
  for source in reverse 0..@sources.size {
    if not @uses(axis => axis.source == source) {
      merged = merged.mul(@sources.remove(source).size())
      for edit held in @values {
        if edit held is some(value) {
          value.renumber(other => if other > source { other - 1 } else { other })
        }
      }
    } else if @sources[source].pattern is some(pattern) and pattern.keeps_all() {
      if not @uses(axis => axis.source == source and axis.part != :input) {
        @sources[source].pattern = none
      }
    }
  }

  merged
}

fn Region.uses(self, is_wanted: fn(Axis) -> Bool) -> Bool {
  @values.any(held => held is some(value) and value.terms.any(term => is_wanted(term.axis)))
}

// Combines the region with an independent one, whose values replace any in the same slots.
pub fn Region.adopt(edit self, other: Region) {
  shift = @sources.size
  @sources.extend(other.sources)
  for slot, held in other.values {
    var value = held else continue
    value.renumber(source => source + shift)
    @values[slot] = value
  }
}

// Returns what any operation costs, since it may compare each source with the others and the
// values.
pub fn Region.operation_steps(self) -> Size {
  1 + @sources.size * (@sources.size + @values.size) / 4
}

// Returns what it costs to copy, compare or count the region.
pub fn Region.steps(self) -> Size {
  @values.sum(held => if held is some(value) { 1 + value.steps() } else { 1 })
    + @sources.sum(source => source.steps())
}

// Returns what it costs to keep the region in memory. Even an empty slot takes 40 bytes.
pub fn Region.keeping_steps(self) -> Size {
  @values.sum(held => if held is some(value) { 20 + 4 * value.steps() } else { 20 })
    + 60 * @sources.size
}
