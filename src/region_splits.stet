// The ways to split or rearrange a region. Each one puts every input in exactly one part, with the
// same values as before.
part of region

// Returns the parts in which the axis is below `at`, and isn't.
pub fn Region.cut(self, axis: Axis, at: Number) -> List<Region> {
  whole = @sources[axis.source]
  halves: List<Stripes> = match axis.part {
    :input => whole.span.cut(at).map(span => Stripes { ..whole, span })
    :quotient => {
      division = @pattern(axis.source).division
      whole.span.cut(division.first_reaching(at, zero)).map(span => Stripes { ..whole, span })
    }
    :remainder => {
      pattern = @pattern(axis.source)
      pattern.window.cut(at)
        .map(window => Stripes { ..whole, pattern: Pattern { ..pattern, window } })
    }
  }

  halves.filter(half => half.first() is not none).map(half => {
    var part = copy self
    part.sources[axis.source] = half
    part
  })
}

// Returns the part in which the axis is `n`, if there is one. Its source has no division any more.
pub fn Region.fixed(self, axis: Axis, n: Number) -> Region? {
  source = axis.source
  whole = @sources[source]
  match axis.part {
    :input => {
      if not whole.has(n) { return none }
      quotient = if whole.pattern is some(pattern) { pattern.division.quotient(n) } else { zero }
      @rewritten(source, Span.only(zero), Value(n), Value(quotient))
    }
    :quotient => {
      inputs = @pattern(source).with_quotient(n).within(whole.span)
      if inputs.is_empty() { return none }
      @rewritten(source, inputs, Value.along(source), Value(n))
    }
    :remainder => {
      // The inputs with one remainder are a divisor apart, and the new source counts those laps.
      division = @pattern(source).division
      first = try Stripes { ..whole, pattern: Pattern { division, window: Span.only(n) } }.first()
      laps = Span(zero, whole.span.end.sub(first).ceil_div(division.divisor))
      input = Value.along(source).times(division.divisor).plus(first)
      quotient = Value.along(source).times(division.scale).plus(division.quotient(first))
      @rewritten(source, laps, input, quotient)
    }
  }
}

// Gives an undivided source a quotient and a remainder.
pub fn Region.divided(self, source: Size, division: Division) -> Region {
  require @sources[source].pattern is none, division.scale.is_positive()

  var whole = copy self
  whole.sources[source].pattern = Pattern { division, window: Span(zero, division.divisor) }
  whole
}

// Turns the quotient and the remainder of a source into two independent sources, so that each can
// be divided again. That takes up to three parts, since the first and last quotients may lack some
// remainders.
pub fn Region.unzipped(self, source: Size) -> List<Region> {
  require @pattern(source).division.scale == one

  Pattern { division, window } = @pattern(source)
  Division { offset, divisor, .. } = division
  dividends = @sources[source].span.shifted(offset)
  full = Span(
    dividends.first.sub(window.first).ceil_div(divisor),
    dividends.end.sub(window.end).div(divisor).next(),
  )
  var boxes: List<(Span, Span)> = [(full, window)]
  var partial: List<Number> = [full.first.previous(), full.end]
  partial.dedup()
  for quotient in partial {
    boxes.push((Span.only(quotient), dividends.shifted(quotient.mul(divisor).neg()).within(window)))
  }

  boxes.filter_map(((quotients, remainders)) => {
    if quotients.is_empty() or remainders.is_empty() { return none }
    var part = copy self
    input = Value.along(source).times(divisor).add(part.draw(remainders)).plus(offset.neg())
    part.rewritten(source, quotients, input, Value.along(source))
  })
}

// Returns whether the values only use two sources as the high and low digits of one number. The low
// digit may count up or down.
pub fn Region.can_join(self, high: Size, low: Size) -> Bool {
  if high == low or @sources[high].pattern is not none or @sources[low].pattern is not none {
    return false
  }

  base = @sources[low].span.size()
  @has_ratio(high, low, base) or @has_ratio(high, low, base.neg())
}

fn Region.has_ratio(self, high: Size, low: Size, ratio: Number) -> Bool {
  not @values.any(
    held => held is some(value) and value.factor(high) != value.factor(low).mul(ratio)
  )
}

// Makes `low` the source of that one number.
pub fn Region.joined(self, high: Size, low: Size) -> Region {
  require @can_join(high, low)

  lows = @sources[low].span
  base = lows.size()
  ratio = if @has_ratio(high, low, base) { base } else { base.neg() }
  var whole = @rewritten(high, Span.only(zero), Value(zero), Value(zero))
  whole.sources[low].span = @bounds(Value.along(high).times(ratio).add(Value.along(low)))
  whole
}

// Replaces a source with an undivided one, given formulas for the old input and quotient.
fn Region.rewritten(self, source: Size, take span: Span, input: Value, quotient: Value) -> Region {
  var sources = copy @sources
  sources[source] = Stripes { span }
  values = @values.map(held => held.map(value => {
    var rewritten = value.without(term => term.axis.source == source)
    for term in value.terms {
      if term.axis.source != source { continue }
      along = match term.axis.part {
        :input => input
        :quotient => quotient
        :remainder => {
          division = @pattern(source).division
          input.times(division.scale).plus(division.offset).sub(quotient.times(division.divisor))
        }
      }

      rewritten = rewritten.add(along.times(term.factor))
    }

    rewritten
  }))

  Region { sources, values }
}
