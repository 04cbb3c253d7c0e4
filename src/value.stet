// A number that depends on random inputs which haven't been told apart yet, as a linear formula.
import ./budget { arithmetic_steps }
import ./number { Number, one, zero }

// A source of input may have a division, whose two results can be used in formulas too.
pub type Part = input | quotient | remainder

pub data Axis { source: Size, part: Part }

pub data Term { axis: Axis, factor: Number }

// The terms are in the order of their axes, with no axis twice and no factor of 0.
pub type Value { pub readonly constant: Number, pub readonly terms: List<Term> = [] }

// A number for every axis. The claims about formulas hold at every point, however large it is.
pub spec data Point { inputs: List<Int>, quotients: List<Int>, remainders: List<Int> }

pub spec fn Point.along(self, source: Int, part: Part) -> Int {
  match part {
    :input => @inputs.get(source) else 0
    :quotient => @quotients.get(source) else 0
    :remainder => @remainders.get(source) else 0
  }
}

pub spec fn Term.at(self, point: Point) -> Int {
  @factor.value() * point.along(@axis.source, @axis.part)
}

pub spec fn sum_at(terms: [Term], point: Point) -> Int { terms.sum(term => term.at(point)) }

// What the formula comes to at a point.
pub spec fn Value.at(self, point: Point) -> Int { @constant.value() + sum_at(@terms, point) }

pub fn Value.new(take constant: Number) -> Value { Value { constant } }

pub fn Value.along(source: Size, part: Part = :input) -> Value {
  claim every point: Point { result.at(point) == point.along(source, part) }

  Value { constant: zero, terms: [Term { axis: Axis { source, part }, factor: one }] }
}

pub fn Value.factor(self, source: Size, part: Part = :input) -> Number {
  @terms.first_where(term => term.axis == Axis { source, part })?.factor else zero
}

pub fn Value.plus(take self, n: Number) -> Value { Value { ..self, constant: @constant.add(n) } }

pub fn Value.add(self, other: Value) -> Value {
  claim every point: Point { result.at(point) == @at(point) + other.at(point) }

  var terms = copy @terms
  for done, term in other.terms {
    invariant every point: Point {
      sum_at(terms, point) == sum_at(@terms, point) + sum_at(other.terms[..done], point)
    }

    at = terms.partition_point(known => known.axis.key() < term.axis.key())
    if at == terms.size or terms[at].axis != term.axis {
      terms.insert(at, term)
    } else {
      terms[at].factor = terms[at].factor.add(term.factor)
    }
  }

  terms.retain(term => not term.factor.is_zero())
  Value { constant: @constant.add(other.constant), terms }
}

fn Axis.key(self) -> (Int, Int) { (@source, Int(@part)) }

pub fn Value.sub(self, other: Value) -> Value {
  claim every point: Point { result.at(point) == @at(point) - other.at(point) }

  @add(other.neg())
}

pub fn Value.neg(self) -> Value { @times(Number(-1)) }

pub fn Value.times(self, n: Number) -> Value {
  claim every point: Point { result.at(point) == @at(point) * n.value() }

  if n.is_zero() { return Value(zero) }
  terms = @terms.map(term => Term { axis: term.axis, factor: term.factor.mul(n) })
  proof scaled(@terms, terms, n.value())
  Value { constant: @constant.mul(n), terms }
}

proof fn scaled(terms: [Term], multiples: [Term], n: Int) {
  require multiples.size == terms.size
  require every i, term in terms {
    multiples[i].axis == term.axis and multiples[i].factor.value() == term.factor.value() * n
  }

  claim every point: Point { sum_at(multiples, point) == sum_at(terms, point) * n }

  if terms.size > 0 {
    scaled(terms[..terms.size - 1], multiples[..terms.size - 1], n)
  }
}

pub fn Value.without(self, is_dropped: fn(Term) -> Bool) -> Value {
  Value { constant: @constant, terms: @terms.filter(term => not is_dropped(term)) }
}

// Returns `whole` and `rest`, where this value is `whole * divisor + rest`, and `rest` has just the
// terms that the divisor doesn't go into.
pub fn Value.split_multiples(self, divisor: Number) -> (Value, Value) {
  claim every point: Point {
    @at(point) == result.0.at(point) * divisor.value() + result.1.at(point)
  }

  var whole = Value(@constant.div(divisor)), rest = Value(@constant.mod(divisor))
  for done, term in @terms {
    invariant every point: Point {
      @constant.value() + sum_at(@terms[..done], point)
        == whole.at(point) * divisor.value() + rest.at(point)
    }

    (factor, left_over) = term.factor.div_mod(divisor)
    if left_over.is_zero() {
      whole.terms.push(Term { axis: term.axis, factor })
    } else {
      rest.terms.push(term)
    }
  }

  (whole, rest)
}

// Gives the sources new numbers, which have to be in the same order as the old ones.
pub fn Value.renumber(edit self, new_number: fn(Size) -> Size) {
  for edit term in @terms { term.axis.source = new_number(term.axis.source) }
}

// Returns what it costs to copy or work with the value.
pub fn Value.steps(self) -> Size {
  arithmetic_steps(@constant) + @terms.sum(term => 8 + 4 * arithmetic_steps(term.factor))
}
