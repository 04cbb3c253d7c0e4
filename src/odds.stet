// The weight of every result, and what follows from those weights.
import ./fraction { Fraction }
import ./number { Number, zero }
import ./span { Span }
import ./stripes { Stripes }

// Some results that have the same weight.
pub data Class { members: Stripes, size: Number, weight: Number }

// The classes divide up the declared results, and none is empty. They're in the order of their
// spans, and any two spans are equal or apart. A result's chance is its weight out of `total`.
pub type Odds {
  pub readonly results: Span,
  pub readonly classes: List<Class>,
  pub readonly total: Number,
}

// Every verdict comes through here, so a count that lost or repeated a result or an input stops the
// program before it prints one.
pub fn Odds.new(take results: Span, take classes: List<Class>, take total: Number) -> Odds {
  var result_count = zero, input_count = zero
  for class in classes {
    if not class.size.is_positive() { panic("a class has results") }
    result_count = result_count.add(class.size)
    input_count = input_count.add(class.size.mul(class.weight))
  }

  if result_count != results.size() { panic("every result is in one class") }
  if input_count != total { panic("the weights add up to the total") }
  Odds { results, classes, total }
}

pub fn Odds.is_uniform(self) -> Bool { @lowest_weight() == @highest_weight() }

pub fn Odds.lowest_weight(self) -> Number {
  var lowest = @classes[0].weight
  for class in @classes { lowest = lowest.min(class.weight) }
  lowest
}

pub fn Odds.highest_weight(self) -> Number {
  var highest = @classes[0].weight
  for class in @classes { highest = highest.max(class.weight) }
  highest
}

// Returns the total variation distance from uniform, which is half the sum of the differences
// between each result's chance and its fair share.
pub fn Odds.distance(self) -> Fraction {
  result_count = @results.size()
  var gaps = zero
  for class in @classes {
    gaps = gaps.add(class.weight.mul(result_count).sub(@total).abs().mul(class.size))
  }

  Fraction(gaps, @total.mul(result_count).mul(Number(2)))
}

pub fn Odds.count_with(self, weight: Number) -> Number {
  var count = zero
  for class in @classes {
    if class.weight == weight { count = count.add(class.size) }
  }

  count
}

// Returns the lowest results that have this weight, up to `limit` of them.
pub fn Odds.first_with(self, weight: Number, limit: Size) -> List<Number> {
  var found = List<Number>()
  for class in @classes {
    if class.weight != weight { continue }
    if found.size == limit and found.all(result => result.is_below(class.members.span.first)) {
      break
    }

    var from = class.members.span.first
    for _ in 0..limit {
      member = class.members.first_from(from) else break
      found.push(member)
      from = member.next()
    }

    found.sort_with((a, b) => a.is_below(b))
    found.truncate(limit)
  }

  found
}

pub fn Odds.weight_of(self, result: Number) -> Number {
  require @results.has(result)

  start = @classes.partition_point(class => not result.is_below(class.members.span.end))
  class = @classes[start..].first_where(class => class.members.has(result))
    else panic("every result is in a class")
  class.weight
}
