// The weight of every result, and what follows from those weights.
import ./fraction { Fraction }
import ./number { Number, zero }
import ./span { Span }
import ./stripes { Stripes }

// Some results that have the same weight.
pub type Class {
  pub readonly members: Stripes,
  pub readonly size: Number,
  pub readonly weight: Number,
}
  claim @size.value() == @members.count_below(@members.span.end.value())

pub fn Class.new(take members: Stripes, take weight: Number) -> Class {
  Class { size: members.size(), members, weight }
}

spec fn result_count(classes: [Class]) -> Int { classes.sum(class => class.size.value()) }

spec fn input_count(classes: [Class]) -> Int {
  classes.sum(class => class.size.value() * class.weight.value())
}

// Sums the differences between each result's chance and its fair share, times `count * total`.
spec fn gap_sum(classes: [Class], count: Int, total: Int) -> Int {
  classes.sum(class => gap(class.weight.value() * count, total) * class.size.value())
}

spec fn gap(a: Int, b: Int) -> Int { max(a - b, b - a) }

// The classes divide up the declared results, and none is empty. They're in the order of their
// spans, and any two spans are equal or apart. A result's chance is its weight out of `total`.
pub type Odds {
  pub readonly results: Span,
  pub readonly classes: List<Class>,
  pub readonly total: Number,
}
  claim @classes.size > 0 and every class in @classes { class.size.value() > 0 }
  claim result_count(@classes) == @results.end.value() - @results.first.value()
  claim input_count(@classes) == @total.value()

// Every verdict comes through here, so a count whose results or inputs don't add up stops the
// program before it prints one.
pub fn Odds.new(take results: Span, take classes: List<Class>, take total: Number) -> Odds {
  var members = zero, inputs = zero
  for at, class in classes {
    invariant members.value() == result_count(classes[..at])
      and inputs.value() == input_count(classes[..at])

    if not class.size.is_positive() { panic("a class has results") }
    members = members.add(class.size)
    inputs = inputs.add(class.size.mul(class.weight))
  }

  if results.is_empty() or members != results.size() { panic("every result is in one class") }
  if inputs != total { panic("the weights add up to the total") }
  Odds { results, classes, total }
}

pub fn Odds.is_uniform(self) -> Bool {
  claim result == every class in @classes { class.weight.value() == @classes[0].weight.value() }

  // Under a verdict of uniform, no result is favored: each has exactly its share of the total.
  claim if result {
    every class in @classes {
      class.weight.value() * result_count(@classes) == @total.value()
    }
  }

  proof equal_weights(@classes, @classes[0].weight.value())
  not @lowest_weight().is_below(@highest_weight())
}

proof fn equal_weights(classes: [Class], weight: Int) {
  claim if (every class in classes { class.weight.value() == weight }) {
    input_count(classes) == weight * result_count(classes)
  }

  if classes.size > 0 { equal_weights(classes[..classes.size - 1], weight) }
}

pub fn Odds.lowest_weight(self) -> Number {
  claim every class in @classes { result.value() <= class.weight.value() }
  claim any class in @classes { class.weight == result }

  var lowest = @classes[0].weight
  for class in @classes { lowest = lowest.min(class.weight) }

  lowest
}

pub fn Odds.highest_weight(self) -> Number {
  claim every class in @classes { class.weight.value() <= result.value() }
  claim any class in @classes { class.weight == result }

  var highest = @classes[0].weight
  for class in @classes { highest = highest.max(class.weight) }

  highest
}

// Returns the total variation distance from uniform, which is half the sum of the differences
// between each result's chance and its fair share.
pub fn Odds.distance(self) -> Fraction {
  claim result.numerator.value() == gap_sum(@classes, result_count(@classes), @total.value())
  claim result.denominator.value() == 2 * result_count(@classes) * @total.value()

  count = @results.size()
  var gaps = zero
  for at, class in @classes {
    invariant gaps.value() == gap_sum(@classes[..at], count.value(), @total.value())

    gaps = gaps.add(class.weight.mul(count).sub(@total).abs().mul(class.size))
  }

  Fraction(gaps, @total.mul(count).mul(Number(2)))
}

pub fn Odds.count_with(self, weight: Number) -> Number {
  var count = zero
  for class in @classes {
    if class.weight == weight { count = count.add(class.size) }
  }

  count
}

// Returns the lowest results that have this weight, up to `limit` of them.
pub fn Odds.first_with(self, weight: Number, limit: Size) -> List<Number> {
  var found = List<Number>()
  for class in @classes {
    if class.weight != weight { continue }
    if found.size == limit and found.all(result => result.is_below(class.members.span.first)) {
      break
    }

    var from = class.members.span.first
    for _ in 0..limit {
      member = class.members.first_from(from) else break
      found.push(member)
      from = member.next()
    }

    found.sort_with((a, b) => a.is_below(b))
    found.truncate(limit)
  }

  found
}

pub fn Odds.weight_of(self, result: Number) -> Number {
  require @results.has(result)

  start = @classes.partition_point(class => not result.is_below(class.members.span.end))
  class = @classes[start..].first_where(class => class.members.has(result))
    else panic("every result is in a class")
  class.weight
}
