// The weight of every result, and what follows from those weights.
part odds_proofs

import ./fraction { Fraction }
import ./number { Number, Whole, zero }
import ./span { Span }
import ./stripes { Stripes }

// Some results that have the same weight.
pub type Class {
  pub readonly members: Stripes,
  pub readonly size: Number,
  pub readonly weight: Number,
}
  claim @size.value() == @members.count_below(@members.span.end.value())

pub fn Class.new(take members: Stripes, take weight: Number) -> Class {
  Class { size: members.size(), members, weight }
}

spec fn Class.is_within(self, results: Span) -> Bool {
  span = @members.span
  results.first.value() <= span.first.value() < span.end.value() <= results.end.value()
}

// Either its span is below the other's, or it has lower remainders of the same span and division.
// Both show that the two have no result in common.
spec fn Class.comes_before(self, other: Class) -> Bool {
  @members.span.end.value() <= other.members.span.first.value()
    or @members.span == other.members.span
      and @members.pattern is some(low)
      and other.members.pattern is some(high)
      and low.division == high.division
      and low.window.end.value() <= high.window.first.value()
}

fn Class.is_before(self, other: Class) -> Bool {
  claim result == @comes_before(other)

  if not other.members.span.first.is_below(@members.span.end) { return true }
  (some(low), some(high)) = (@members.pattern, other.members.pattern) else return false
  @members.span == other.members.span
    and low.division == high.division
    and not high.window.first.is_below(low.window.end)
}

spec fn classes_with(classes: [Class], n: Int) -> Int {
  classes.count(class => class.members.holds(n))
}

// Sums the differences between each result's chance and its fair share, times `count * total`.
spec fn gap_sum(classes: [Class], count: Int, total: Int) -> Int {
  classes.sum(class => gap(class.weight.value() * count, total) * class.size.value())
}

spec fn gap(a: Int, b: Int) -> Int { max(a - b, b - a) }

// A result's chance is its weight out of `total`.
pub type Odds {
  pub readonly results: Span,
  pub readonly classes: List<Class>,
  pub readonly total: Number,
}
  claim @classes.size > 0 and every class in @classes { class.size.value() > 0 }
  // Each declared result is in exactly one class, and the classes hold nothing else.
  claim every n in @results.first.value()..@results.end.value() { classes_with(@classes, n) == 1 }
  claim every class in @classes { class.is_within(@results) }
  claim every j in 0..@classes.size {
    every i in 0..j { @classes[i].comes_before(@classes[j]) }
  }
  claim result_count(@classes) == @results.end.value() - @results.first.value()
  claim input_count(@classes) == @total.value()

// Every verdict comes through here, so a count whose classes overlap, or whose results or inputs
// don't add up, stops the program before it prints one.
pub fn Odds.new(take results: Span, take classes: List<Class>, take total: Number) -> Odds {
  claim result.results == old results
    and result.classes == old classes
    and result.total == old total

  var members = zero, inputs = zero
  for at, class in classes {
    invariant members.value() == result_count(classes[..at])
      and inputs.value() == input_count(classes[..at])
    invariant every done in classes[..at] { done.size.value() > 0 and done.is_within(results) }
    invariant every i in 1..at { classes[i - 1].comes_before(classes[i]) }

    span = class.members.span
    if span.first.is_below(results.first) or results.end.is_below(span.end) {
      panic("a class has only declared results")
    }

    if at > 0 and not classes[at - 1].is_before(class) { panic("no result is in two classes") }
    if not class.size.is_positive() { panic("a class has results") }
    members = members.add(class.size)
    inputs = inputs.add(class.size.mul(class.weight))
  }

  if results.is_empty() or members != results.size() { panic("every result is in a class") }
  if inputs != total { panic("the weights add up to the total") }
  proof all_in_order(classes)
  proof divided_up(classes, results)
  Odds { results, classes, total }
}

pub fn Odds.is_uniform(self) -> Bool {
  claim result == every class in @classes { class.weight.value() == @classes[0].weight.value() }

  // Under a verdict of uniform, no result is favored: each has exactly its share of the total.
  claim if result {
    every class in @classes {
      class.weight.value() * result_count(@classes) == @total.value()
    }
  }

  proof equal_weights(@classes, @classes[0].weight.value())
  not @lowest_weight().is_below(@highest_weight())
}

proof fn equal_weights(classes: [Class], weight: Int) {
  claim if (every class in classes { class.weight.value() == weight }) {
    input_count(classes) == weight * result_count(classes)
  }

  if classes.size > 0 { equal_weights(classes[..classes.size - 1], weight) }
}

pub fn Odds.lowest_weight(self) -> Number {
  claim every class in @classes { result.value() <= class.weight.value() }
  claim any class in @classes { class.weight == result }

  var lowest = @classes[0].weight
  for class in @classes { lowest = lowest.min(class.weight) }

  lowest
}

pub fn Odds.highest_weight(self) -> Number {
  claim every class in @classes { class.weight.value() <= result.value() }
  claim any class in @classes { class.weight == result }

  var highest = @classes[0].weight
  for class in @classes { highest = highest.max(class.weight) }

  highest
}

// Returns the total variation distance from uniform, which is half the sum of the differences
// between each result's chance and its fair share.
pub fn Odds.distance(self) -> Fraction {
  claim result.numerator.value() == gap_sum(@classes, result_count(@classes), @total.value())
  claim result.denominator.value() == 2 * result_count(@classes) * @total.value()

  count = @results.size()
  var gaps = zero
  for at, class in @classes {
    invariant gaps.value() == gap_sum(@classes[..at], count.value(), @total.value())

    gaps = gaps.add(class.weight.mul(count).sub(@total).abs().mul(class.size))
  }

  Fraction(gaps, @total.mul(count).mul(Number(2)))
}

pub fn Odds.count_with(self, weight: Number) -> Number {
  var count = zero
  for class in @classes {
    if class.weight == weight { count = count.add(class.size) }
  }

  count
}

// Returns the lowest results that have this weight, up to `limit` of them.
pub fn Odds.first_with(self, weight: Number, limit: Size) -> List<Number> {
  var found = List<Number>()
  for class in @classes {
    if class.weight != weight { continue }
    if found.size == limit and found.all(result => result.is_below(class.members.span.first)) {
      break
    }

    var from = class.members.span.first
    for _ in 0..limit {
      member = class.members.first_from(from) else break
      found.push(member)
      from = member.next()
    }

    found.sort_with((a, b) => a.is_below(b))
    found.truncate(limit)
  }

  found
}

pub fn Odds.weight_of(self, result: Number) -> Number {
  require @results.has(result)

  start = @classes.partition_point(class => not result.is_below(class.members.span.end))
  class = @classes[start..].first_where(class => class.members.has(result))
    else panic("every result is in a class")
  class.weight
}
