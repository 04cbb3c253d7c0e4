// The weight of every result, and what follows from those weights.
part odds_proofs

import ./figure { Figure }
import ./fraction { Fraction }
import ./number { Number, Whole, zero }
import ./span { Span }
import ./stripes { Stripes }

// Some results that have the same weight.
pub type Class {
  pub readonly members: Stripes,
  pub readonly size: Number,
  pub readonly weight: Number,
}
  claim @size.value() == @members.count_below(@members.span.end.value())

pub fn Class.new(take members: Stripes, take weight: Number) -> Class {
  Class { size: members.size(), members, weight }
}

spec fn Class.is_within(self, results: Span) -> Bool {
  span = @members.span
  results.first.value() <= span.first.value() < span.end.value() <= results.end.value()
}

// Either its span is below the other's, or it has lower remainders of the same span and division.
// Both show that the two have no result in common.
spec fn Class.comes_before(self, other: Class) -> Bool {
  @members.span.end.value() <= other.members.span.first.value()
    or @members.span == other.members.span
      and @members.pattern is some(low)
      and other.members.pattern is some(high)
      and low.division == high.division
      and low.window.end.value() <= high.window.first.value()
}

fn Class.is_before(self, other: Class) -> Bool {
  claim result == @comes_before(other)

  if not other.members.span.first.is_below(@members.span.end) { return true }
  (some(low), some(high)) = (@members.pattern, other.members.pattern) else return false
  @members.span == other.members.span
    and low.division == high.division
    and not high.window.first.is_below(low.window.end)
}

// Returns whether the class comes before the one that holds `n`, in that same order.
fn Class.is_before_class_of(self, n: Number) -> Bool {
  if not @members.span.has(n) { return @members.span.first.is_below(n) }
  pattern = @members.pattern else return false
  not pattern.division.remainder(n).is_below(pattern.window.end)
}

spec fn classes_with(classes: [Class], n: Int) -> Int {
  classes.count(class => class.members.holds(n))
}

spec fn gap(a: Int, b: Int) -> Int { max(a - b, b - a) }

// A result's chance is its weight out of `total`.
pub type Odds {
  pub readonly results: Span,
  pub readonly classes: List<Class>,
  pub readonly total: Number,
}
  claim @classes.size > 0 and every class in @classes { class.size.value() > 0 }
  // Each declared result is in exactly one class, and the classes hold nothing else.
  claim every n in @results.first.value()..@results.end.value() { classes_with(@classes, n) == 1 }
  claim every class in @classes { class.is_within(@results) }
  claim every j in 0..@classes.size {
    every i in 0..j { @classes[i].comes_before(@classes[j]) }
  }
  claim result_count(@classes) == @results.end.value() - @results.first.value()
  claim input_count(@classes) == @total.value()

// Every verdict comes through here, so a count whose classes overlap, or whose results or inputs
// don't add up, stops the program before it prints one.
pub fn Odds.new(take results: Span, take classes: List<Class>, take total: Number) -> Odds {
  claim result.results == old results
    and result.classes == old classes
    and result.total == old total

  var members = zero, inputs = zero
  for at, class in classes {
    invariant members.value() == result_count(classes[..at])
      and inputs.value() == input_count(classes[..at])
    invariant every done in classes[..at] { done.size.value() > 0 and done.is_within(results) }
    invariant every i in 1..at { classes[i - 1].comes_before(classes[i]) }

    span = class.members.span
    if span.first.is_below(results.first) or results.end.is_below(span.end) {
      panic("a class has only declared results")
    }

    if at > 0 and not classes[at - 1].is_before(class) { panic("no result is in two classes") }
    if not class.size.is_positive() { panic("a class has results") }
    members = members.add(class.size)
    inputs = inputs.add(class.size.mul(class.weight))
  }

  if results.is_empty() or members != results.size() { panic("every result is in a class") }
  if inputs != total { panic("the weights add up to the total") }
  proof all_in_order(classes)
  proof divided_up(classes, results)
  Odds { results, classes, total }
}

// The weight of one result. The claims below are stated in this, so they don't depend on how the
// results are grouped.
pub spec fn Odds.weight_at(self, n: Int) -> Int {
  sum_at(@classes, n, class => class.weight.value())
}

pub spec fn Odds.has_weight(self, weight: Int) -> Bool {
  any n in @results.first.value()..@results.end.value() { @weight_at(n) == weight }
}

pub spec fn Odds.is_highest(self, weight: Int) -> Bool {
  @has_weight(weight)
    and every n in @results.first.value()..@results.end.value() { @weight_at(n) <= weight }
}

pub spec fn Odds.is_lowest(self, weight: Int) -> Bool {
  @has_weight(weight)
    and every n in @results.first.value()..@results.end.value() { weight <= @weight_at(n) }
}

pub spec fn Odds.favors_none(self) -> Bool {
  every n in @results.first.value()..@results.end.value() {
    @weight_at(n) == @weight_at(@results.first.value())
  }
}

// The results that have this weight, the lowest first.
pub spec fn Odds.results_with(self, weight: Int) -> [Int] {
  @results.numbers().filter(n => @weight_at(n) == weight)
}

pub proof fn Odds.weights_add_up(self) {
  claim @results.numbers().sum(n => @weight_at(n)) == @total.value()

  @sum_by_weight(weight => weight)
}

pub fn Odds.is_uniform(self) -> Bool {
  claim result == @favors_none()

  // Under a verdict of uniform, no result is favored: each has exactly its share of the total.
  claim if result {
    every n in @results.first.value()..@results.end.value() {
      @weight_at(n) * @results.numbers().size == @total.value()
    }
  }

  proof @same_weights()
  proof equal_weights(@classes, @classes[0].weight.value())
  not @lowest_weight().is_below(@highest_weight())
}

pub fn Odds.lowest_weight(self) -> Number {
  claim @is_lowest(result.value())

  var lowest = @classes[0].weight
  for class in @classes { lowest = lowest.min(class.weight) }

  // It's the lowest of the classes' weights, which are just those of the results.
  prove every class in @classes { lowest.value() <= class.weight.value() }
  prove any class in @classes { class.weight == lowest }
  proof @same_weights()
  lowest
}

pub fn Odds.highest_weight(self) -> Number {
  claim @is_highest(result.value())

  var highest = @classes[0].weight
  for class in @classes { highest = highest.max(class.weight) }

  // It's the highest of the classes' weights, which are just those of the results.
  prove every class in @classes { class.weight.value() <= highest.value() }
  prove any class in @classes { class.weight == highest }
  proof @same_weights()
  highest
}

// Returns the total variation distance from uniform, which is half the sum of the differences
// between each result's chance and its fair share.
pub fn Odds.distance(self) -> Fraction {
  claim result.numerator.value()
    == @results.numbers().sum(n => gap(@weight_at(n) * @results.numbers().size, @total.value()))
  claim result.denominator.value() == 2 * @results.numbers().size * @total.value()

  count = @results.size()
  proof @sum_by_weight(weight => gap(weight * count.value(), @total.value()))
  var gaps = zero
  for at, class in @classes {
    invariant gaps.value() == gap_sum(@classes[..at], count.value(), @total.value())

    gaps = gaps.add(class.weight.mul(count).sub(@total).abs().mul(class.size))
  }

  Fraction(gaps, @total.mul(count).mul(Number(2)))
}

// Returns the highest weight divided by the lowest.
pub fn Odds.ratio(self) -> Figure {
  claim (result is :infinite) == @is_lowest(0)
  claim if result is :finite(ratio) {
    @is_highest(ratio.numerator.value()) and @is_lowest(ratio.denominator.value())
  }

  lowest = @lowest_weight()
  if lowest.is_zero() { :infinite } else { :finite(Fraction(@highest_weight(), lowest)) }
}

pub fn Odds.count_with(self, weight: Number) -> Number {
  claim result.value() == @results_with(weight.value()).size

  proof @sum_by_weight(other => Int(other == weight.value()))
  var count = zero
  for at, class in @classes {
    invariant count.value()
      == @classes[..at].sum(done => done.size.value() * Int(done.weight.value() == weight.value()))

    proof class.weight.equals_by_value(weight)
    if class.weight == weight { count = count.add(class.size) }
  }

  count
}

// Returns the lowest results that have this weight, up to `limit` of them.
pub fn Odds.first_with(self, weight: Number, limit: Size) -> List<Number> {
  claim result.map(n => n.value()).is_prefix_of(@results_with(weight.value()))
  claim result.size == min(limit, @results_with(weight.value()).size)

  var found = List<Number>(), from = @results.first
  while found.size < limit {
    invariant found.map(n => n.value()) == @below_with(from.value(), weight.value())

    next = @next_with(weight, from) else {
      proof @none_between(from.value(), @results.end.value(), weight.value())
      break
    }

    proof @none_between(from.value(), next.value(), weight.value())
    found.push(next)
    from = next.next()
  }

  proof @none_between(from.value(), @results.end.value(), weight.value())
  found
}

// Returns the lowest result that has this weight and isn't below `from`.
fn Odds.next_with(self, weight: Number, from: Number) -> Number? {
  claim if result is some(next) {
    from.value() <= next.value()
      and @results.holds(next.value())
      and @weight_at(next.value()) == weight.value()
  }

  claim every n in max(from.value(), @results.first.value())..@results.end.value() {
    if @weight_at(n) == weight.value() { result is some(next) and next.value() <= n }
  }

  proof @same_weights()
  var lowest: Number? = none
  for at, class in @classes {
    // No member of a class that's done is a better answer.
    invariant every done in @classes[..at] {
      every n: Whole {
        if done.weight.value() == weight.value()
            and done.members.holds(n.value)
            and from.value() <= n.value {
          lowest is some(next) and next.value() <= n.value
        }
      }
    }

    span = class.members.span
    proof class.weight.equals_by_value(weight)
    if class.weight != weight or not from.is_below(span.end) { continue }
    if lowest is some(next) and next.is_below(span.first) { continue }
    member = class.members.first_from(from) else continue
    proof @weighs_as_its_class(class, member.value())
    lowest = member.min(lowest else member)
  }

  lowest
}

pub fn Odds.weight_of(self, n: Number) -> Number {
  require @results.has(n)
  claim result.value() == @weight_at(n.value())

  class = @classes[@classes.partition_point(class => class.is_before_class_of(n))]
  if not class.members.has(n) { panic("every result is in a class") }
  proof @weighs_as_its_class(class, n.value())
  class.weight
}
