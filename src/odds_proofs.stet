// Why what's worked out for a whole class at once is true of the results, one by one.
part of odds

spec fn result_count(classes: [Class]) -> Int { classes.sum(class => class.size.value()) }

spec fn input_count(classes: [Class]) -> Int {
  classes.sum(class => class.size.value() * class.weight.value())
}

// Sums the differences between each result's chance and its fair share, times `count * total`.
spec fn gap_sum(classes: [Class], count: Int, total: Int) -> Int {
  classes.sum(class => gap(class.weight.value() * count, total) * class.size.value())
}

proof fn equal_weights(classes: [Class], weight: Int) {
  claim if (every class in classes { class.weight.value() == weight }) {
    input_count(classes) == weight * result_count(classes)
  }

  if classes.size > 0 { equal_weights(classes[..classes.size - 1], weight) }
}

// Each class comes before all the later ones if it comes before the next.
proof fn all_in_order(classes: [Class]) {
  require every class in classes {
    class.members.span.first.value() < class.members.span.end.value()
  }

  require every i in 1..classes.size { classes[i - 1].comes_before(classes[i]) }
  claim every j in 0..classes.size {
    every i in 0..j { classes[i].comes_before(classes[j]) }
  }

  if classes.size > 1 {
    last = classes.size - 1
    all_in_order(classes[..last])
  }
}

proof fn in_one_at_most(classes: [Class], n: Int) {
  require every j in 0..classes.size {
    every i in 0..j { classes[i].comes_before(classes[j]) }
  }

  claim classes_with(classes, n) <= 1

  if classes.size > 0 {
    last = classes.size - 1
    in_one_at_most(classes[..last], n)
  }
}

// Adds up `f` of the classes that hold a number.
spec fn sum_at(classes: [Class], n: Int, f: fn(Class) -> Int) -> Int {
  classes.sum(class => if class.members.holds(n) { f(class) } else { 0 })
}

proof fn one_more_number(classes: [Class], n: Int, f: fn(Class) -> Int) {
  claim classes.sum(class => class.members.count_below(n + 1) * f(class))
    == classes.sum(class => class.members.count_below(n) * f(class)) + sum_at(classes, n, f)

  if classes.size > 0 { one_more_number(classes[..classes.size - 1], n, f) }
}

proof fn regrouped_below(classes: [Class], first: Int, end: Int, f: fn(Class) -> Int) {
  require first <= end, every class in classes { first <= class.members.span.first.value() }
  decreases end - first
  claim range_list(first, end).sum(n => sum_at(classes, n, f))
    == classes.sum(class => class.members.count_below(end) * f(class))

  if first < end {
    regrouped_below(classes, first, end - 1, f)
    one_more_number(classes, end - 1, f)
  }
}

// A sum over the results can be taken a class at a time.
proof fn regrouped(classes: [Class], results: Span, f: fn(Class) -> Int) {
  require results.first.value() <= results.end.value()
  require every class in classes { class.is_within(results) }
  claim results.numbers().sum(n => sum_at(classes, n, f))
    == classes.sum(class => class.size.value() * f(class))

  end = results.end.value()
  regrouped_below(classes, results.first.value(), end, f)
  prove every class in classes { class.members.count_below(end) == class.size.value() }
}

proof fn sum_of_ones(classes: [Class], n: Int) {
  claim sum_at(classes, n, _ => 1) == classes_with(classes, n)

  if classes.size > 0 { sum_of_ones(classes[..classes.size - 1], n) }
}

proof fn all_are_one(first: Int, end: Int, f: fn(Int) -> Int) {
  require first <= end, every n in first..end { f(n) <= 1 }
  decreases end - first
  claim range_list(first, end).sum(f) <= end - first
  claim if range_list(first, end).sum(f) == end - first {
    every n in first..end { f(n) == 1 }
  }

  if first < end { all_are_one(first, end - 1, f) }
}

// If no result is in two classes, and their sizes add up, then none is left out.
proof fn divided_up(classes: [Class], results: Span) {
  require results.first.value() <= results.end.value()
  require every class in classes { class.is_within(results) }
  require every j in 0..classes.size {
    every i in 0..j { classes[i].comes_before(classes[j]) }
  }

  require result_count(classes) == results.end.value() - results.first.value()
  claim every n in results.first.value()..results.end.value() { classes_with(classes, n) == 1 }

  (first, end) = (results.first.value(), results.end.value())
  regrouped(classes, results, _ => 1)
  prove every n in first..end { sum_at(classes, n, _ => 1) == classes_with(classes, n) <= 1 } by {
    sum_of_ones(classes, n)
    in_one_at_most(classes, n)
  }

  all_are_one(first, end, n => sum_at(classes, n, _ => 1))
}

proof fn only_its_class(classes: [Class], class: Class, n: Int, f: fn(Class) -> Int) {
  claim if classes_with(classes, n) == 0 { sum_at(classes, n, f) == 0 }
  claim if classes_with(classes, n) == 1 and classes.has(class) and class.members.holds(n) {
    sum_at(classes, n, f) == f(class)
  }

  if classes.size > 0 { only_its_class(classes[..classes.size - 1], class, n, f) }
}

proof fn Odds.weighs_as_its_class(self, class: Class, n: Int) {
  require @classes.has(class), class.members.holds(n)
  claim @results.holds(n) and @weight_at(n) == class.weight.value()

  only_its_class(@classes, class, n, each_class => each_class.weight.value())
}

// The results have just the weights that the classes have.
proof fn Odds.same_weights(self) {
  claim every n in @results.first.value()..@results.end.value() {
    any class in @classes {
      class.members.holds(n) and @weight_at(n) == class.weight.value()
    }
  }

  claim every class in @classes { @has_weight(class.weight.value()) }

  prove every n in @results.first.value()..@results.end.value() {
    any class in @classes {
      class.members.holds(n) and @weight_at(n) == class.weight.value()
    }
  } by {
    if @classes.first_where(class => class.members.holds(n)) is some(class) {
      @weighs_as_its_class(class, n)
    }
  }

  prove every class in @classes { @has_weight(class.weight.value()) } by {
    @weighs_as_its_class(class, last_member(class.members, class.members.span.end.value()))
  }
}

spec fn last_member(set: Stripes, end: Int) -> Int {
  decreases end - set.span.first.value()
  claim if set.count_below(end) > 0 { set.holds(result) }

  if end <= set.span.first.value() or set.holds(end - 1) {
    end - 1
  } else {
    last_member(set, end - 1)
  }
}

proof fn of_one_weight(classes: [Class], n: Int, f: fn(Int) -> Int) {
  require classes_with(classes, n) == 1
  claim f(sum_at(classes, n, class => class.weight.value()))
    == sum_at(classes, n, class => f(class.weight.value()))

  if classes.first_where(class => class.members.holds(n)) is some(home) {
    only_its_class(classes, home, n, class => class.weight.value())
    only_its_class(classes, home, n, class => f(class.weight.value()))
  }
}

// A sum of something that only depends on a result's weight can be taken a class at a time.
proof fn Odds.sum_by_weight(self, f: fn(Int) -> Int) {
  claim @results.numbers().sum(n => f(@weight_at(n)))
    == @classes.sum(class => class.size.value() * f(class.weight.value()))

  regrouped(@classes, @results, class => f(class.weight.value()))
  prove every n in @results.numbers() {
    f(@weight_at(n)) == sum_at(@classes, n, class => f(class.weight.value()))
  } by {
    of_one_weight(@classes, n, f)
  }
}

spec fn Odds.below_with(self, end: Int, weight: Int) -> [Int] {
  range_list(@results.first.value(), end).filter(n => @weight_at(n) == weight)
}

proof fn Odds.none_between(self, from: Int, end: Int, weight: Int) {
  require @results.first.value() <= from <= end
  decreases end - from
  claim @below_with(from, weight).is_prefix_of(@below_with(end, weight))
  claim if (every n in from..end { @weight_at(n) != weight }) {
    @below_with(end, weight) == @below_with(from, weight)
  }

  if from < end { @none_between(from, end - 1, weight) }
}
