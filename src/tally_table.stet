// Adds up a tally in a table, which has a weight for each declared result. That takes one pass for
// each period among the sets, however many sets there are and however they overlap.
part of tally

// Returns all that a table would cost, or none if it can't help or the budget doesn't cover it.
fn Tally.table_steps(self, total: Number, budget: Budget) -> Size? {
  if @striped.is_empty() { return none }
  adding_steps = 2 * (1 + arithmetic_steps(total))
  passes = 1 + Set.of(@striped.map(((_, pattern), _) => pattern.division.divisor)).size
  var steps = @results.size().mul(Number(keeping_steps + passes * adding_steps))
  steps = steps.add(Number(@solid.size * adding_steps))
  for (span, pattern), _ in @striped {
    if not budget.covers(steps) { break }
    lap = first_lap(Stripes { span, pattern })
    steps = steps.add(lap.size().next().mul(Number(lap.steps() + adding_steps)))
  }

  if budget.covers(steps) { as_int(steps) } else { none }
}

// Converts a position in a table, its size or its cost, all of which the budget bounds.
fn as_int(n: Number) -> Int {
  n.to_int() else panic("a table is no larger than its budget")
}

fn period_of(members: Stripes) -> Number { members.pattern?.division.divisor else one }

// Every other member is a whole number of periods above one of these.
fn first_lap(members: Stripes) -> Stripes {
  span = members.span
  Stripes { ..members, span: span.within(Span(span.first, span.first.add(period_of(members)))) }
}

fn Tally.classes_by_table(self, total: Number) -> List<Class> {
  weights = @weights(total)
  var classes = List<Class>(), start = 0
  for end in 1..=weights.size {
    if end < weights.size and weights[end] == weights[start] { continue }
    span = Span(Number(start), Number(end)).shifted(@results.first)
    classes.push(Class(Stripes { span }, weights[start]))
    start = end
  }

  classes
}

// Returns the weights of the declared results, in order.
fn Tally.weights(self, total: Number) -> List<Number> {
  sets = @solid.map((span, chance) => (Stripes { span }, chance))
    + @striped.map(((span, pattern), chance) => (Stripes { span, pattern }, chance))
  var weights = List.filled(as_int(@results.size()), zero)
  for period, alike in sets.group_by(((members, _)) => period_of(members)) {
    // Each entry starts as how much more these sets give it than the result a period before.
    var added = List.filled(weights.size, zero)
    for (members, chance) in alike { @mark_ends(edit added, members, chance.out_of(total)) }
    stride = as_int(period.min(@results.size()))
    for at in 0..weights.size {
      if at >= stride { added[at] = added[at].add(added[at - stride]) }
      weights[at] = weights[at].add(added[at])
    }
  }

  weights
}

// A set is some rows of members that are a period apart. This adds the weight where each row
// starts, and takes it away a period after its last member.
fn Tally.mark_ends(self, edit changes: List<Number>, members: Stripes, weight: Number) {
  (period, lap) = (period_of(members), first_lap(members))
  var from = lap.span.first
  while lap.first_from(from) is some(first) {
    past = first.add(members.span.end.sub(first).ceil_div(period).mul(period))
    for (result, change) in [(first, weight), (past, weight.neg())] {
      if not @results.has(result) { continue }
      at = as_int(result.sub(@results.first))
      changes[at] = changes[at].add(change)
    }

    from = first.next()
  }
}
