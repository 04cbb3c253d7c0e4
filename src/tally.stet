// Collects the chances of results, a whole set at a time, and adds them up.
part tally_table

import ./budget { Budget, arithmetic_steps, keeping_steps }
import ./fraction { Fraction, least_common_multiple }
import ./number { Number, one, zero }
import ./odds { Class, Odds }
import ./span { Span }
import ./stripes { Division, Pattern, Stripes }

// Each set's chance goes to every one of its members. The patterns in `striped` are normalized.
pub type Tally {
  results: Span,
  solid: Map<Span, Fraction> = Map(),
  striped: Map<(Span, Pattern), Fraction> = Map(),
}

pub fn Tally.new(take results: Span) -> Tally { Tally { results } }

// Adds `chance` to each of the members, which have to be among the declared results.
pub fn Tally.add(edit self, members: Stripes, chance: Fraction, edit budget: Budget) {
  span = members.span.within(@results)
  if span != members.span and (Stripes { ..members, span }).size() != members.size() {
    panic("results are checked before they're counted")
  }

  if span.is_empty() or chance.numerator.is_zero() { return }
  if members.pattern is some(given) and not given.keeps_all() {
    for pattern in given.normalized() { @add_striped(span, pattern, chance, edit budget) }
  } else {
    budget.accumulate(edit @solid, span, chance)
  }
}

fn Tally.add_striped(
  edit self,
  span: Span,
  pattern: Pattern,
  chance: Fraction,
  edit budget: Budget,
) {
  Division { scale, divisor, .. } = pattern.division
  if scale != one or divisor.is_below(span.size()) {
    return budget.accumulate(edit @striped, (span, pattern), chance)
  }

  // No more than two stripes are in the span. As solid spans, they add up with anything.
  lap = span.first.div(divisor).mul(divisor)
  for start in [lap, lap.add(divisor)] {
    stripe = pattern.window.shifted(start).within(span)
    if not stripe.is_empty() { budget.accumulate(edit @solid, stripe, chance) }
  }
}

// From the result `at` on, the weight that solid spans give is different by `change`.
data Edge { at: Number, change: Number = zero }

// Some weight for the results that a pattern keeps.
data Share { pattern: Pattern, weight: Number }

// Bands suit any number of results, but not a crowd of striped sets that cross each other. What
// they cost can't be foreseen, so they're given the steps that a table would take, and the count
// pays for whichever way is cheaper.
pub fn Tally.odds(take self, edit budget: Budget) -> Odds {
  (results, total) = (@results, @common_total(edit budget))
  table_steps = @table_steps(total, budget)
    else return Odds(results, @classes_by_bands(total, edit budget), total)
  var trial = budget.at_most(table_steps)
  classes = (copy self).classes_by_bands(total, edit trial) catch _ {
    budget.spend(table_steps)
    return Odds(results, @classes_by_table(total), total)
  }

  budget.spend(trial.spent())
  Odds(results, classes, total)
}

fn Tally.classes_by_bands(take self, total: Number, edit budget: Budget) -> List<Class> {
  @list_short_sets(edit budget)
  var edges: List<Edge> = [Edge { at: @results.end }], shares = List<(Span, Share)>()
  for span, chance in @solid {
    budget.spend(arithmetic_steps(total))
    weight = chance.out_of(total)
    edges.push(Edge { at: span.first, change: weight })
    edges.push(Edge { at: span.end, change: weight.neg() })
  }

  for (span, pattern), chance in @striped {
    budget.spend(arithmetic_steps(total))
    edges.push(Edge { at: span.first })
    edges.push(Edge { at: span.end })
    shares.push((span, Share { pattern, weight: chance.out_of(total) }))
  }

  edges.sort_with((a, b) => a.at.is_below(b.at))
  var classes = List<Class>(), from = @results.first, weight = zero
  for edge in take edges {
    if from.is_below(edge.at) {
      budget.spend(shares.size)
      covering = shares.filter_map(((span, share)) => if span.has(from) { share } else { none })
      add_classes(
        edit classes,
        Band { span: Span(from, edge.at), weight, shares: covering },
        edit budget,
      )
      from = edge.at
    }

    weight = weight.add(edge.change)
  }

  classes
}

// No set with more members than this is listed just because its pattern is unlike another.
const short_set_size = 1 << 16

// Each striped set has to be compared with the others, over a common period if their patterns are
// unlike. One that has few members is cheaper to add a member at a time.
fn Tally.list_short_sets(edit self, edit budget: Budget) {
  divisions = Set.of(@striped.map(((_, pattern), _) => pattern.division))
  var period = one
  if divisions.size > 1 {
    for division in divisions {
      period = least_common_multiple(period, division.divisor).min(Number(short_set_size))
    }
  }

  threshold = period.max(Number(@striped.size))
  for ((span, pattern), chance) in replace(edit @striped, Map()).into_list() {
    members = Stripes { span, pattern }
    budget.spend(members.steps())
    if not members.size().is_below(threshold) {
      @striped.put((span, pattern), chance)
      continue
    }

    var from = span.first
    while members.first_from(from) is some(member) {
      budget.spend(members.steps())
      budget.accumulate(edit @solid, Span.only(member), chance)
      from = member.next()
    }
  }
}

fn Tally.common_total(self, edit budget: Budget) -> Number {
  var denominators = Set<Number>(), total = one
  for _, chance in @solid { denominators.add(chance.denominator) }
  for _, chance in @striped { denominators.add(chance.denominator) }
  for denominator in denominators {
    total = least_common_multiple(total, denominator)
    budget.spend(arithmetic_steps(total))
  }

  total
}

// The results between two edges. They all have `weight`, and the shares cover the whole span.
data Band { span: Span, weight: Number, shares: List<Share> }

// Divides a band into sets on which each of its patterns is all or nothing.
fn add_classes(edit classes: List<Class>, band: Band, edit budget: Budget) {
  first = band.shares.first() else return add_class(edit classes, band, none, edit budget)
  division = first.pattern.division
  if band.shares.all(share => share.pattern.division == division) {
    var ends = band.shares.flat_map(share => [share.pattern.window.first, share.pattern.window.end])
    ends.extend([zero, division.divisor])
    ends.sort_with((a, b) => a.is_below(b))
    ends.dedup()
    for at in 1..ends.size {
      window = Span(ends[at - 1], ends[at])
      add_class(edit classes, band, Pattern { division, window }, edit budget)
    }

    return
  }

  // Unlike patterns only repeat together after a common multiple of their periods.
  var period = one
  for share in band.shares {
    period = least_common_multiple(period, share.pattern.division.divisor).min(band.span.size())
    if period == band.span.size() { break }
  }

  budget.foresee(period)
  var remainder = zero
  while remainder.is_below(period) {
    by_period = Division { scale: one, offset: zero, divisor: period }
    add_class(
      edit classes,
      band,
      Pattern { division: by_period, window: Span.only(remainder) },
      edit budget,
    )
    remainder = remainder.next()
  }
}

fn add_class(edit classes: List<Class>, band: Band, take pattern: Pattern?, edit budget: Budget) {
  members = Stripes { span: band.span, pattern }
  budget.spend(members.steps() + band.shares.size + keeping_steps)
  example = members.first() else return
  var weight = band.weight
  for share in band.shares {
    if share.pattern.keeps(example) { weight = weight.add(share.weight) }
  }

  budget.spend(arithmetic_steps(weight))
  classes.push(Class(members, weight))
}
