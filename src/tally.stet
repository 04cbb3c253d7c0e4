// Collects the chances of results, a whole set at a time, and adds them up in one of two ways.
// Bands suit any number of results, but not a crowd of striped sets that cross each other. A table
// suits any sets, but has an entry for every result.
part tally_bands, tally_table

import ./budget { Budget, arithmetic_steps, keeping_steps }
import ./fraction { Fraction, least_common_multiple }
import ./number { Number, one, zero }
import ./odds { Class, Odds }
import ./refusal { Refusal }
import ./span { Span }
import ./stripes { Division, Pattern, Stripes }

// Each set's chance goes to every one of its members. The patterns in `striped` are normalized.
pub type Tally {
  results: Span,
  solid: Map<Span, Fraction> = Map(),
  striped: Map<(Span, Pattern), Fraction> = Map(),
}

pub fn Tally.new(take results: Span) -> Tally { Tally { results } }

// Adds `chance` to each of the members, which have to be among the declared results.
pub fn Tally.add(edit self, members: Stripes, chance: Fraction, edit budget: Budget) {
  span = members.span.within(@results)
  if span != members.span and (Stripes { ..members, span }).size() != members.size() {
    panic("results are checked before they're counted")
  }

  if span.is_empty() or chance.numerator.is_zero() { return }
  if members.pattern is some(given) and not given.keeps_all() {
    for pattern in given.normalized() { @add_striped(span, pattern, chance, edit budget) }
  } else {
    budget.accumulate(edit @solid, span, chance)
  }
}

fn Tally.add_striped(
  edit self,
  span: Span,
  pattern: Pattern,
  chance: Fraction,
  edit budget: Budget,
) {
  Division { scale, divisor, .. } = pattern.division
  if scale != one or divisor.is_below(span.size()) {
    return budget.accumulate(edit @striped, (span, pattern), chance)
  }

  // No more than two stripes are in the span. As solid spans, they add up with anything.
  lap = span.first.div(divisor).mul(divisor)
  for start in [lap, lap.add(divisor)] {
    stripe = pattern.window.shifted(start).within(span)
    if not stripe.is_empty() { budget.accumulate(edit @solid, stripe, chance) }
  }
}

pub fn Tally.odds(take self, edit budget: Budget) -> Odds {
  (results, total) = (@results, @common_total(edit budget))
  Odds(results, @classes(total, edit budget), total)
}

fn Tally.common_total(self, edit budget: Budget) -> Number {
  var denominators = Set<Number>(), total = one
  for _, chance in @solid { denominators.add(chance.denominator) }
  for _, chance in @striped { denominators.add(chance.denominator) }
  for denominator in denominators {
    total = least_common_multiple(total, denominator)
    budget.spend(arithmetic_steps(total))
  }

  total
}

// What bands cost can't be foreseen, so they're given a trial with the steps that a table would
// take. The count pays for whichever way is cheaper.
fn Tally.classes(take self, total: Number, edit budget: Budget) -> List<Class> {
  table_steps = @table_steps(total, budget) else return @classes_by_bands(total, edit budget)
  var trial = budget.at_most(table_steps)
  classes = (copy self).classes_by_bands(total, edit trial) catch Refusal(_) {
    // This only shows that bands cost more. They work on a copy, and can't find a mistake.
    budget.spend(table_steps)
    return @classes_by_table(total)
  }

  budget.spend(trial.spent())
  classes
}
