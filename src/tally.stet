// Collects the chances of results, a whole span at a time, and adds them up.
import ./budget { Budget, arithmetic_steps, keeping_steps }
import ./fraction { Fraction, least_common_multiple }
import ./number { Number, one, zero }
import ./odds { Class, Odds }
import ./span { Span }

pub type Tally { results: Span, chances: Map<Span, Fraction> = Map() }

pub fn Tally.new(take results: Span) -> Tally { Tally { results } }

// Adds `chance` to each of the members.
pub fn Tally.add(edit self, take members: Span, take chance: Fraction, edit budget: Budget) {
  require @results.has(members.first), @results.has(members.last())

  budget.spend(arithmetic_steps(chance.denominator))
  if edit @chances.get(members) is some(known) {
    known = known.add(chance)
  } else {
    budget.spend(keeping_steps)
    @chances.put(members, chance)
  }
}

// From the result `at` on, the weight is different by `change`.
data Edge { at: Number, change: Number }

pub fn Tally.odds(self, edit budget: Budget) -> Odds {
  var total = one
  for _, chance in @chances {
    total = least_common_multiple(total, chance.denominator)
    budget.spend(arithmetic_steps(total))
  }

  var edges: List<Edge> = [Edge { at: @results.end, change: zero }]
  for members, chance in @chances {
    budget.spend(arithmetic_steps(total))
    weight = chance.out_of(total)
    edges.push(Edge { at: members.first, change: weight })
    edges.push(Edge { at: members.end, change: weight.neg() })
  }

  edges.sort_with((a, b) => a.at.is_below(b.at))
  var classes = List<Class>(), from = @results.first, weight = zero
  for edge in edges {
    if from.is_below(edge.at) {
      members = Span(from, edge.at)
      classes.push(Class { members, size: members.size(), weight })
      from = edge.at
    }

    weight = weight.add(edge.change)
  }

  Odds(@results, classes, total)
}
