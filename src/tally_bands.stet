// Adds up a tally in bands. The ends of the sets cut the results into stretches that each set
// either spans or misses, and each of those is then divided by the patterns in it. The work depends
// on the sets, and not on how many results there are.
part of tally

// The results between two edges. They all have `weight`, and the shares cover the whole span.
data Band { span: Span, weight: Number, shares: List<Share> }

// From the result `at` on, the weight that solid spans give is different by `change`.
data Edge { at: Number, change: Number = zero }

// Some weight for the results that a pattern keeps.
data Share { pattern: Pattern, weight: Number }

fn Tally.classes_by_bands(take self, total: Number, edit budget: Budget) -> List<Class> {
  claim if fails { fails Refusal { cause: :too_large, .. } }

  @list_short_sets(edit budget)
  var edges: List<Edge> = [Edge { at: @results.end }], shares = List<(Span, Share)>()
  for span, chance in @solid {
    budget.spend(arithmetic_steps(total))
    weight = chance.out_of(total)
    edges.push(Edge { at: span.first, change: weight })
    edges.push(Edge { at: span.end, change: weight.neg() })
  }

  for (span, pattern), chance in @striped {
    budget.spend(arithmetic_steps(total))
    edges.push(Edge { at: span.first })
    edges.push(Edge { at: span.end })
    shares.push((span, Share { pattern, weight: chance.out_of(total) }))
  }

  edges.sort_with((a, b) => a.at.is_below(b.at))
  var classes = List<Class>(), from = @results.first, weight = zero
  for edge in take edges {
    if from.is_below(edge.at) {
      budget.spend(shares.size)
      covering = shares.filter_map(((span, share)) => if span.has(from) { share } else { none })
      add_classes(
        edit classes,
        Band { span: Span(from, edge.at), weight, shares: covering },
        edit budget,
      )
      from = edge.at
    }

    weight = weight.add(edge.change)
  }

  classes
}

// No set with more members than this is listed just because its pattern is unlike another.
const short_set_size = 1 << 16

// Each striped set has to be compared with the others, over a common period if their patterns are
// unlike. One that has few members is cheaper to add a member at a time.
fn Tally.list_short_sets(edit self, edit budget: Budget) {
  divisions = Set.of(@striped.map(((_, pattern), _) => pattern.division))
  var period = one
  if divisions.size > 1 {
    for division in divisions {
      period = least_common_multiple(period, division.divisor).min(Number(short_set_size))
    }
  }

  threshold = period.max(Number(@striped.size))
  for ((span, pattern), chance) in replace(edit @striped, Map()).into_list() {
    members = Stripes { span, pattern }
    budget.spend(members.steps())
    if not members.size().is_below(threshold) {
      @striped.put((span, pattern), chance)
      continue
    }

    var from = span.first
    while members.first_from(from) is some(member) {
      budget.spend(members.steps())
      budget.accumulate(edit @solid, Span.only(member), chance)
      from = member.next()
    }
  }
}

// Divides a band into sets on which each of its patterns is all or nothing.
fn add_classes(edit classes: List<Class>, band: Band, edit budget: Budget) {
  first = band.shares.first() else return add_class(edit classes, band, none, edit budget)
  division = first.pattern.division
  if band.shares.all(share => share.pattern.division == division) {
    var ends = band.shares.flat_map(share => [share.pattern.window.first, share.pattern.window.end])
    ends.extend([zero, division.divisor])
    ends.sort_with((a, b) => a.is_below(b))
    ends.dedup()
    for at in 1..ends.size {
      window = Span(ends[at - 1], ends[at])
      add_class(edit classes, band, Pattern { division, window }, edit budget)
    }

    return
  }

  // Unlike patterns only repeat together after a common multiple of their periods.
  var period = one
  for share in band.shares {
    period = least_common_multiple(period, share.pattern.division.divisor).min(band.span.size())
    if period == band.span.size() { break }
  }

  budget.foresee(period)
  var remainder = zero
  while remainder.is_below(period) {
    by_period = Division { scale: one, offset: zero, divisor: period }
    add_class(
      edit classes,
      band,
      Pattern { division: by_period, window: Span.only(remainder) },
      edit budget,
    )
    remainder = remainder.next()
  }
}

fn add_class(edit classes: List<Class>, band: Band, take pattern: Pattern?, edit budget: Budget) {
  members = Stripes { span: band.span, pattern }
  budget.spend(members.steps() + band.shares.size + keeping_steps)
  example = members.first() else return
  var weight = band.weight
  for share in band.shares {
    if share.pattern.keeps(example) { weight = weight.add(share.weight) }
  }

  budget.spend(arithmetic_steps(weight))
  classes.push(Class(members, weight))
}
