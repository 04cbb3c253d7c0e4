import sim
import tasks
import ./number { one }
import ./stripes { Division, Pattern }

fn span(first: Int, end: Int) -> Span { Span(Number(first), Number(end)) }

fn solid(first: Int, end: Int) -> Stripes { Stripes { span: span(first, end) } }

// The numbers below 4 whose remainder is in the window, once the offset is added.
fn striped(offset: Int, divisor: Int, window: Span) -> Stripes {
  division = Division { scale: one, offset: Number(offset), divisor: Number(divisor) }
  Stripes { span: span(0, 4), pattern: Pattern { division, window } }
}

// Gives each member of the sets one of four inputs, as the odds of the results 0 to 3.
fn stops_the_program(sets: [Stripes]) -> Bool {
  classes = sets.map(set => Class(set, one))
  _ = tasks.isolated(() => Odds(span(0, 4), classes, Number(4))) catch _ { return true }
  false
}

test "classes that don't divide up the results get no verdict, though their sizes add up" {
  sim.allow_panics(6)
  even = striped(0, 2, span(0, 1))
  expect not stops_the_program([solid(0, 2), solid(2, 4)])
  expect not stops_the_program([even, striped(0, 2, span(1, 2))])
  expect stops_the_program([solid(0, 2), solid(1, 3)])
  expect stops_the_program([solid(0, 2), solid(3, 5)])
  expect stops_the_program([solid(-1, 1), solid(2, 4)])
  expect stops_the_program([even, even])
  expect stops_the_program([even, striped(1, 2, span(1, 2))])
  expect stops_the_program([even, solid(2, 4)])
}

test "looking up a weight is quick, however the results are divided into classes" {
  count = 1 << 16
  period = each(1, 256, count)
  division = Division { scale: Number(each(1, 77)), offset: Number(5), divisor: Number(period) }

  // Each span has a class for each remainder, and each result weighs as much as its own number.
  var classes = List<Class>()
  for first in 0..count by period {
    for remainder in 0..period {
      pattern = Pattern { division, window: span(remainder, remainder + 1) }
      members = Stripes { span: span(first, first + period), pattern }
      classes.push(Class(members, members.first() else panic("the scale is odd")))
    }
  }

  odds = Odds(span(0, count), classes, Number(count * (count - 1) / 2))
  expect tasks.isolated(limits: tasks.Limits { cpu: :total(3s) }, () => {
    for n in 0..count {
      if odds.weight_of(Number(n)) != Number(n) { return false }
    }

    true
  })
}
