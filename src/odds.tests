import sim
import tasks
import ./number { one }
import ./stripes { Division, Pattern }

fn span(first: Int, end: Int) -> Span { Span(Number(first), Number(end)) }

fn solid(first: Int, end: Int) -> Stripes { Stripes { span: span(first, end) } }

// The numbers below 4 whose remainder is in the window, once the offset is added.
fn striped(offset: Int, divisor: Int, window: Span) -> Stripes {
  division = Division { scale: one, offset: Number(offset), divisor: Number(divisor) }
  Stripes { span: span(0, 4), pattern: Pattern { division, window } }
}

// Gives each member of the sets one of four inputs, as the odds of the results 0 to 3.
fn stops_the_program(sets: [Stripes]) -> Bool {
  classes = sets.map(set => Class(set, one))
  _ = tasks.isolated(() => Odds(span(0, 4), classes, Number(4))) catch _ { return true }
  false
}

test "classes that don't divide up the results get no verdict, though their sizes add up" {
  sim.allow_panics(6)
  even = striped(0, 2, span(0, 1))
  expect not stops_the_program([solid(0, 2), solid(2, 4)])
  expect not stops_the_program([even, striped(0, 2, span(1, 2))])
  expect stops_the_program([solid(0, 2), solid(1, 3)])
  expect stops_the_program([solid(0, 2), solid(3, 5)])
  expect stops_the_program([solid(-1, 1), solid(2, 4)])
  expect stops_the_program([even, even])
  expect stops_the_program([even, striped(1, 2, span(1, 2))])
  expect stops_the_program([even, solid(2, 4)])
}
