// Compares the counter with the interpreter, on made-up recipes that use all of the notation.
import ../compiler
import ../counter { Count, Method }
import ../fraction { Fraction }
import ./generator { some_sketch }
import ../helpers { counted }
import ./interpreter { Answer, Fault, TooLong, interpret }
import ../number { Number }
import ./rational { Rational, rational_of, whole }
import ../refusal { Refusal }
import ./syntax { Sketch }

const max_steps = 20_000_000

// Returns the orders of some items, in dictionary order.
fn orders(items: [Int]) -> List<List<Int>> {
  if items.is_empty() { return [[]] }
  items.flat_map(first => orders(items.filter(item => item != first)).map(rest => [first] + rest))
}

fn check_count(count: Count, answer: Answer, outcomes: [List<Int>]) {
  expect rational_of(count.expected_bits) == answer.expected_bits
  odds = count.odds
  for at, outcome in outcomes {
    weight = odds.weight_of(odds.results.first.add(Number(at)))
    expect rational_of(Fraction(weight, odds.total))
      == (answer.chances.get(outcome) else Rational(whole(0)))
  }
}

// Returns whether the recipe has a verdict.
fn check_sketch(sketch: Sketch, method: Method) -> Bool {
  answer = interpret(sketch) catch e {
    if e is TooLong(_) { return false }
    expect counted(sketch.source(0, 31), method, max_steps) fails Refusal { cause: :mistake, .. }
    return false
  }

  if sketch.item_count > 0 {
    items = List.filled_by(sketch.item_count, item => item)
    check_count(counted(sketch.source(0, 0), method, max_steps), answer, orders(items))
    return true
  }

  results = answer.chances.keys().map(outcome => outcome[0]).sorted()
  (first, last) = (results[0], results[results.size - 1])
  outcomes: List<List<Int>> = List.filled_by(last - first + 1, at => [first + at])
  check_count(counted(sketch.source(first, last), method, max_steps), answer, outcomes)
  without_last = sketch.source(first, last - 1)
  expect counted(without_last, method, max_steps) fails Refusal { cause: :mistake, .. }
  true
}

test "counts agree with the interpreter" (seed: Int, method: Method) {
  set_time_limit(120s)
  _ = check_sketch(some_sketch(seed, :narrow), method)
}

test "counts agree with the interpreter on fixed recipes, and most have a verdict" {
  set_time_limit(120s)
  (batch, method) = (each(0..10), each(Method.all))
  seeds = List.filled_by(100, at => batch * 100 + at)
  expect seeds.count(seed => check_sketch(some_sketch(seed, :narrow), method)) > 50
}

test "wide counts agree with the interpreter" (seed: Int) {
  set_time_limit(120s)
  _ = check_sketch(some_sketch(seed, :wide), :intervals)
}

test "wide counts agree with the interpreter on fixed recipes, and most have a verdict" {
  set_time_limit(120s)
  batch = each(0..10)
  seeds = List.filled_by(50, at => batch * 50 + at)
  expect seeds.count(seed => check_sketch(some_sketch(seed, :wide), :intervals)) > 25
}

// Returns whether the recipe has a verdict, or none if its attempts were found not to be
// independent.
fn check_careless(seed: Int, method: Method) -> Bool? {
  sketch = some_sketch(seed, :careless)
  _ = compiler.compile(sketch.source(0, 31)) catch e {
    expect e.message.contains("could carry over") or e.message.contains("last `reject`")
    return none
  }

  check_sketch(sketch, method)
}

test "an attempt that could affect the next is refused, or else counted rightly" (
  seed: Int,
  method: Method,
) {
  set_time_limit(120s)
  _ = check_careless(seed, method)
}

test "of some fixed careless recipes, many are refused and many are counted rightly" {
  set_time_limit(120s)
  batch = each(0..10)
  checked = List.filled_by(100, at => check_careless(batch * 100 + at, :enumeration))
  expect checked.count(has_verdict => has_verdict is none) > 20
  expect checked.count(has_verdict => has_verdict == true) > 20
}
