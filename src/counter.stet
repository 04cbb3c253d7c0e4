// Runs a program on all of its inputs, and counts how many lead to each result.
import ./budget { Budget, arithmetic_steps, keeping_steps }
import ./fraction { Fraction, least_common_multiple }
import ./number { Number, one, power_of_two, zero }
import ./odds { Odds }
import ./outcomes
import ./program { Program, Retry, Slot, result_slot }
import ./refusal { mistake }
import ./retry
import ./span { Span }
import ./state { State }
import ./stripes { Stripes }
import ./tally { Tally }

pub data Count { odds: Odds, expected_bits: Fraction }

type Counter { program: read Program, budget: Budget, tally: Tally }

// Some inputs that have reached the instruction `at` in the same state.
data Path { at: Size, state: State, chance: Fraction }

// A run through the whole program, or through one attempt of a loop. Paths wait at each draw and
// loop until all the earlier instructions are done, so that equal states can merge before they
// branch again. Those that get to `until` or beyond are left waiting when the run ends.
type Run {
  until: Size,
  waiting: Map<Size, Map<State, Fraction>> = Map(),
  expected_bits: Fraction = Fraction(zero),
}

// The ways out of a whole retry loop, for a path that enters it with a chance of 1.
data Exits { paths: List<Path>, expected_bits: Fraction }

pub fn count(program: Program, take budget: Budget) -> Count {
  var counter = Counter { program, budget, tally: Tally(program.outcomes.span()) }
  run = counter.run(0, program.code.size, State(program.slot_count, program.outcomes.item_count()))
  Count { odds: counter.tally.odds(edit counter.budget), expected_bits: run.expected_bits }
}

fn Counter.run(edit self, from: Size, until: Size, take start: State) -> Run {
  var run = Run { until }
  @budget.spend(until - from)
  @follow(Path { at: from, state: start, chance: Fraction(one) }, edit run)
  for at in from..until {
    states = run.waiting.swap_remove(at) else continue
    @resume(at, states, edit run) catch e { fail e.at(@program.code[at].line) }
  }

  run
}

fn Counter.resume(edit self, at: Size, take states: Map<State, Fraction>, edit run: Run) {
  match @program.code[at].action {
    :draw(target, width) => for (state, chance) in states.into_list() {
      @draw(Path { at, state, chance }, target, width, edit run)
    }
    :retry(loop_shape) => @retry(at, loop_shape, states, edit run)
    else => panic("paths only wait at a draw or a loop")
  }
}

// The loop is worked out once for all the states that agree on what its attempts read.
fn Counter.retry(
  edit self,
  at: Size,
  shape: Retry,
  take states: Map<State, Fraction>,
  edit run: Run,
) {
  is_read = @program.read_by_attempt(at, shape)
  var known = Map<State, Exits>()
  for (state, chance) in states.into_list() {
    start = state.only(is_read)
    if not known.has(start) { known.put(start, @exits(at, shape, start)) }
    exits = known[start]
    run.expected_bits = run.expected_bits.add(chance.mul(exits.expected_bits))
    for exit in exits.paths {
      var next = Path { at: exit.at, state, chance: chance.mul(exit.chance) }
      next.state.adopt(exit.state)
      @budget.spend(next.state.steps() + arithmetic_steps(next.chance.denominator))
      @follow(next, edit run)
    }
  }
}

fn Counter.exits(edit self, at: Size, shape: Retry, take start: State) -> Exits {
  attempt = @run(at + 1, shape.until, start)
  var inputs = one, rejected = zero
  for _, states in attempt.waiting {
    for _, chance in states { inputs = least_common_multiple(inputs, chance.denominator) }
  }

  if attempt.waiting.get(shape.fallback) is some(states) {
    for _, chance in states { rejected = rejected.add(chance.out_of(inputs)) }
  }

  scales = retry.scales(inputs, rejected, shape.tries)
  var paths = List<Path>()
  for exit, states in attempt.waiting {
    scale = if exit == shape.fallback { scales.fallback } else { scales.accepted }
    if scale.is_zero() { continue }
    for state, chance in states {
      @budget.spend(keeping_steps + arithmetic_steps(scales.total))
      weight = chance.out_of(inputs).mul(scale)
      paths.push(Path { at: exit, state, chance: Fraction(weight, scales.total) })
    }
  }

  expected_attempts = Fraction(scales.accepted.mul(inputs), scales.total)
  Exits { paths, expected_bits: attempt.expected_bits.mul(expected_attempts) }
}

fn Counter.draw(edit self, path: Path, target: Slot, width: Size, edit run: Run) {
  inputs = power_of_two(width)
  @budget.foresee(inputs)
  run.expected_bits = run.expected_bits.add(path.chance.times(Number(width)))
  chance = path.chance.mul(Fraction(one, inputs))
  var input = zero
  while input.is_below(inputs) {
    @budget.spend(path.state.steps())
    var next = Path { at: path.at + 1, state: path.state, chance }
    next.state.set(target, input)
    @follow(next, edit run)
    input = input.next()
  }
}

// Takes a path as far as the next place to wait, or to its result.
fn Counter.follow(edit self, take path: Path, edit run: Run) {
  loop {
    line = @program.code[path.at].line
    next = @step(edit path, edit run) catch e { fail e.at(line) }
    path.at = next else return
  }
}

// Carries out one instruction. Returns the next one, or none if the path has been handed over.
fn Counter.step(edit self, edit path: Path, edit run: Run) -> Size? {
  @budget.spend(1)
  if path.at >= run.until { return @wait(edit path, edit run) }
  match @program.code[path.at].action {
    :set(target, operand) => path.state.set(target, path.state.get(operand))
    :compute(target, operator, left, right) => {
      value = operator.apply(path.state.get(left), path.state.get(right))
      @budget.spend(arithmetic_steps(value))
      path.state.set(target, value)
    }
    :jump(to) => return to
    :jump_if_zero(operand, to) => if path.state.get(operand).is_zero() { return to }
    :draw(_, _) | :retry(_) => return @wait(edit path, edit run)
    :swap(left, right) => path.state.swap(path.state.get(left), path.state.get(right))
    :finish(operand) => {
      result = path.state.get(operand)
      declared = @program.outcomes.span()
      if not declared.has(result) {
        fail mistake(
          "this can return {result}, but the results are {declared.first} to {declared.last()}"
        )
      }

      path.state.set(result_slot, result)
      return @program.code.size - 1
    }
    :end_without_result => fail mistake("the recipe can end without returning a result")
    :record(slot) => {
      result = if slot is some(s) {
        path.state.get(:slot(s))
      } else {
        outcomes.rank_of(path.state.items)
      }

      @tally.add(Stripes { span: Span.only(result) }, path.chance, edit @budget)
      return none
    }
  }

  path.at + 1
}

fn Counter.wait(edit self, edit path: Path, edit run: Run) -> Size? {
  path.state.forget(@program.live[path.at])
  @budget.spend(path.state.steps())
  @budget.accumulate(edit run.waiting.get_or_insert(path.at, Map()), path.state, path.chance)
  none
}
