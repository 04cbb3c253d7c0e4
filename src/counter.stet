// Runs a program on all of its inputs, and counts how many lead to each result.
import ./budget { Budget, arithmetic_steps, keeping_steps }
import ./fraction { Fraction }
import ./number { Number, one, power_of_two, zero }
import ./odds { Odds }
import ./program { Program, Slot, result_slot }
import ./refusal { mistake }
import ./span { Span }
import ./state { State }
import ./tally { Tally }

pub data Count { odds: Odds, expected_bits: Fraction }

type Counter { program: read Program, budget: Budget, tally: Tally }

// Some inputs that have reached the instruction `at` in the same state.
data Path { at: Size, state: State, chance: Fraction }

// Paths wait at each draw until all the earlier instructions are done, so that equal states can
// merge before they branch again.
type Run { waiting: List<Map<State, Fraction>>, expected_bits: Fraction = Fraction(zero) }

pub fn count(program: Program, take budget: Budget) -> Count {
  var counter = Counter { program, budget, tally: Tally(program.outcomes.span()) }
  expected_bits =
    counter.run(Path { at: 0, state: State(program.slot_count), chance: Fraction(one) })
  Count { odds: counter.tally.odds(), expected_bits }
}

fn Counter.run(edit self, take start: Path) -> Fraction {
  var run = Run { waiting: List.filled(@program.code.size, Map()) }
  @follow(start, edit run)
  for at, instruction in @program.code {
    for (state, chance) in replace(edit run.waiting[at], Map()).into_list() {
      :draw(target, width) = instruction.action else panic("paths only wait at a draw")
      @draw(Path { at, state, chance }, target, width, edit run) catch e {
        fail e.at(instruction.line)
      }
    }
  }

  run.expected_bits
}

fn Counter.draw(edit self, path: Path, target: Slot, width: Size, edit run: Run) {
  inputs = power_of_two(width)
  @budget.foresee(inputs)
  run.expected_bits = run.expected_bits.add(path.chance.times(Number(width)))
  chance = path.chance.mul(Fraction(one, inputs))
  var input = zero
  while input.is_below(inputs) {
    @budget.spend(path.state.steps())
    var next = Path { at: path.at + 1, state: path.state, chance }
    next.state.set(target, input)
    @follow(next, edit run)
    input = input.next()
  }
}

// Takes a path as far as the next draw, or to its result.
fn Counter.follow(edit self, take path: Path, edit run: Run) {
  loop {
    line = @program.code[path.at].line
    next = @step(edit path, edit run) catch e { fail e.at(line) }
    path.at = next else return
  }
}

// Carries out one instruction. Returns the next one, or none if the path has been handed over.
fn Counter.step(edit self, edit path: Path, edit run: Run) -> Size? {
  @budget.spend(1)
  match @program.code[path.at].action {
    :set(target, operand) => path.state.set(target, path.state.get(operand))
    :compute(target, operator, left, right) => {
      value = operator.apply(path.state.get(left), path.state.get(right))
      @budget.spend(arithmetic_steps(value))
      path.state.set(target, value)
    }
    :jump(to) => return to
    :jump_if_zero(operand, to) => if path.state.get(operand).is_zero() { return to }
    :draw(_, _) => {
      path.state.forget(@program.live[path.at])
      @merge(edit run.waiting[path.at], path)
      return none
    }
    :finish(operand) => {
      result = path.state.get(operand)
      declared = @program.outcomes.span()
      if not declared.has(result) {
        fail mistake(
          "this can return {result}, but the results are {declared.first} to {declared.last()}"
        )
      }

      path.state.set(result_slot, result)
      return @program.code.size - 1
    }
    :end_without_result => fail mistake("the recipe can end without returning a result")
    :record => {
      @tally.add(Span.only(path.state.get(:slot(result_slot))), path.chance, edit @budget)
      return none
    }
  }

  path.at + 1
}

fn Counter.merge(edit self, edit states: Map<State, Fraction>, path: Path) {
  @budget.spend(path.state.steps() + arithmetic_steps(path.chance.denominator))
  if edit states.get(path.state) is some(known) {
    known = known.add(path.chance)
  } else {
    @budget.spend(keeping_steps)
    states[path.state] = path.chance
  }
}
