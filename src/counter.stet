// Runs a program on all of its inputs, and counts how many lead to each result.
import ./budget { Budget, arithmetic_steps, keeping_steps }
import ./fraction { Fraction, least_common_multiple }
import ./intervals
import ./number { Number, one, power_of_two, zero }
import ./odds { Odds }
import ./outcomes
import ./program { Program, Retry, Slot, result_slot }
import ./refusal { Refusal, mistake }
import ./retry
import ./region { Region }
import ./span { Span }
import ./split { Split }
import ./spread
import ./state { State }
import ./tally { Tally }
import ./value { Axis, Value }

pub table Method | title: Str {
  enumeration    | "enumeration"
  intervals      | "interval arithmetic"
}

pub fn Method.other(self) -> Method {
  if self is :enumeration { :intervals } else { :enumeration }
}

// Paths that wait are split until they could merge, unless that takes more parts than this.
const max_settling_parts = 256

pub data Count { odds: Odds, expected_bits: Fraction, method: Method }

// Is shown the budget as a count goes on, and may stop that count by failing.
pub trait Watcher {
  type Failure
  watch(edit self, budget: Budget) fails Self.Failure
}

type Unwatched {}

Unwatched is Watcher {
  fn watch(edit self, _budget: Budget) fails nothing {}
}

type Counter<W: Watcher> {
  program: read Program,
  method: Method,
  budget: Budget,
  tally: Tally,
  watcher: W,
}

// The inputs of a state, which have reached the instruction `at`. Each one of them has this chance.
data Path { at: Size, state: State, chance: Fraction }

// What's left to follow. Cases are made one at a time, since there can be millions of them.
type Pending = path(Path) | cases(Path, Axis, left: Span)

// A run through the whole program, or through one attempt of a loop. Paths wait at each draw and
// loop until all the earlier instructions are done, so that equal states can merge before they
// branch again. Those that get to `until` or beyond are left waiting when the run ends.
type Run {
  until: Size,
  waiting: Map<Size, Map<State, Fraction>> = Map(),
  expected_bits: Fraction = Fraction(zero),
}

// The ways out of a whole retry loop, for a path that enters it with a chance of 1.
data Exits { paths: List<Path>, expected_bits: Fraction }

pub fn count(program: Program, method: Method, take budget: Budget) -> Count uses nothing {
  count_watched(program, method, budget, Unwatched {})
}

pub fn count_watched<W: Watcher>(
  program: Program,
  method: Method,
  take budget: Budget,
  take watcher: W,
) -> Count {
  var counter = Counter { program, method, budget, tally: Tally(program.outcomes.span()), watcher }
  run = counter.run(0, program.code.size, State(program.slot_count, program.outcomes.item_count()))
  odds = (take counter.tally).odds(edit counter.budget)
  Count { odds, expected_bits: run.expected_bits, method }
}

fn Counter.run(edit self, from: Size, until: Size, take start: State) -> Run {
  var run = Run { until }
  @budget.spend(until - from)
  @follow(:path(Path { at: from, state: start, chance: Fraction(one) }), edit run)
  for at in from..until {
    states = run.waiting.swap_remove(at) else continue
    @resume(at, states, edit run) catch Refusal(e) { fail e.at(@program.code[at].line) }
  }

  run
}

fn Counter.resume(edit self, at: Size, take states: Map<State, Fraction>, edit run: Run) {
  match @program.code[at].action {
    :draw(target, width) => for (state, chance) in states.into_list() {
      @draw(Path { at, state, chance }, target, width, edit run)
    }
    :retry(loop_shape) => @retry(at, loop_shape, states, edit run)
    else => panic("paths only wait at a draw or a loop")
  }
}

// The loop is worked out once for all the states that agree on what its attempts read.
fn Counter.retry(
  edit self,
  at: Size,
  shape: Retry,
  take states: Map<State, Fraction>,
  edit run: Run,
) {
  var known = Map<State, Exits>()
  for (state, chance) in states.into_list() {
    start = state.only(@program.read_by_attempt[at])
    if not known.has(start) { known.put(start, @exits(at, shape, start)) }
    exits = known[start]
    @add_bits(edit run, state, chance.mul(exits.expected_bits))
    for exit in exits.paths {
      var next = Path { at: exit.at, state, chance: chance.mul(exit.chance) }
      next.state.region.adopt(exit.state.region)
      @budget.spend(next.state.steps() + arithmetic_steps(next.chance.denominator))
      @follow(:path(next), edit run)
    }
  }
}

fn Counter.exits(edit self, at: Size, shape: Retry, take start: State) -> Exits {
  attempt = @run(at + 1, shape.until, start)
  var inputs = one, rejected = zero
  for _, states in attempt.waiting {
    for _, chance in states { inputs = least_common_multiple(inputs, chance.denominator) }
  }

  if attempt.waiting.get(shape.fallback) is some(states) {
    for state, chance in states {
      rejected = rejected.add(chance.out_of(inputs).mul(state.region.input_count()))
    }
  }

  scales = retry.scales(inputs, rejected, shape.tries)
  var paths = List<Path>()
  for exit, states in attempt.waiting {
    scale = if exit == shape.fallback { scales.fallback } else { scales.accepted }
    if scale.is_zero() { continue }
    for state, chance in states {
      @budget.spend(keeping_steps + arithmetic_steps(scales.total))
      weight = chance.out_of(inputs).mul(scale)
      paths.push(Path { at: exit, state, chance: Fraction(weight, scales.total) })
    }
  }

  expected_attempts = Fraction(scales.accepted.mul(inputs), scales.total)
  Exits { paths, expected_bits: attempt.expected_bits.mul(expected_attempts) }
}

fn Counter.draw(edit self, take path: Path, target: Slot, width: Size, edit run: Run) {
  @add_bits(edit run, path.state, path.chance.times(Number(width)))
  inputs = Span(zero, power_of_two(width))
  drawn = path.state.region.draw(inputs)
  path.state.region.set(target, drawn)
  path.chance = path.chance.mul(Fraction(one, inputs.end))
  path.at += 1
  match @method {
    :enumeration => @follow(@cases(path, drawn.terms[0].axis), edit run)
    :intervals => @follow(:path(path), edit run)
  }
}

fn Counter.add_bits(edit self, edit run: Run, state: State, for_each_input: Fraction) {
  run.expected_bits = run.expected_bits.add(for_each_input.times(state.region.input_count()))
  @budget.spend(arithmetic_steps(run.expected_bits.denominator))
}

fn Counter.cases(self, take path: Path, axis: Axis) -> Pending {
  range = path.state.region.range(axis)
  @budget.foresee(range.size())
  :cases(path, axis, range)
}

// Takes every part of a path as far as its next place to wait, or to its result.
fn Counter.follow(edit self, take first: Pending, edit run: Run) {
  var pending: List<Pending> = [first]
  while @next_path(edit pending) is some(taken) {
    @watcher.watch(@budget)
    var path = taken
    loop {
      line = @program.code[path.at].line
      next = @step_or_split(edit path, edit pending, edit run) catch e { fail e.at(line) }
      path.at = next else break
    }
  }
}

fn Counter.next_path(edit self, edit pending: List<Pending>) -> Path? {
  loop {
    if edit pending.last() is some(:cases(path, axis, left)) and not left.is_empty() {
      @budget.spend(path.state.steps())
      part = path.state.region.fixed(axis, left.first)
      left.first = left.first.next()
      if part is some(region) { return path.narrowed(region) }
    } else if try pending.pop() is :path(path) {
      return path
    }
  }
}

fn Path.narrowed(self, take region: Region) -> Path {
  Path { at: @at, state: State { region, items: @state.items }, chance: @chance }
}

// Returns the next instruction, or none if the path has been handed over.
fn Counter.step_or_split(
  edit self,
  edit path: Path,
  edit pending: List<Pending>,
  edit run: Run,
) -> Size? {
  next = try (@step(edit path, edit run) catch Split(split) {
    @split(path, split, edit pending)
    return none
  })

  // The fewer values depend on a source, the more freely it can be split.
  if not path.state.region.sources.is_empty() { path.forget(@program.live[next]) }
  next
}

fn Path.forget(edit self, live: [Bool]) {
  merged = @state.region.forget(live)
  if merged != one { @chance = @chance.times(merged) }
}

fn Counter.split(edit self, path: Path, split: Split, edit pending: List<Pending>) {
  region = path.state.region
  parts: List<Region> = match split {
    :cases(axis) => return pending.push(@cases(path, axis))
    :cut(axis, at) => region.cut(axis, at)
    :divide(source, division) => [region.divided(source, division)]
    :unzip(source) => region.unzipped(source)
    :join(high, low) => [region.joined(high, low)]
  }

  for part in parts.reversed() {
    @budget.spend(2 * part.steps())
    pending.push(:path(path.narrowed(part)))
  }
}

// Carries out one instruction, or else fails with a Split and leaves the path's meaning as it was.
fn Counter.step(edit self, edit path: Path, edit run: Run) -> Size? {
  @budget.spend(path.state.region.operation_steps())
  if path.at >= run.until { return @wait(edit path, edit run) }
  edit state = path.state
  match @program.code[path.at].action {
    :set(target, operand) => state.region.set(target, state.get(operand))
    :compute(target, operator, left, right) => {
      (first, second) = (state.get(left), state.get(right))
      @budget.spend(intervals.steps(operator, first, second))
      value = intervals.apply(state.region, operator, first, second)
      @budget.spend(value.steps())
      state.region.set(target, value)
    }
    :jump(to) => return to
    :jump_if_zero(operand, to) => if intervals.is_equal(
      state.region,
      state.get(operand),
      Value(zero),
    ) {
      return to
    }
    :draw(_, _) => return @wait(edit path, edit run)
    :retry(_) => {
      // An attempt is worked out on its own, so it can't share a source with what came before.
      for slot in @program.read_by_attempt[path.at] {
        _ = intervals.constant(state.region, state.get(:slot(slot)))
      }

      return @wait(edit path, edit run)
    }
    :swap(left, right) => state.swap(state.get(left), state.get(right))
    :finish(operand) => {
      result = state.get(operand)
      check_declared(state.region, result, @program.outcomes.span())
      state.region.set(result_slot, result)
      return @program.code.size - 1
    }
    :end_without_result => fail mistake("the recipe can end without returning a result")
    :record(slot) => {
      path.forget(@program.live[path.at])
      @record(path, slot)
      return none
    }
  }

  path.at + 1
}

fn check_declared(region: Region, result: Value, declared: Span) {
  (first, last) = (declared.first, declared.last())
  if intervals.is_below(region, result, Value(first))
      or intervals.is_below(region, Value(last), result) {
    fail mistake("this can return {region.example(result)}, but the results are {first} to {last}")
  }
}

fn Counter.record(edit self, path: Path, slot: Slot?) {
  result = if slot is some(s) {
    path.state.get(:slot(s))
  } else {
    @budget.spend(outcomes.ranking_steps(path.state.items.size))
    Value(outcomes.rank_of(path.state.items))
  }

  @budget.spend(path.state.steps())
  for layer in spread.spread(path.state.region, result) {
    @tally.add(layer.members, path.chance.times(layer.inputs), edit @budget)
  }
}

fn Counter.wait(edit self, edit path: Path, edit run: Run) -> Size? {
  path.forget(@program.live[path.at])
  @budget.spend(path.state.steps())

  // A sum of many small draws only merges with its equals once it's a plain number.
  region = path.state.region
  for held in region.values {
    if held is some(value) and value.terms.size > 1 {
      settling = split.to_untangle(region, value)
      if not Number(max_settling_parts).is_below(settling.part_count(region)) { fail settling }
    }
  }

  edit waiting = run.waiting.get_or_insert(path.at, Map())
  @budget.accumulate(edit waiting, path.state, path.chance, path.state.keeping_steps())
  none
}
