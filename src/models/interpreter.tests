// A slow model of the whole notation, which follows every way that a recipe's draws can fall. It
// calls none of the program's code, and doesn't take a loop's attempts to be independent.
import big { Integer }
import ./rational { Rational, divided, rounded_up, two_to, whole }
import ./syntax { Formula, Sketch, Step, WideDraw, literal }

// Some input gets no result.
pub type Fault {}

// A few recipes with loops in loops have too many worlds for a test to wait for.
pub type TooLong {}

const max_steps = 10_000

// The chance of each outcome. A number is a list of one, and a shuffle's outcome is its order.
pub data Answer { chances: Map<List<Int>, Rational>, expected_bits: Rational }

type Status = running | rejected | returned(Int)

// The variables are in the order of their names.
data World { variables: List<(Text, Integer)> = [], items: List<Int>, status: Status = :running }

type Worlds = Map<World, Rational>

type Interpreter { expected_bits: Rational = Rational(whole(0)), steps_taken: Int = 0 }

pub fn interpret(sketch: Sketch) -> Answer {
  var interpreter = Interpreter {}, chances = Map<List<Int>, Rational>()
  start = World { items: List.filled_by(sketch.item_count, item => item) }
  for world, chance in interpreter.block(sketch.steps, only(start, Rational(whole(1)))) {
    outcome: List<Int> = if world.status is :returned(result) { [result] } else { world.items }
    if outcome.is_empty() { fail Fault {} }
    add(edit chances, outcome, chance)
  }

  Answer { chances, expected_bits: interpreter.expected_bits }
}

fn only(world: World, chance: Rational) -> Worlds { Map.of_pairs([(world, chance)]) }

fn add<K: Key + Copy>(edit chances: Map<K, Rational>, take key: K, chance: Rational) {
  sum = if chances.get(key) is some(known) { known.add(chance) } else { chance }
  chances[key] = sum
}

fn World.with_variable(self, name: Str, value: Integer?) -> World {
  var variables = @variables.filter(variable => variable.0 != name)
  if value is some(n) { variables.push((name, n)) }
  World { ..self, variables: variables.sorted_by(variable => variable.0[..]) }
}

fn World.get(self, name: Str) -> Integer? { @variables.first_where(known => known.0 == name)?.1 }

fn Interpreter.block(edit self, steps: [Step], take worlds: Worlds) -> Worlds {
  for step in steps {
    var next = Worlds()
    for world, chance in worlds {
      if world.status is :running {
        for after, share in @step(step, world, chance) { add(edit next, after, share) }
      } else {
        add(edit next, world, chance)
      }
    }

    worlds = next
  }

  worlds
}

fn Interpreter.step(edit self, step: Step, world: World, chance: Rational) -> Worlds {
  @steps_taken += 1
  if @steps_taken > max_steps { fail TooLong {} }
  var next = Worlds()
  match step {
    :assign(name, value) => for n, share in @values(value, world, chance) {
      add(edit next, world.with_variable(name, n), share)
    }
    :branch(condition, then, otherwise) => for n, share in @truths(condition, world, chance) {
      taken = @block(if n.is_zero() { otherwise } else { then }, only(world, share))
      for after, part in taken { add(edit next, after, part) }
    }
    :repeat(name, first, last, is_downward, body) => {
      next = only(world, chance)
      for pass in 0..=(if is_downward { first - last } else { last - first }) {
        counter = literal(if is_downward { first - pass } else { first + pass })
        next = @block([Step.assign(name, counter)] + body, next)
      }
    }
    :retry(some(tries), attempt, fallback) =>
      return @capped(tries, attempt, fallback, world, chance)
    :retry(none, attempt, _) => return @uncapped(attempt, world, chance)
    :reject(some(condition)) => return @step(:branch(condition, [:reject(none)], []), world, chance)
    :reject(none) => return only(World { ..world, status: :rejected }, chance)
    :swap(left, right) => for a, share in @values(left, world, chance) {
      for b, part in @values(right, world, share) {
        var after = copy world
        after.items.swap(position(a, world), position(b, world))
        add(edit next, after, part)
      }
    }
    :finish(result) => for n, share in @values(result, world, chance) {
      status = Status.returned(n.to_int() else panic("a test's results are small"))
      add(edit next, World { items: [], status }, share)
    }
  }

  next
}

fn position(n: Integer, world: World) -> Size {
  if n.to_int() is some(at) and 0 <= at < world.items.size { return at }
  fail Fault {}
}

// Makes one attempt in each of `trying`, and leaves there the worlds that it rejects.
fn Interpreter.attempt(edit self, steps: [Step], edit trying: Worlds, edit accepted: Worlds) {
  for after, chance in @block(steps, replace(edit trying, Worlds())) {
    if after.status is :rejected {
      add(edit trying, World { ..after, status: :running }, chance)
    } else {
      add(edit accepted, after, chance)
    }
  }
}

// Every try is made, in whatever world the last one left.
fn Interpreter.capped(
  edit self,
  tries: Size,
  steps: [Step],
  fallback: [Step],
  world: World,
  chance: Rational,
) -> Worlds {
  var trying = only(world, chance), done = Worlds()
  for _ in 0..tries { @attempt(steps, edit trying, edit done) }
  for after, share in @block(fallback, trying) { add(edit done, after, share) }
  done
}

// A trial shows which variables a rejected attempt can change, and those are erased. Reading one is
// then a fault, so if there's none, every attempt has the same odds.
fn Interpreter.uncapped(edit self, steps: [Step], world: World, chance: Rational) -> Worlds {
  var rejected = only(world, Rational(whole(1))), accepted = Worlds()
  var start = copy world, bits_before = copy @expected_bits
  @attempt(steps, edit rejected, edit accepted)
  @expected_bits = bits_before
  for after, _ in rejected {
    if after.items != world.items { fail Fault {} }
    for (name, n) in world.variables {
      if after.get(name) != n { start = start.with_variable(name, none) }
    }
  }

  var passing = Rational(whole(0))
  for _, share in accepted { passing = passing.add(share) }
  if accepted.is_empty() { fail Fault {} }

  // There are 1 / passing attempts on average.
  var trying = only(start, chance.div(passing)), done = Worlds()
  @attempt(steps, edit trying, edit done)
  done
}

fn Interpreter.truths(
  edit self,
  formula: Formula,
  world: World,
  chance: Rational,
) -> Map<Integer, Rational> {
  @values(:binary("!=", formula, literal(0)), world, chance)
}

// Shares out `chance` among the values that the formula can have.
fn Interpreter.values(
  edit self,
  formula: Formula,
  world: World,
  chance: Rational,
) -> Map<Integer, Rational> {
  var found = Map<Integer, Rational>()
  match formula {
    :literal(n) => add(edit found, n, chance)
    :name(name) => add(edit found, world.get(name) else fail Fault {}, chance)
    :draw(width) => {
      @expected_bits = @expected_bits.add(chance.mul(Rational(whole(width))))
      share = chance.div(Rational(two_to(width)))
      for n in 0..(1 << width) { add(edit found, whole(n), share) }
    }
    :wide(draw) => {
      @expected_bits = @expected_bits.add(chance.mul(Rational(whole(draw.width))))
      for n in 0..draw.bound {
        share = Rational(inputs_behind(draw, n), two_to(draw.width))
        if not share.numerator.is_zero() { add(edit found, whole(n), chance.mul(share)) }
      }
    }
    :cast(width, inner) => for n, share in @values(inner, world, chance) {
      add(edit found, divided(n, two_to(width)).1, share)
    }
    :unary(symbol, inner) => for n, share in @values(inner, world, chance) {
      value = match symbol {
        "-" => n.neg()
        "~" => n.bit_not()
        else => truth(n.is_zero())
      }

      add(edit found, value, share)
    }
    :binary(symbol, left, right) => for a, share in @values(left, world, chance) {
      if symbol == if a.is_zero() { "and" } else { "or" } {
        add(edit found, truth(not a.is_zero()), share)
        continue
      }

      for b, part in @values(right, world, share) { add(edit found, operate(symbol, a, b), part) }
    }
  }

  found
}

fn inputs_behind(draw: WideDraw, n: Int) -> Integer {
  (all, bound) = (two_to(draw.width), whole(draw.bound))
  match draw.reduction {
    :remainder => rounded_up(all.sub_int(n), bound)
    :product => rounded_up(all.mul_int(n + 1), bound).sub(rounded_up(all.mul_int(n), bound))
    :quotient => {
      each = rounded_up(all, bound)
      if n < draw.bound - 1 { each } else { all.sub(each.mul_int(n)) }
    }
    :middle_bits => {
      mask = draw.bound - 1
      if (n & mask) == n { two_to(draw.width - mask.count_ones()) } else { whole(0) }
    }
  }
}

fn truth(holds: Bool) -> Integer { whole(Int(holds)) }

pub fn operate(symbol: Str, a: Integer, b: Integer) -> Integer {
  if symbol is "/" | "%" and (a.negative or b.sign() <= 0) { fail Fault {} }
  if symbol is "<<" | ">>" | "**" and b.negative { fail Fault {} }
  match symbol {
    "+" => a.add(b)
    "-" => a.sub(b)
    "*" => a.mul(b)
    "/" => divided(a, b).0
    "%" => divided(a, b).1
    "&" => a.bit_and(b)
    "|" => a.bit_or(b)
    "xor" => a.bit_xor(b)
    "<<" => a.shl(small(b))
    ">>" => divided(a, two_to(small(b))).0
    "**" => a.pow(small(b))
    "<" => truth(a.compare(b) < 0)
    "<=" => truth(a.compare(b) <= 0)
    ">" => truth(a.compare(b) > 0)
    ">=" => truth(a.compare(b) >= 0)
    "==" => truth(a == b)
    "!=" => truth(a != b)
    "and" | "or" => truth(not b.is_zero())
    else => panic("no such operator")
  }
}

fn small(n: Integer) -> Size {
  n.to_int() else panic("a test's shifts and powers are small")
}

fn described(steps: [Step]) -> Text {
  answer = interpret(Sketch { steps: copy steps }) catch Fault {} { return "a fault" }
  chances = answer.chances.keys().sorted().map(result => "{answer.chances[result]}")
  "{chances.join(" ")}, from {answer.expected_bits} bits"
}

test "the model gives answers that were worked out by hand" {
  x = Formula.name("x")
  die: List<Step> = [:assign("x", :draw(2)), :reject(Formula.binary("==", x, literal(3)))]
  expect described([:retry(none, die, []), :finish(x)]) == "1/3 1/3 1/3, from 8/3 bits"
  expect described([:retry(2, die, [:finish(literal(0))]), :finish(x)])
    == "3/8 5/16 5/16, from 5/2 bits"
  expect described([:finish(:binary("/", literal(1), :draw(1)))]) == "a fault"
}

test "the model sees what one attempt leaves for the next" {
  n = Formula.name("n")
  counting: List<Step> = [:assign("n", :binary("+", n, literal(1))), :reject(Formula.draw(1))]
  expect described([:assign("n", literal(0)), :retry(3, counting, []), :finish(n)])
    == "1/2 1/4 1/4, from 7/4 bits"
  expect described([:assign("n", literal(0)), :retry(none, counting, []), :finish(n)]) == "a fault"
}
