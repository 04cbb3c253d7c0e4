// Compares the counter with a slow model, which runs a made-up recipe of one loop on every string
// of bits. The model has its own syntax tree and its own arithmetic, and calls none of the
// program's code.
import random
import ../counter { Count, Method }
import ../fraction { Fraction }
import ../helpers { counted, from_i128 }
import ../refusal { Refusal }

const max_steps = 5_000_000

type Calculation = x | y | shared | constant(Int) | operation(Text, Calculation, Calculation)

// The recipe draws x and y, sets `shared`, and rejects on `rejection`. If `draws_y_once`, y is
// drawn before the loop, which is then a capped one.
data LoopRecipe {
  x_bits: Size,
  y_bits: Size,
  draws_y_once: Bool,
  tries: Size?,
  shared: Calculation,
  rejection: Calculation,
  result: Calculation,
  fallback: Calculation,
}

fn Calculation.text(self) -> Text {
  match self {
    :x => "x"
    :y => "y"
    :shared => "v"
    :constant(n) => "({n})"
    :operation(symbol, left, right) => "({left.text()} {symbol} {right.text()})"
  }
}

fn LoopRecipe.source(self, first: i128, last: i128) -> Text {
  draw_y = "y = bits({@y_bits})"
  attempt = """
    \{
      x = bits({@x_bits}); {if @draws_y_once { "" } else { draw_y }}
      v = {@shared.text()}
      reject if {@rejection.text()}
    }
    """
  retry = if @tries is some(tries) {
    "try {tries} times {attempt} fallback \{ return {@fallback.text()} }"
  } else {
    "try forever {attempt}"
  }

  before = if @draws_y_once { draw_y } else { "" }
  "results {first} to {last}\n{before}\n{retry}\nreturn {@result.text()}"
}

// Returns none if the calculation goes wrong.
fn Calculation.value(self, x: i128, y: i128, shared: i128) -> i128? {
  match self {
    :x => x
    :y => y
    :shared => shared
    :constant(n) => n
    :operation(symbol, left, right) => {
      a = try left.value(x, y, shared)
      if symbol == "and" and a == 0 { return 0 }
      if symbol == "or" and a != 0 { return 1 }
      operate(symbol, a, try right.value(x, y, shared))
    }
  }
}

fn operate(symbol: Str, a: i128, b: i128) -> i128? {
  if symbol is "/" | "%" and (a < 0 or b <= 0) { return none }
  match symbol {
    "+" => a + b
    "-" => a - b
    "*" => a * b
    "/" => a / b
    "%" => a % b
    "&" => a & b
    "|" => a | b
    "xor" => a ^ b
    "<<" => a * (1 << Int(b))
    ">>" => a >> Int(b)
    "<" => Int(a < b)
    "<=" => Int(a <= b)
    ">" => Int(a > b)
    ">=" => Int(a >= b)
    "==" => Int(a == b)
    "!=" => Int(a != b)
    "and" | "or" => Int(b != 0)
    else => panic("no such operator")
  }
}

// How many strings of bits gave each result, and how many bits were read for all of them.
data Census { inputs: Map<i128, Int> = Map(), bits_read: Int = 0 }

// Returns none if the recipe goes wrong on some input, or never ends. An uncapped loop gets one
// attempt, and the strings that it rejects give no result.
fn LoopRecipe.run_on_every_input(self) -> Census? {
  tries = @tries else 1
  length = tries * @x_bits + (if @draws_y_once { 1 } else { tries }) * @y_bits
  var census = Census {}
  for string in 0..(1 << length) {
    var used = 0, y = 0
    for attempt in 1..=tries {
      x = (string >> used) % (1 << @x_bits)
      used += @x_bits
      if attempt == 1 or not @draws_y_once {
        y = (string >> used) % (1 << @y_bits)
        used += @y_bits
      }

      shared = try @shared.value(x, y, 0)
      if try @rejection.value(x, y, shared) == 0 {
        census.inputs.increment(try @result.value(x, y, shared))
        break
      }

      if attempt == @tries { census.inputs.increment(try @fallback.value(x, y, shared)) }
    }

    census.bits_read += used
  }

  if census.inputs.is_empty() { none } else { census }
}

fn pick(edit rng: random.Rng, symbols: Str) -> Text {
  rng.choice(symbols.words().list()) else panic("there are symbols")
}

fn some_constant(edit rng: random.Rng) -> Calculation {
  :constant(match rng.below(8) {
    0 => 1 << rng.below(10)
    1 => (2 << rng.below(9)) - 1
    2 | 3 => rng.between(1, 600)
    4 => rng.between(1, 60)
    else => rng.between(1, 12)
  })
}

// Most operations have a constant on their right, as in real recipes.
fn some_calculation(edit rng: random.Rng, depth: Int, leaves: [Calculation]) -> Calculation {
  if depth == 0 or rng.below(8) == 0 { return leaves[rng.below(leaves.size)] }
  left = some_calculation(edit rng, depth - 1, leaves)
  match rng.below(16) {
    0..=6 => :operation(pick(edit rng, "* * / / % % % & + -"), left, some_constant(edit rng))
    7 | 8 => :operation(pick(edit rng, ">> >> <<"), left, :constant(rng.below(9)))
    9 => :operation(pick(edit rng, "& | xor * +"), left, :constant(rng.between(-40, 40)))
    10 => :operation(pick(edit rng, "- - & | / %"), some_constant(edit rng), left)
    11 => {
      high = Calculation.operation("<<", left, :constant(rng.between(1, 5)))
      :operation(pick(edit rng, "| + xor"), high, some_calculation(edit rng, depth - 1, leaves))
    }
    else => {
      symbol = pick(edit rng, "+ + + - - * & | xor < %")
      :operation(symbol, left, some_calculation(edit rng, depth - 1, leaves))
    }
  }
}

fn some_condition(edit rng: random.Rng, leaves: [Calculation]) -> Calculation {
  if rng.below(8) == 0 { return :constant(0) }
  if rng.below(5) == 0 {
    left = some_condition(edit rng, leaves)
    return :operation(pick(edit rng, "and or"), left, some_condition(edit rng, leaves))
  }

  left = some_calculation(edit rng, rng.below(3), leaves)
  right = if rng.below(5) == 0 {
    some_calculation(edit rng, 1, leaves)
  } else {
    some_constant(edit rng)
  }

  :operation(pick(edit rng, "< < < <= > >= == !="), left, right)
}

fn some_loop_recipe(seed: Int) -> LoopRecipe {
  var rng = random.new(seed)
  tries: Size? = if rng.below(2) == 0 { none } else { rng.between(1, 3) }
  room = 10 / (tries else 1)
  y_bits = if rng.below(2) == 0 { 0 } else { rng.below(room / 2 + 1) }
  draws: List<Calculation> = if y_bits == 0 { [:x] } else { [:x, :y] }
  leaves: List<Calculation> = draws + [:shared, :shared]
  LoopRecipe {
    x_bits: room - y_bits - rng.below(2),
    y_bits,
    draws_y_once: tries is not none and rng.below(3) == 0,
    tries,
    shared: some_calculation(edit rng, rng.between(1, 2), draws),
    rejection: some_condition(edit rng, leaves),
    result: some_calculation(edit rng, rng.between(1, 2), leaves),
    fallback: some_calculation(edit rng, rng.below(3), leaves),
  }
}

fn Fraction.equals(self, numerator: i128, denominator: i128) -> Bool {
  @numerator.mul(from_i128(denominator)) == @denominator.mul(from_i128(numerator))
}

fn check_against_census(count: Count, model: Census, first: i128, last: i128) {
  odds = count.odds
  total = model.inputs.values().sum()
  expect count.expected_bits.equals(model.bits_read, total)
  for result, inputs in model.inputs {
    expect Fraction(odds.weight_of(from_i128(result)), odds.total).equals(inputs, total)
  }

  size = last - first + 1
  missing = size - model.inputs.size
  var gaps = missing * total
  for _, inputs in model.inputs { gaps += (inputs * size - total).abs() }
  expect odds.distance().equals(gaps, 2 * size * total)
  expect odds.is_uniform() == (missing == 0 and Set.of(model.inputs.values()).size == 1)

  most = model.inputs.values().max() else 0
  least = if missing > 0 { 0 } else { model.inputs.values().min() else 0 }
  match odds.ratio() {
    :finite(ratio) => expect ratio.equals(most, least)
    :infinite => expect least == 0
  }

  for (weight, inputs) in [(odds.highest_weight(), most), (odds.lowest_weight(), least)] {
    expect Fraction(weight, odds.total).equals(inputs, total)
    tied = model.inputs.filter((_, each) => each == inputs).keys().sorted()
    expect odds.count_with(weight) == from_i128(if inputs == 0 { missing } else { tied.size })
    examples = if inputs == 0 {
      first_missing(model, first, last)
    } else {
      copy tied.first_items(4)
    }

    expect odds.first_with(weight, 4) == examples.map(from_i128)
  }
}

fn first_missing(model: Census, first: i128, last: i128) -> List<i128> {
  var found = List<i128>(), result = first
  while found.size < 4 and result <= last {
    if not model.inputs.has(result) { found.push(result) }
    result += 1
  }

  found
}

fn check_loop_recipe(recipe: LoopRecipe, method: Method) {
  model = recipe.run_on_every_input() else {
    any_result = recipe.source(-(i128(1) << 120), i128(1) << 120)
    expect counted(any_result, method, max_steps) fails Refusal { cause: :mistake, .. }
    return
  }

  first = model.inputs.keys().min() else 0
  last = model.inputs.keys().max() else 0
  check_against_census(counted(recipe.source(first, last), method, max_steps), model, first, last)
  if first < last {
    for too_narrow in [recipe.source(first + 1, last), recipe.source(first, last - 1)] {
      expect counted(too_narrow, method, max_steps) fails Refusal { cause: :mistake, .. }
    }
  }
}

test "counts agree with running every input" (seed: Int, method: Method) {
  set_time_limit(120s)
  check_loop_recipe(some_loop_recipe(seed), method)
}

test "counts agree with running every input on a fixed thousand recipes" (method: Method) {
  set_time_limit(120s)
  hundred = each(0..10)
  for seed in hundred * 100..(hundred + 1) * 100 {
    check_loop_recipe(some_loop_recipe(seed), method)
  }
}
