// Makes up recipes that use all of the notation. Unless it's careless, each follows the rules for
// variables and swaps, though it may go wrong on some input.
import random
import ./syntax { Formula, Reduction, Sketch, Step, WideDraw, literal }

// What may be written at some place in a recipe.
data Scope {
  readable: List<Text> = [],
  writable: List<Text> = [],
  depth: Int = 0,
  can_reject: Bool = false,
  can_swap: Bool = true,
}

pub type Style =
  | narrow
  | wide      // Most draws are of 32 to 256 bits.
  | careless  // An attempt may swap, or set the variables from before its loop.

// `room` is how many more bits of randomness the variables may get, which keeps the model quick.
type Generator { rng: random.Rng, style: Style, item_count: Size = 0, room: Int = 15 }

const max_depth_of_blocks = 3

pub fn some_sketch(seed: Int, style: Style) -> Sketch {
  var generator = Generator { rng: random.new(seed), style }
  if generator.one_in(4) { generator.item_count = generator.rng.between(2, 4) }
  (start, scope) = generator.opening(Scope {})
  var steps = start + generator.block(scope, 3)
  steps.push(if generator.item_count > 0 { generator.swap(scope) } else { generator.finish(scope) })
  Sketch { item_count: generator.item_count, steps }
}

fn Generator.one_in(edit self, n: Int) -> Bool { @rng.below(n) == 0 }

fn Generator.pick(edit self, symbols: Str) -> Text { @name(symbols.words().map(word => "{word}")) }

fn Generator.name(edit self, names: [Text]) -> Text { names[@rng.below(names.size)] }

fn Generator.number(edit self, low: Int, high: Int) -> Formula { literal(@rng.between(low, high)) }

// The recipe and each attempt start by setting two variables of their own. Loops at the same depth
// use the same two.
fn Generator.opening(edit self, outer: Scope) -> (List<Step>, Scope) {
  own: List<Text> = ["x{outer.depth}", "y{outer.depth}"]
  first = Step.assign(own[0], @draw())
  second = @formula(Scope { ..outer, readable: outer.readable + own[..1] }, 1)
  scope = Scope { ..outer, readable: outer.readable + own, writable: own }
  ([first, :assign(own[1], second)], scope)
}

fn Generator.block(edit self, scope: Scope, most_parts: Int) -> List<Step> {
  var steps = List<Step>()
  for _ in 0..@rng.between(most_parts / 2, most_parts) { steps.append(@part(scope)) }
  steps
}

fn Generator.part(edit self, scope: Scope) -> List<Step> {
  inner = Scope { ..scope, depth: scope.depth + 1 }
  choice = @rng.below(if scope.depth < max_depth_of_blocks { 12 } else { 5 })
  match choice {
    0 if scope.can_reject => [:reject(@condition(scope))]
    1 if @item_count == 0 => [:branch(@condition(scope), [@finish(scope)], [])]
    1 | 2 if @item_count > 0 and scope.can_swap => [@swap(scope)]
    5 | 6 => [:branch(@condition(scope), @block(inner, 2), @block(inner, 1))]
    7 => {
      name = "i{scope.depth}"
      room = @room
      @room = room / 3  // The body may run three times.
      body = @block(Scope { ..inner, readable: scope.readable + [name] }, 2)
      @room = room - 2 * (room / 3 - @room)
      (first, last) = (@rng.between(0, 2), @rng.between(0, 2))
      [:repeat(name, first, last, (last < first) != @one_in(6), body)]
    }
    8..=11 => @retry(inner)
    else => [:assign(@name(scope.writable), @formula(scope, 2))]
  }
}

// Returns a loop, and then a use of what it accepted.
fn Generator.retry(edit self, outer: Scope) -> List<Step> {
  tries: Size? = if @one_in(2) { none } else { @rng.between(1, 3) }
  (start, own) = @opening(Scope { ..outer, can_reject: true, can_swap: false })
  careless = Scope { ..own, writable: outer.writable, can_swap: true }
  var attempt = start + if @style is :careless { @block(careless, 2) } else { @block(own, 1) }
  usual = Formula.binary(@pick("== == >"), :name(own.writable[0]), @number(0, 1))
  attempt.push(:reject(if @one_in(2) { usual } else { @condition(own) }))

  // Past its last `reject`, an attempt may do all that the code around it may.
  after = Scope { ..outer, readable: own.readable, writable: outer.writable + own.writable }
  if @one_in(3) {
    attempt.append(@block(Scope { ..after, can_reject: false }, 1))
  }

  var fallback = if tries is none { List<Step>() } else { @block(after, 2) }
  if tries is not none and outer.can_reject and @one_in(3) { fallback.push(:reject(none)) }

  kept = @name(outer.writable)
  mixed = Formula.binary(@pick("+ - xor"), :name(kept), :name(@name(own.writable)))
  [:retry(tries, attempt, fallback), :assign(kept, mixed)]
}

fn Generator.finish(edit self, scope: Scope) -> Step {
  mixed = Formula.binary("+", :binary("*", :name("x0"), literal(3)), :name("y0"))
  :finish(:binary("&", :binary("-", mixed, @formula(scope, 1)), literal((4 << @rng.below(4)) - 1)))
}

fn Generator.swap(edit self, scope: Scope) -> Step {
  bound = literal(@item_count + Int(@one_in(12)))
  other = Formula.binary("%", :cast(8, @formula(scope, 1)), bound)
  :swap(if @one_in(4) { @draw_below(2) } else { @number(0, @item_count - 1) }, other)
}

fn Generator.draw(edit self) -> Formula { @draw_below(@rng.between(2, 8)) }

fn Generator.draw_below(edit self, bound: Int) -> Formula {
  width = bound.bit_width() - 1
  @room -= width
  if @room < 0 { return literal(@rng.below(bound)) }
  if @style is :wide and not @one_in(4) { :wide(@wide_draw(bound)) } else { :draw(width) }
}

fn Generator.wide_draw(edit self, bound: Int) -> WideDraw {
  width = if @one_in(2) { 32 << @rng.below(4) } else { @rng.between(32, 256) }
  low_width = if @one_in(4) { @rng.between(1, width - 1) } else { 0 }
  WideDraw { width, low_width, reduction: Reduction.all[@rng.below(4)], bound }
}

fn Generator.formula(edit self, scope: Scope, depth: Int) -> Formula {
  if depth == 0 or @one_in(6) {
    return if @one_in(5) { @draw_below(@rng.between(1, 4)) } else { :name(@name(scope.readable)) }
  }

  left = @formula(scope, depth - 1)
  match @rng.below(14) {
    0 | 1 => :binary(@pick("+ - * & | xor"), left, @number(-3, 7))
    2 | 3 => :binary(@pick("/ %"), if @one_in(4) { left } else { :cast(8, left) }, @number(2, 3))
    4 => :binary(@pick("<< >> >> **"), left, @number(0, 2))
    5 => :unary(@pick("- ~ not"), left)
    6 | 7 => {
      // Only a negative number has high bits for the cast to cut off.
      width = 8 << @rng.below(5)
      cast = Formula.cast(width, :binary("-", left, @number(0, 4)))
      if @one_in(2) {
        :binary(">>", cast, literal(width - 2))
      } else {
        :binary("%", cast, literal(11))
      }
    }
    8 => :binary(@pick("<< >> ** / %"), @number(1, 3), :binary("&", left, literal(3)))
    9 => @condition(scope)
    else => :binary(@pick("+ + - - * & | xor"), left, @formula(scope, depth - 1))
  }
}

fn Generator.condition(edit self, scope: Scope) -> Formula {
  if @one_in(5) {
    return :binary(@pick("and or"), @condition(scope), @condition(scope))
  }

  if @one_in(6) { return @formula(scope, 0) }
  left = @formula(scope, @rng.below(2))
  right = if @one_in(4) { @formula(scope, 0) } else { @number(0, 3) }
  :binary(@pick("< <= > >= == == !="), left, right)
}
