// Turns a recipe's text into a program, and works out its constants on the way.
import ./expression { Expression }
import ./number { Number, zero }
import ./operators { Operator, max_bits }
import ./outcomes { Outcomes, max_items }
import ./program { Action, Instruction, Operand, Program, Retry, Slot, result_slot }
import ./recipe { Declaration, Range, Statement }
import ./refusal { mistake, refusing_too_deep, too_large }

// These two limits bound the table of live slots, which has an entry for each pair.
const max_instructions = 20_000
const max_slots = 1_000

// A `for` loop is unrolled, and this bounds the work for one that emits no instructions. It counts
// passes of a loop, statements, and the parts of their expressions.
const max_unrolled_size = 200_000

type Compiler {
  code: List<Instruction> = [],
  // The result's slot comes first. Slots that aren't variables have names that no variable can
  // have.
  slot_names: List<Text> = ["#result"],
  constants: Map<Text, Number> = Map(),
  // For each attempt that is being compiled, its jumps to the fallback. The innermost is last.
  rejections: List<List<Size>> = [],
  is_shuffle: Bool,
  unrolled_size: Size = 0,
  line: Int = 1,
}

pub fn compile(source: Str) -> Program { compile_parsed(recipe.parse(source)) }

pub fn compile_parsed(parsed: recipe.Recipe) -> Program {
  var compiler = Compiler { is_shuffle: parsed.declaration is :shuffle(_) }
  outcomes = refusing_too_deep(() => compiler.add_recipe(parsed)) catch e {
    fail e.at(compiler.line)
  }

  compiled = Program(outcomes, compiler.code, compiler.slot_names.size)
  if compiled.live[0].find(true) is some(slot) {
    problem = mistake("`{compiler.slot_names[slot]}` may have no value here")
    fail problem.at(compiled.line_that_reads(slot, 0))
  }

  check_attempts(compiled, compiler.slot_names)
  compiled
}

// Works out a constant expression that's outside any recipe.
pub fn evaluate(expression: Expression) -> Number {
  var compiler = Compiler { is_shuffle: false }
  compiler.constant(expression, "a value")
}

// Attempts are counted as independent, so one that's rejected mustn't affect the next.
fn check_attempts(compiled: Program, slot_names: [Text]) {
  for at, start in compiled.code {
    :retry(retry) = start.action else continue
    for instruction in compiled.code[at..retry.until] {
      if instruction.action is :swap(_, _) {
        fail mistake("a `swap` has to come after its attempt's last `reject`").at(instruction.line)
      }

      if instruction.action.target() is some(slot) and compiled.live[at][slot] {
        problem = mistake("`{slot_names[slot]}` could carry over from one attempt to the next")
        fail problem.at(instruction.line)
      }
    }
  }
}

fn Compiler.add_recipe(edit self, parsed: recipe.Recipe) -> Outcomes {
  for statement in parsed.constants { @add_statement(statement) }
  @line = parsed.declared_at
  outcomes = @outcomes(parsed.declaration)
  @add_block(parsed.body)
  if not @is_shuffle { @emit(:end_without_result) }
  @emit(:record(if @is_shuffle { none } else { result_slot }))
  outcomes
}

fn Compiler.outcomes(edit self, declaration: Declaration) -> Outcomes {
  match declaration {
    :results(from, to) => {
      first = @constant(from, "the first result")
      last = @constant(to, "the last result")
      if last.is_below(first) { fail mistake("there are no results from {first} to {last}") }
      :numbers(first, last)
    }
    :shuffle(item_count) => :orders(@amount(item_count, "the number of items", 1, max_items))
  }
}

// Returns the position of the new instruction.
fn Compiler.emit(edit self, take action: Action) -> ignorable Size {
  if @code.size == max_instructions {
    fail too_large("the recipe has more than {max_instructions} operations")
  }

  @code.push(Instruction { action, line: @line })
  @code.size - 1
}

// Points an earlier jump at the instruction that will be emitted next.
fn Compiler.land(edit self, jump: Size) {
  here = @code.size
  match edit @code[jump].action {
    :jump(to) | :jump_if_zero(_, to) => to = here
    else => panic("only a jump lands")
  }
}

fn Compiler.slot(edit self, name: Str) -> Slot {
  if @slot_names.find_where(known => known == name) is some(slot) { return slot }
  if @slot_names.size == max_slots {
    fail too_large("the recipe has more than {max_slots} values")
  }

  @slot_names.push(name)
  @slot_names.size - 1
}

// A constant lasts until the end of its block.
fn Compiler.add_block(edit self, block: [Statement]) {
  for statement in block { @add_statement(statement) }
  for statement in block {
    if statement.kind is :constant(name, _) { @constants.swap_remove(name) }
  }
}

fn Compiler.add_statement(edit self, statement: Statement) {
  @line = statement.line
  @count_unrolled()
  match statement.kind {
    :constant(name, value) => @define(name, @constant(value, "`{name}`"))
    :assign(name, value) => {
      if @constants.has(name) {
        fail mistake("`{name}` is a constant, so it can't be changed")
      }

      operand = @operand(value)
      @emit(:set(@slot(name), operand))
    }
    :branch(condition, then, otherwise) => @add_branch(condition, then, otherwise)
    :retry(tries, attempt, fallback) => @add_retry(tries, attempt, fallback)
    :reject => {
      jump = @emit(:jump(0))
      edit jumps = @rejections.last() else fail mistake("`reject` has to be inside a `try`")
      jumps.push(jump)
    }
    :repeat(range, body) => @add_repeat(range, body)
    :swap(left, right) => {
      if not @is_shuffle { fail mistake("only a shuffle has items to swap") }
      first = @operand(left)
      @emit(:swap(first, @operand(right, 1)))
    }
    :finish(result) => {
      if @is_shuffle {
        fail mistake("a shuffle's result is its order, so it returns nothing")
      }

      @emit(:finish(@operand(result)))
    }
  }
}

fn Compiler.define(edit self, name: Str, take value: Number) {
  if @constants.has(name) or @slot_names.any(known => known == name) {
    fail mistake("the name `{name}` is already in use")
  }

  @constants[name] = value
}

fn Compiler.add_branch(
  edit self,
  condition: Expression,
  then: [Statement],
  otherwise: [Statement],
) {
  test = @operand(condition)
  if test is :constant(known) {
    return @add_block(if known.is_zero() { otherwise } else { then })
  }

  to_otherwise = @emit(:jump_if_zero(test, 0))
  @add_block(then)
  to_end = @emit(:jump(0))
  @land(to_otherwise)
  @add_block(otherwise)
  @land(to_end)
}

fn Compiler.add_repeat(edit self, range: Range, body: [Statement]) {
  var value = @constant(range.first, "the start of a `for`")
  last = @constant(range.last, "the end of a `for`")
  while not (if range.is_downward { value.is_below(last) } else { last.is_below(value) }) {
    @count_unrolled()
    @define(range.name, value)
    @add_block(body)
    @constants.swap_remove(range.name)
    value = if range.is_downward { value.previous() } else { value.next() }
  }
}

fn Compiler.count_unrolled(edit self) {
  @unrolled_size += 1
  if @unrolled_size > max_unrolled_size {
    fail too_large("the recipe has more than {max_unrolled_size} parts once its loops are unrolled")
  }
}

fn Compiler.add_retry(edit self, cap: Expression?, attempt: [Statement], fallback: [Statement]) {
  tries = cap.map(times => @amount(times, "the number of tries", 1, 1 << 32))
  start = @emit(:jump(0))  // This is replaced below, once the loop's positions are known.
  @rejections.push([])
  @add_block(attempt)
  rejections = @rejections.pop() else panic("blocks are nested")
  to_end = @emit(:jump(0))
  until = (rejections.last() else start) + 1
  @code[start].action = :retry(Retry { tries, until, fallback: @code.size })
  for rejection in rejections { @land(rejection) }

  // An uncapped loop never falls back. A dead end tells that to the search for live slots.
  if tries is none { @emit(:end_without_result) } else { @add_block(fallback) }
  @land(to_end)
}

// Works out an expression that can't depend on random bits. `role` names it in a complaint.
fn Compiler.constant(edit self, expression: Expression, role: Str) -> Number {
  max_depth 500

  @count_unrolled()
  match expression {
    :literal(value) => value
    :name(name) => @constants.get(name)
      else fail mistake("{role} has to be constant, but `{name}` isn't declared with `const`")
    :bits(_) => fail mistake("{role} has to be constant, so it can't draw bits")
    :bit_length(inner) => {
      value = @constant(inner, "the argument of `bit_length`")
      if value.is_negative() { fail mistake("{value} is negative, so it has no bit length") }
      Number(value.bit_length())
    }
    :binary(operator, left, right) => operator.apply(@constant(left, role), @constant(right, role))
    :both(a, b) => operators.truth(@constant(a, role) != zero and @constant(b, role) != zero)
    :either(a, b) => operators.truth(@constant(a, role) != zero or @constant(b, role) != zero)
  }
}

// Works out a constant that says how many of something there are.
fn Compiler.amount(edit self, expression: Expression, role: Str, least: Size, most: Size) -> Size {
  value = @constant(expression, role)
  if value.is_below(Number(least)) { fail mistake("{role} can't be {value}") }
  if value.to_int() is some(amount) and amount <= most { return amount }
  fail too_large("{role} is over {most}")
}

// Emits the instructions for an expression. The scratch slots below `depth` are left alone.
fn Compiler.operand(edit self, expression: Expression, depth: Size = 0) -> Operand {
  max_depth 500

  @count_unrolled()
  match expression {
    :literal(value) => :constant(value)
    :name(name) => if @constants.get(name) is some(value) {
      :constant(value)
    } else {
      :slot(@slot(name))
    }
    :bit_length(_) => :constant(@constant(expression, "a bit length"))
    :bits(width) => {
      target = @slot("#{depth}")
      @emit(:draw(target, @amount(width, "the number of bits", 0, max_bits)))
      :slot(target)
    }
    :binary(operator, left, right) => {
      first = @operand(left, depth)
      @computed(operator, first, @operand(right, depth + 1), depth)
    }
    :both(left, right) => @short_circuit(:unequal, left, right, depth)
    :either(left, right) => @short_circuit(:equal, left, right, depth)
  }
}

fn Compiler.computed(
  edit self,
  operator: Operator,
  left: Operand,
  right: Operand,
  depth: Size,
) -> Operand {
  // An operation that fails is left for the counter, which only objects if an input reaches it.
  if left is :constant(a) and right is :constant(b) {
    if (some(operator.apply(a, b)) catch _ { none }) is some(value) { return :constant(value) }
  }

  target = @slot("#{depth}")
  @emit(:compute(target, operator, left, right))
  :slot(target)
}

// Emits `and` or `or`. The right side, with any bits that it draws, is skipped unless comparing the
// left side with zero by `goes_on` is true.
fn Compiler.short_circuit(
  edit self,
  goes_on: Operator,
  left: Expression,
  right: Expression,
  depth: Size,
) -> Operand {
  if_skipped = Operand.constant(operators.truth(goes_on is :equal))
  test = @computed(goes_on, @operand(left, depth), :constant(zero), depth)
  if test is :constant(known) {
    if known.is_zero() { return if_skipped }
    return @computed(:unequal, @operand(right, depth), :constant(zero), depth)
  }

  target = @slot("#{depth}")
  to_skipped = @emit(:jump_if_zero(test, 0))
  @emit(:compute(target, :unequal, @operand(right, depth), :constant(zero)))
  to_end = @emit(:jump(0))
  @land(to_skipped)
  @emit(:set(target, if_skipped))
  @land(to_end)
  :slot(target)
}
