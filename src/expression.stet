// Parses the expressions of a recipe.
import ./number { Number, power_of_two, zero }
import ./operators { Operator, comparison_precedence }
import ./refusal { Refusal }
import ./tokens { Tokens }

pub type Expression =
  | literal(Number)
  | name(Text)
  | bits(width: Expression)
  | bit_length(Expression)
  | binary(Operator, Expression, Expression)
  | both(Expression, Expression)
  | either(Expression, Expression)

// Returns whether it has no name and no draw, even in a part that `and` or `or` would skip.
pub fn Expression.is_only_numbers(self) -> Bool {
  max_depth 500

  match self {
    :literal(_) => true
    :name(_) | :bits(_) => false
    :bit_length(inner) => inner.is_only_numbers()
    :binary(_, left, right) | :both(left, right) | :either(left, right) =>
      left.is_only_numbers() and right.is_only_numbers()
  }
}

// These functions keep the low bits of a number, as a cast to an unsigned type does.
table Cast | width: Size {
  u8       | 8
  u16      | 16
  u32      | 32
  u64      | 64
  u128     | 128
}

const keywords: List<Text> = [
  "and", "bit_length", "bits", "const", "down", "else", "fallback", "for", "forever", "from", "if",
  "not", "or", "reject", "results", "return", "shuffle", "swap", "times", "to", "try", "xor",
]

pub fn parse_name(edit input: Tokens) -> Text {
  name = copy input.peek()
  starts_well = name.get(0) is some(first) and (first.is_letter() or first == '_')
  if not starts_well or keywords.has(name) or Cast.from_name(name) is not none {
    fail input.expected("a name")
  }

  input.skip()
  name
}

pub fn parse_expression(edit input: Tokens) -> Expression {
  var left = parse_conjunction(edit input)
  while input.eat("or") { left = :either(left, parse_conjunction(edit input)) }
  left
}

fn parse_conjunction(edit input: Tokens) -> Expression {
  var left = parse_negation(edit input)
  while input.eat("and") { left = :both(left, parse_negation(edit input)) }
  left
}

fn parse_negation(edit input: Tokens) -> Expression {
  max_depth 200

  if input.eat("not") {
    return :binary(:equal, parse_negation(edit input), :literal(zero))
  }

  parse_comparison(edit input)
}

// Parses a comparison, or an expression that has none. Python does `&`, `|` and `xor` before a
// comparison and C does them after it, so neither side may have one outside parentheses.
fn parse_comparison(edit input: Tokens) -> Expression {
  side_precedence = Operator.bit_and.precedence + 1
  left = parse_operators(edit input, side_precedence)
  first = next_operator(input) else return left
  if first.precedence != comparison_precedence {
    whole = parse_operators_after(edit input, left, comparison_precedence + 1)
    if next_operator(input) is some(comparison) { fail needs_parentheses(input, first, comparison) }
    return whole
  }

  input.skip()
  right = parse_operators(edit input, side_precedence)
  next = next_operator(input) else return :binary(first, left, right)
  if next.precedence != comparison_precedence { fail needs_parentheses(input, next, first) }
  fail input.mistake("join two comparisons with `and`")
}

fn needs_parentheses(input: Tokens, on_bits: Operator, comparison: Operator) -> Refusal {
  question = "whether `{on_bits.symbol}` or `{comparison.symbol}` goes first"
  input.mistake("languages differ on {question}, so add parentheses to say which")
}

fn next_operator(input: Tokens) -> Operator? {
  Operator.all.first_where(operator => operator.symbol == input.peek())
}

// Parses operands that are joined by operators of at least the given precedence.
fn parse_operators(edit input: Tokens, precedence: Int) -> Expression {
  max_depth 200

  first = parse_operand(edit input)
  parse_operators_after(edit input, first, precedence)
}

// Does the same, once the first operand has been parsed.
fn parse_operators_after(edit input: Tokens, take left: Expression, precedence: Int) -> Expression {
  while next_operator(input) is some(operator) and operator.precedence >= precedence {
    input.skip()

    // Only a power groups from the right.
    tighter = if operator is :power { operator.precedence } else { operator.precedence + 1 }
    left = :binary(operator, left, parse_operators(edit input, tighter))
  }

  left
}

fn parse_operand(edit input: Tokens) -> Expression {
  power = Operator.power.precedence
  if input.eat("-") {
    return :binary(:subtract, :literal(zero), parse_operators(edit input, power))
  }

  if input.eat("~") {
    return :binary(:subtract, :literal(Number(-1)), parse_operators(edit input, power))
  }

  if input.eat("bits") { return :bits(parse_parentheses(edit input)) }
  if input.eat("bit_length") { return :bit_length(parse_parentheses(edit input)) }
  if Cast.from_name(input.peek()) is some(cast) {
    input.skip()
    mask = power_of_two(cast.width).previous()
    return :binary(:bit_and, parse_parentheses(edit input), :literal(mask))
  }

  if input.peek() == "(" { return parse_parentheses(edit input) }
  if input.peek().get(0) is some('0'..='9') { return :literal(parse_literal(edit input)) }
  :name(parse_name(edit input) catch _ { fail input.expected("a number or a name") })
}

fn parse_parentheses(edit input: Tokens) -> Expression {
  input.demand("(")
  inner = parse_expression(edit input)
  input.demand(")")
  inner
}

fn parse_literal(edit input: Tokens) -> Number {
  text = input.peek().replace("_", "").lower_ascii()
  parsed = if text.strip_prefix("0x") is some(digits) {
    Number.parse(digits, 16)
  } else if text.strip_prefix("0b") is some(digits) {
    Number.parse(digits, 2)
  } else if text.size > 1 and text.starts_with("0") {
    fail input.mistake("`{input.peek()}` would be octal in C, so leave out the leading zero")
  } else {
    Number.parse(text, 10)
  }

  literal = parsed else fail input.expected("a number")
  operators.check_size(literal) catch e { fail e.at(input.line()) }
  input.skip()
  literal
}
