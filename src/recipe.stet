// Parses a whole recipe: its constants, the results that it's meant to have, and its statements.
import ./expression { Expression, parse_expression, parse_name }
import ./refusal { refusing_too_deep }
import ./tokens { Tokens }

pub data Recipe { constants: Block, declaration: Declaration, declared_at: Int, body: Block }

pub type Declaration =
  | results(first: Expression, last: Expression)
  | shuffle(item_count: Expression)

pub type Block = List<Statement>

pub data Statement { kind: Kind, line: Int }

pub type Kind =
  | constant(name: Text, Expression)
  | assign(name: Text, Expression)
  | branch(condition: Expression, then: Block, otherwise: Block)
  | retry(tries: Expression?, attempt: Block, fallback: Block)
  | reject
  | repeat(Range, body: Block)
  | swap(Expression, Expression)
  | finish(result: Expression)

// The values of a `for` loop, which include both ends.
pub data Range { name: Text, first: Expression, last: Expression, is_downward: Bool }

pub fn parse(source: Str) -> Recipe {
  var input = Tokens(source)
  refusing_too_deep(() => parse_recipe(edit input)) catch e { fail e.at(input.line()) }
}

fn parse_recipe(edit input: Tokens) -> Recipe {
  var constants = Block()
  skip_separators(edit input)
  while input.peek() == "const" {
    constants.push(parse_statement(edit input))
    end_statement(edit input)
  }

  declared_at = input.line()
  declaration = parse_declaration(edit input)
  end_statement(edit input)
  body = parse_statements(edit input)
  if input.peek() != "" { fail input.expected("a statement") }
  Recipe { constants, declaration, declared_at, body }
}

fn parse_declaration(edit input: Tokens) -> Declaration {
  if input.eat("shuffle") { return :shuffle(parse_expression(edit input)) }
  if not input.eat("results") {
    fail input.expected("`results FIRST to LAST` or `shuffle COUNT`")
  }

  first = parse_expression(edit input)
  input.demand("to")
  :results(first, parse_expression(edit input))
}

fn skip_separators(edit input: Tokens) {
  while input.peek() is "\n" | ";" { input.skip() }
}

fn end_statement(edit input: Tokens) {
  if input.peek() is not ("\n" | ";" | "}") { fail input.expected("the end of the line") }
  skip_separators(edit input)
}

fn parse_statements(edit input: Tokens) -> Block {
  var block = Block()
  skip_separators(edit input)
  while input.peek() is not ("}" | "") {
    block.push(parse_statement(edit input))
    end_statement(edit input)
  }

  block
}

fn parse_block(edit input: Tokens) -> Block {
  input.demand("\{")
  block = parse_statements(edit input)
  input.demand("}")
  block
}

fn parse_statement(edit input: Tokens) -> Statement {
  max_depth 200

  line = input.line()
  kind: Kind = if input.eat("if") {
    parse_branch(edit input)
  } else if input.eat("try") {
    parse_retry(edit input)
  } else if input.eat("reject") {
    rejection = Statement { kind: :reject, line }
    if input.eat("if") { :branch(parse_expression(edit input), [rejection], []) } else { :reject }
  } else if input.eat("for") {
    parse_repeat(edit input)
  } else if input.eat("swap") {
    first = parse_expression(edit input)
    input.demand(",")
    :swap(first, parse_expression(edit input))
  } else if input.eat("return") {
    :finish(parse_expression(edit input))
  } else if input.eat("const") {
    name = parse_name(edit input)
    input.demand("=")
    :constant(name, parse_expression(edit input))
  } else {
    name = parse_name(edit input) catch _ { fail input.expected("a statement") }
    input.demand("=")
    :assign(name, parse_expression(edit input))
  }

  Statement { kind, line }
}

fn parse_branch(edit input: Tokens) -> Kind {
  condition = parse_expression(edit input)
  then = parse_block(edit input)
  if not input.eat("else") { return :branch(condition, then, []) }
  if input.peek() == "if" {
    return :branch(condition, then, [parse_statement(edit input)])
  }

  :branch(condition, then, parse_block(edit input))
}

fn parse_retry(edit input: Tokens) -> Kind {
  if input.eat("forever") { return :retry(none, parse_block(edit input), []) }
  tries = parse_expression(edit input)
  input.demand("times")
  attempt = parse_block(edit input)
  if not input.eat("fallback") {
    fail input.expected("`fallback`, for when every try is rejected")
  }

  :retry(tries, attempt, parse_block(edit input))
}

fn parse_repeat(edit input: Tokens) -> Kind {
  name = parse_name(edit input)
  input.demand("from")
  first = parse_expression(edit input)
  is_downward = input.eat("down")
  input.demand("to")
  last = parse_expression(edit input)
  :repeat(Range { name, first, last, is_downward }, parse_block(edit input))
}
