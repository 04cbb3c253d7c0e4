// Reads the LIST of `--for NAME=LIST`.
import ./compiler
import ./expression { parse_expression }
import ./number { Number }
import ./refusal { Refusal, mistake }
import ./tokens { Tokens }

pub fn parse_value(text: Str) -> Number {
  evaluate(text) catch e {
    problem = match e {
      Refusal(refused) => Refusal { ..refused, line: none }
      TooDeep(_) => mistake("this is nested too deeply")
    }

    fail problem.about("--for: `{text}`")
  }
}

fn evaluate(text: Str) -> Number {
  // Either would end the expression, and hide what comes after it.
  if text.has('#') or text.has('\n') {
    fail mistake("a value can't have a comment or a line break")
  }

  if text.is_blank() { fail mistake("a value is missing") }
  var input = Tokens(text)
  parsed = parse_expression(edit input)
  if input.peek() != "\n" { fail input.expected("an operator") }
  if not parsed.is_only_numbers() { fail mistake("a value can't use a name or draw bits") }
  compiler.evaluate(parsed)
}
