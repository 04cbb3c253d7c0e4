// Reads the LIST of `--for NAME=LIST`.
import ./compiler
import ./expression { parse_expression }
import ./number { Number, Whole }
import ./refusal { Refusal, mistake, too_large }
import ./span { Span }
import ./tokens { Tokens }

const max_values = 100_000

// This goes by how the list is written, so `3..3` is a sweep.
pub fn is_sweep(list: Str) -> Bool { list.has(',') or list.contains("..") }

pub spec fn is_rising(values: [Number]) -> Bool {
  every j in 0..values.size {
    every i in 0..j { values[i].value() < values[j].value() }
  }
}

// Returns the values once each, in rising order. There's at least one.
pub fn parse(list: Str) -> List<Number> {
  claim if succeeds { is_rising(result) }

  values_in(list.split(',').map(item => parse_item(item)))
}

fn parse_item(item: Str) -> Span {
  (from, to) = item.cut_text("..")
  first = parse_value(from)
  last = parse_value(to else return Span.only(first))
  if last.is_below(first) { fail mistake("--for: `{item}`: {first} is above {last}") }
  Span(first, last.next())
}

fn values_in(items: [Span]) -> List<Number> {
  // No value is left out, added or repeated.
  claim if succeeds { is_rising(result) and result.size <= 100_000 }
  claim if succeeds {
    every n: Whole {
      (any value in result { value.value() == n.value })
        == (any item in items { item.holds(n.value) })
    }
  }

  var spans = copy items, values = List<Number>()
  spans.sort_with((a, b) => a.first.is_below(b.first))
  for span in spans {
    var next = span.first.max(values.last()?.next() else span.first)
    while next.is_below(span.end) {
      if values.size == max_values {
        fail too_large("--for has more than {max_values.with_commas()} values")
      }

      values.push(next)
      next = next.next()
    }
  }

  values
}

pub fn parse_value(text: Str) -> Number {
  evaluate(text) catch e {
    problem = match e {
      Refusal(refused) => Refusal { ..refused, line: none }
      TooDeep(_) => mistake("this is nested too deeply")
    }

    fail problem.about("--for: `{text}`")
  }
}

fn evaluate(text: Str) -> Number {
  // Either would end the expression, and hide what comes after it.
  if text.has('#') or text.has('\n') {
    fail mistake("a value can't have a comment or a line break")
  }

  if text.is_blank() { fail mistake("a value is missing") }
  var input = Tokens(text)
  parsed = parse_expression(edit input)
  if input.peek() != "\n" { fail input.expected("an operator") }
  if not parsed.is_only_numbers() { fail mistake("a value can't use a name or draw bits") }
  compiler.evaluate(parsed)
}
