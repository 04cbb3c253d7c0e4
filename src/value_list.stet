// Reads the LIST of `--for NAME=LIST`.
import ./compiler
import ./expression { parse_expression }
import ./number { Number, Whole }
import ./refusal { Refusal, mistake, refusing_too_deep, too_large }
import ./span { Span }
import ./tokens { Tokens }

const max_values = 100_000

// This goes by how the list is written, so `3..3` is a sweep.
pub fn is_sweep(list: Str) -> Bool { list.has(',') or list.contains("..") }

pub spec fn is_rising(values: [Number]) -> Bool {
  every j in 0..values.size {
    every i in 0..j { values[i].value() < values[j].value() }
  }
}

// Returns the values once each, in rising order. There's at least one.
pub fn parse(list: Str) -> List<Number> {
  claim if succeeds { is_rising(result) }

  values_in(list.split(',').map(item => parse_item(item)))
}

fn parse_item(item: Str) -> Span {
  (from, to) = item.cut_text("..")
  first = parse_value(from)
  last = parse_value(to else return Span.only(first))
  if last.is_below(first) { fail mistake("--for: `{item}`: {first} is above {last}") }
  Span(first, last.next())
}

spec fn is_among(n: Int, values: [Number]) -> Bool {
  any value in values { value.value() == n }
}

spec fn is_listed(n: Int, items: [Span]) -> Bool {
  any item in items { item.holds(n) }
}

fn values_in(items: [Span]) -> List<Number> {
  // No value is left out, added or repeated.
  claim if succeeds { is_rising(result) and result.size <= 100_000 }
  claim if succeeds {
    every n: Whole { is_among(n.value, result) == is_listed(n.value, items) }
  }

  var spans = copy items, values = List<Number>()
  spans.sort_with((a, b) => a.first.is_below(b.first))
  for at, span in spans {
    invariant every n: Whole { is_among(n.value, values) == is_listed(n.value, spans[..at]) }

    // The last value came from a span that starts no later, so this one has nothing new below it.
    prove if values.last() is some(last) {
      is_among(last.value(), values) and is_listed(last.value(), spans[..at])
    }

    add_rest(edit values, span)
  }

  values
}

// Adds the numbers of the span that are above the last value.
fn add_rest(edit values: List<Number>, span: Span) {
  proved require is_rising(values) and values.size <= 100_000
  proved require if values.last() is some(last) {
    every n: Whole {
      if span.first.value() <= n.value <= last.value() { is_among(n.value, values) }
    }
  }

  claim is_rising(values) and values.size <= 100_000
  claim if succeeds {
    every n: Whole {
      is_among(n.value, values) == (is_among(n.value, old values) or span.holds(n.value))
    }
  }

  var next = span.first.max(values.last()?.next() else span.first)
  while next.is_below(span.end) {
    invariant span.first.value() <= next.value()
      and every value in values { value.value() < next.value() }
    invariant every n: Whole {
      is_among(n.value, values)
        == (is_among(n.value, old values) or span.holds(n.value) and n.value < next.value())
    }

    if values.size == max_values {
      fail too_large("--for has more than {max_values.with_commas()} values")
    }

    values.push(next)
    next = next.next()
  }
}

pub fn parse_value(text: Str) -> Number {
  refusing_too_deep(() => evaluate(text)) catch e {
    fail Refusal { ..e, line: none }.about("--for: `{text}`")
  }
}

fn evaluate(text: Str) -> Number {
  // Either would end the expression, and hide what comes after it.
  if text.has('#') or text.has('\n') {
    fail mistake("a value can't have a comment or a line break")
  }

  if text.is_blank() { fail mistake("a value is missing") }
  var input = Tokens(text)
  parsed = parse_expression(edit input)
  if input.peek() != "\n" { fail input.expected("an operator") }
  if not parsed.is_only_numbers() { fail mistake("a value can't use a name or draw bits") }
  compiler.evaluate(parsed)
}
