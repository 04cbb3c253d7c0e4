import ./helpers { complaint }
import ./number { Number }

test "statements keep their lines, whatever the line endings" {
  recipe = parse("# A die\r\nconst n = 6\r\nresults 1 to n\r\n\r\nx = bits(3); return x")
  expect recipe.constants == [Statement { kind: :constant("n", :literal(Number(6))), line: 2 }]
  expect recipe.declaration == :results(:literal(Number(1)), :name("n"))
  expect recipe.body == [
    Statement { kind: :assign("x", :bits(:literal(Number(3)))), line: 5 },
    Statement { kind: :finish(:name("x")), line: 5 },
  ]
}

test "`else if` is a branch inside an `else`" {
  expect parse("results 0 to 1; if a \{ x = 1 } else if b \{ x = 2 }")
    == parse("results 0 to 1; if a \{ x = 1 } else \{ if b \{ x = 2 } else \{} }")
}

test "a mistake names its line" {
  expect complaint(parse, "")
    == "line 1: expected `results FIRST to LAST` or `shuffle COUNT`, but found the end of the recipe"
  expect complaint(parse, "results 0 to 1\nreturn 1 2")
    == "line 2: expected the end of the line, but found `2`"
  expect complaint(parse, "results 0 to 1\nif 1 \{\n")
    == "line 2: expected `}`, but found the end of the recipe"
  expect complaint(parse, "results 0 to 1\n}") == "line 2: expected a statement, but found `}`"
  expect complaint(parse, "results 0 to 1\nbits = 3")
    == "line 2: expected a statement, but found `bits`"
  expect complaint(parse, "results 0 to 1\n{"if 1 \{".repeat(5000)}")
    == "line 2: this is nested too deeply"
}

test "a capped loop has to have a fallback" {
  expect complaint(parse, "results 0 to 1\ntry 3 times \{ reject }\n")
    == "line 2: expected `fallback`, for when every try is rejected, but found the end of the line"
}

fn kinds(block: Block) -> List<Kind> { block.map(statement => statement.kind) }

// These are all that Unicode counts as ending a line.
const line_breaks: List<Text> = [
  "\n",
  "\r\n",
  "\r",
  "\u{b}",
  "\u{c}",
  "\u{85}",
  "\u{2028}",
  "\u{2029}",
]

test "whatever may show as a line of its own is read as one, or the recipe is refused" {
  comment = each("", "#", " # note", " # é # ")
  (first, second) = (each(line_breaks), each(line_breaks))
  read = parse("shuffle 2\nx = 0{comment}{first}y = 1{comment}{second}swap x, y") catch _ {
    expect not first.ends_with("\n") or not second.ends_with("\n")
    return
  }

  expect kinds(read.body) == kinds(parse("shuffle 2; x = 0; y = 1; swap x, y").body)
}

test "a comment can hold other text, and end with a spare CR" {
  expect complaint(parse, "shuffle 2 # ^ é\t…\r\r\nswap 0, 1 # last\r") == "none"
}
