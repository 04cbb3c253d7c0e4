import ./helpers { complaint }

fn parsed(source: Str) -> Expression {
  var input = Tokens(source)
  expression = parse_expression(edit input)
  input.demand("\n")
  expression
}

test "operators bind as they do in Python" {
  expect parsed("a - b - c") == parsed("(a - b) - c")
  expect parsed("x * n >> 32") == parsed("(x * n) >> 32")
  expect parsed("a << 2 + 1") == parsed("a << (2 + 1)")
  expect parsed("a | b xor c & d") == parsed("a | (b xor (c & d))")
  expect parsed("x >> 1 == 3") == parsed("(x >> 1) == 3")
  expect parsed("not x & 1") == parsed("(x & 1) == 0")
  expect parsed("2 ** 3 ** 2 % n") == parsed("(2 ** (3 ** 2)) % n")
  expect parsed("-a ** 2 * b") == parsed("(0 - (a ** 2)) * b")
  expect parsed("not a < b and c or d") == parsed("(((a < b) == 0) and c) or d")
}

// The binary operators of two languages, from the loosest to the tightest. C has no `**`.
const python_levels: List<Text> = [
  "or", "and", "< <= > >= == !=", "|", "xor", "&", "<< >>", "+ -", "* / %", "**",
]

const c_levels: List<Text> = [
  "or", "and", "|", "xor", "&", "== !=", "< <= > >=", "<< >>", "+ -", "* / %", "**",
]

// Writes out all the parentheses that a language would read into operands and their operators.
fn grouped(words: [Text], levels: [Text]) -> Text {
  for level in levels {
    found = if level == "**" {
      words.find("**")
    } else {
      words.find_last_where(word => level.words().has(word))
    }

    at = found else continue
    return "({grouped(words[..at], levels)} {words[at]} {grouped(words[at + 1..], levels)})"
  }

  words[0]
}

// Python reads `a < b < c` as two comparisons of b, and C doesn't.
fn has_chain(words: [Text]) -> Bool {
  words
    .split_where(word => word is "and" | "or")
    .any(part => part.count(word => python_levels[2].words().has(word)) > 1)
}

test "an expression is refused unless C and Python read it alike, and then it's read as they do" {
  symbols = Operator.all.map(operator => copy operator.symbol) + ["and", "or"]
  operand = each("b", "~b", "(b | 1)", "(b < 1)", "u8(b & 1)")
  place = each("_", "(_) + 1", "not (_)", "0 and bits(_)")
  for first in symbols {
    for second in symbols {
      for third in symbols {
        words: List<Text> = ["a", first, operand, second, "c", third, operand]
        (source, reading) = (place.replace("_", words.join(" ")), grouped(words, python_levels))
        if has_chain(words) {
          expect parsed(source) fails Refusal { cause: :mistake, .. }
        } else if reading != grouped(words, c_levels) {
          expect complaint(parsed, source).contains("add parentheses")
        } else {
          expect parsed(source) == parsed(place.replace("_", reading))
        }
      }
    }
  }
}

test "numbers can be written in three bases" {
  expect parsed("0xFF_ff") == :literal(Number(65_535))
  expect parsed("0b101 # five") == :literal(Number(5))
  expect parsed("18_446_744_073_709_551_616") == :literal(power_of_two(64))
  expect parsed("u16(x)") == parsed("x & 0xffff")
}

test "what could be misread is refused" {
  expect complaint(parsed, "2^32") == "line 1: `^` is ambiguous: write `**` for a power, or `xor`"
  expect complaint(parsed, "0 <= x < 6") == "line 1: join two comparisons with `and`"
  expect complaint(parsed, "017")
    == "line 1: `017` would be octal in C, so leave out the leading zero"
}

test "a mistake says what was expected" {
  expect complaint(parsed, "1 +")
    == "line 1: expected a number or a name, but found the end of the line"
  expect complaint(parsed, "bits 8") == "line 1: expected `(`, but found `8`"
  expect complaint(parsed, "12ab") == "line 1: expected a number, but found `12ab`"
  expect complaint(parsed, "0x") == "line 1: expected a number, but found `0x`"
  expect complaint(parsed, "a × b") == "line 1: unexpected character U+00D7"
  expect parsed("(".repeat(5000)) fails TooDeep {}
}
