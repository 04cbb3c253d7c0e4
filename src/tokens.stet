// Splits a recipe into words and symbols, and hands them to the parser one at a time.
import scan
import ./refusal { Refusal, mistake }

// A line break is the token "\n", and the end of the recipe is "".
type Token { text: Text, line: Int }

pub type Tokens { all: List<Token>, at: Size = 0 }

const word_bytes = ascii_set_where(c => c is 'a'..='z' | 'A'..='Z' | '0'..='9' | '_')
const blanks = ascii_set(" \t\r")

// A symbol comes before any that it starts with.
const symbols: List<Text> = [
  "**",
  "<<",
  ">>",
  "<=",
  ">=",
  "==",
  "!=",
  "<",
  ">",
  "=",
  "+",
  "-",
  "*",
  "/",
  "%",
  "&",
  "|",
  "~",
  "(",
  ")",
  "\{",
  "}",
  ",",
  ";",
]

pub fn Tokens.new(source: Str) -> Tokens {
  var all = List<Token>(), line = 0
  for text in source.trim_prefix("\u{feff}").lines() {
    line += 1
    (code, comment) = text.cut('#')
    check_comment(comment else "") catch e { fail e.at(line) }
    var input = scan.new(code)
    input.skip_while(blanks)
    while not input.is_at_end() {
      all.push(Token { text: read_token(edit input) catch e { fail e.at(line) }, line })
      input.skip_while(blanks)
    }

    all.push(Token { text: "\n", line })
  }

  all.push(Token { text: "", line: max(line, 1) })
  Tokens { all }
}

// Some editors start a new line at these characters, and would show the rest of the comment as a
// statement.
fn check_comment(comment: Str) {
  for c in comment.trim_end().chars {
    if c is '\u{b}' | '\u{c}' | '\r' | '\u{85}' | '\u{2028}' | '\u{2029}' {
      fail mistake("this comment has the line break {code_point(c)}, but only LF ends a line")
    }
  }
}

fn code_point(c: Char) -> Text { "U+{Int(c).hex(4).upper_ascii()}" }

fn read_token(edit input: scan.Scanner) -> Text {
  word = input.eat_while(word_bytes)
  if not word.is_empty() { return word }
  for symbol in symbols {
    if input.eat(symbol) { return symbol }
  }

  stray = input.peek() else panic("a token is only read before the end of its line")
  fail mistake(match stray {
    '^' => "`^` is ambiguous: write `**` for a power, or `xor`"
    '!'..='~' => "unexpected `{stray}`"
    else => "unexpected character {code_point(stray)}"
  })
}

pub fn Tokens.peek(self) -> Str { @all[@at].text }

pub fn Tokens.line(self) -> Int { @all[@at].line }

// Consumes the next token if it's `text`, and returns whether it was.
pub fn Tokens.eat(edit self, text: Str) -> Bool {
  if @peek() != text { return false }
  @skip()
  true
}

pub fn Tokens.skip(edit self) {
  require @peek() != ""

  @at += 1
}

pub fn Tokens.demand(edit self, text: Str) {
  if not @eat(text) { fail @expected("`{text}`") }
}

pub fn Tokens.expected(self, wanted: Str) -> Refusal {
  found = match @peek() {
    "" => "the end of the recipe"
    "\n" => "the end of the line"
    else => "`{@peek()}`"
  }

  @mistake("expected {wanted}, but found {found}")
}

pub fn Tokens.mistake(self, message: Str) -> Refusal { mistake(message).at(@line()) }
