// A syntax tree for recipes that tests make up, which is written out as README.md describes.
import big { Integer }
import ./rational { whole }

pub type Formula =
  | literal(Integer)
  | name(Text)
  | draw(width: Size)
  | wide(WideDraw)
  | cast(width: Size, Formula)
  | unary(symbol: Text, Formula)
  | binary(symbol: Text, Formula, Formula)

// Draws more bits than a model could go through, and reduces them to a number below `bound`. They
// come from two draws unless `low_width` is 0.
pub data WideDraw { width: Size, low_width: Size, reduction: Reduction, bound: Int }

pub type Reduction = remainder | product | quotient | middle_bits

fn WideDraw.text(self) -> Text {
  drawn = if @low_width == 0 {
    "bits({@width})"
  } else {
    "(bits({@width - @low_width}) << {@low_width} | bits({@low_width}))"
  }

  match @reduction {
    :remainder => "({drawn} % {@bound})"
    :product => "({drawn} * {@bound} >> {@width})"
    :quotient => "({drawn} / ((2 ** {@width} - 1) / {@bound} + 1))"
    :middle_bits => "({drawn} >> {@width / 2} & {@bound - 1})"
  }
}

pub type Step =
  | assign(name: Text, Formula)
  | branch(condition: Formula, then: List<Step>, otherwise: List<Step>)
  | repeat(name: Text, first: Int, last: Int, is_downward: Bool, body: List<Step>)
  | retry(tries: Size?, attempt: List<Step>, fallback: List<Step>)
  | reject(condition: Formula?)
  | swap(Formula, Formula)
  | finish(Formula)

// It's a shuffle if it has any items.
pub data Sketch { item_count: Size = 0, steps: List<Step> }

pub fn literal(n: Int) -> Formula { :literal(whole(n)) }

// The operators, from the loosest to the tightest. The gap is for unary `-` and `~`.
const levels: List<Text> = [
  "or", "and", "not", "< <= > >= == !=", "|", "xor", "&", "<< >>", "+ -", "* / %", "", "**",
]

const sign_level = level_of("**") - 1

fn level_of(symbol: Str) -> Int {
  levels.find_where(level => level.words().has(symbol)) else panic("no such operator")
}

// Has parentheses only where they're needed, in a place that takes operators of at least `level`.
pub fn Formula.text(self, level: Int = 0) -> Text {
  (own_level, text) = match self {
    :literal(n) => if n.negative { (sign_level, "{n}") } else { return "{n}" }
    :name(name) => return name
    :draw(width) => return "bits({width})"
    :wide(draw) => return draw.text()
    :cast(width, inner) => return "u{width}({inner.text()})"
    :unary(symbol, inner) => {
      own = if symbol == "not" { level_of("not") } else { sign_level }
      (own, "{symbol} {inner.text(own)}")
    }
    :binary(symbol, left, right) => {
      own = level_of(symbol)
      groups_left = symbol != "**" and own != level_of("<")
      tighter = if own == level_of("<") { level_of("&") + 1 } else { own + 1 }
      (own, "{left.text(if groups_left { own } else { tighter })} {symbol} {right.text(tighter)}")
    }
  }

  if own_level < level { "({text})" } else { text }
}

fn Step.text(self) -> Text {
  match self {
    :assign(name, value) => "{name} = {value.text()}"
    :branch(condition, then, otherwise) => {
      first = "if {condition.text()} {block(then)}"
      match otherwise {
        [] => first
        [:branch(_, _, _)] => "{first} else {otherwise[0].text()}"
        else => "{first} else {block(otherwise)}"
      }
    }
    :repeat(name, first, last, is_downward, body) =>
      "for {name} from {first} {if is_downward { "down to" } else { "to" }} {last} {block(body)}"
    :retry(none, attempt, _) => "try forever {block(attempt)}"
    :retry(some(tries), attempt, fallback) =>
      "try {tries} times {block(attempt)} fallback {block(fallback)}"
    :reject(none) => "reject"
    :reject(some(condition)) => "reject if {condition.text()}"
    :swap(left, right) => "swap {left.text()}, {right.text()}"
    :finish(result) => "return {result.text()}"
  }
}

fn block(steps: [Step]) -> Text { "\{ {steps.map(step => step.text()).join("; ")} }" }

// `first` and `last` are the declared results, unless it's a shuffle.
pub fn Sketch.source(self, first: Int, last: Int) -> Text {
  declaration = if @item_count > 0 { "shuffle {@item_count}" } else { "results {first} to {last}" }
  "{declaration}\n{@steps.map(step => step.text()).join("\n")}"
}

test "a formula has just the parentheses that it needs" {
  sum = Formula.binary("+", :name("x"), :draw(2))
  expect Formula.binary("-", sum, sum).text() == "x + bits(2) - (x + bits(2))"
  expect Formula.binary("**", literal(-2), literal(2)).text() == "(-2) ** 2"
  masked = Formula.binary("&", sum, literal(3))
  expect Formula.binary("==", masked, sum).text() == "(x + bits(2) & 3) == x + bits(2)"
  expect Formula.unary("not", :binary("<", :cast(8, sum), :unary("~", sum))).text()
    == "not u8(x + bits(2)) < ~ (x + bits(2))"
}
