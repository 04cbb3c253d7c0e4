// Helpers that several modules' tests share.
import ./budget { Budget }
import ./compiler
import ./counter { Count, Method }
import ./number { Number }
import ./refusal { Refusal }

// Returns the message with which `read` refuses the text, or "none".
pub fn complaint<T>(read: fn(Str) -> T fails Refusal | TooDeep, text: Str) -> Text {
  _ = read(text) catch e { return "{e}" }
  "none"
}

pub fn counted(source: Str, method: Method, steps: Size) -> Count {
  counter.count(compiler.compile(source), method, Budget(steps))
}

pub fn from_i128(n: i128) -> Number {
  Number.parse("{n}", 10) else panic("an i128 prints as digits")
}
