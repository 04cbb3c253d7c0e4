// Changes a word or two of a recipe that uses most of the notation. Whatever comes of that, nothing
// panics, and the two methods agree.
import ./budget { Budget }
import ./compiler
import ./counter { Method }
import ./report

const recipe = """
  const n = 5 ; results -9 to 40 ; sum = bits( 1 ) ;
  for i from 2 down to 1 \{
    try 2 times \{
      x = bits( 4 ) * n ; low = x & 15 ;
      if low < n and sum != 3 \{ reject if low < 16 % n } else if low == 7 \{ return sum }
    } fallback \{
      try forever \{ x = bits( 3 ) << 4 | bits( 2 ) ; reject if x / 16 >= n or x == i }
    } ;
    sum = sum + ( x >> 4 ) * i xor 1
  } ;
  return sum
  """

// Returns none if the recipe is too large.
fn answer(source: Str, method: Method) -> Text? {
  program = compiler.compile(source) catch e { return "{e}" }
  count = counter.count(program, method, Budget(3_000_000)) catch e {
    return if e.cause is :mistake { "a mistake" } else { none }
  }

  report.summary(counter.Count { ..count, method: :enumeration }, program.outcomes)
}

// Returns whether the recipe was counted.
fn check_methods_agree(words: [Str]) -> Bool {
  source = words.join(" ")
  enumerated = answer(source, :enumeration) else return false
  expect answer(source, :intervals) == enumerated
  enumerated.starts_with("verdict")
}

test "any words can be replaced" (changes: [(u16, u16); 2]) {
  original = recipe.words().list()
  var words = copy original
  for (at, other) in changes { words[at % words.size] = original[other % words.size] }
  _ = check_methods_agree(words)
}

test "any number or operator can be replaced by another" {
  set_time_limit(120s)
  original = recipe.words().list()
  var counted = 0
  for kind in ["0 1 2 3 7 i n x low sum", "+ - * / % & | xor << >> < >= == and or"] {
    for at, word in original {
      if not kind.words().has(word) { continue }
      for other in kind.words() {
        var words = copy original
        words[at] = other
        if check_methods_agree(words) { counted += 1 }
      }
    }
  }

  expect counted > 200
}
