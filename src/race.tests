import random
import sim
import tasks
import ./compiler
import ./models/values_alone { Case }
import ./number { Number }

test "a race only uses intervals for a small recipe if they're quick" {
  closed = compiler.compile("results 0 to 5; return bits(16) * 6 >> 16")
  expect Race().count(closed, Budget()).method == :intervals
  expect Race().count(closed, Budget(100)) fails Refusal { cause: :too_large, .. }
  scrambled = compiler.compile("results 0 to 5; x = bits(16); return x * x % 6")
  expect Race().count(scrambled, Budget()).method == :enumeration
}

const by_bits =
  "results 0 to 40; x = 0; for i from 1 to 30 \{ x = (x * 2 + bits(1)) % 41 }; return x"

test "a method that's far quicker takes the lead, and loses it when it can't count a value" {
  var race = Race()
  slow = compiler.compile(by_bits)
  either = compiler.compile("results 0 to 0; for i from 1 to 17 \{ x = bits(1) }; return 0")
  wide = compiler.compile("results 0 to 5; return bits(64) % 6")
  expect [either, slow, either, wide, either].map(program => race.count(program, Budget()).method)
    == [:intervals, :enumeration, :enumeration, :intervals, :intervals]
}

test "a method that's only a few times quicker takes the lead in a close race" {
  var race = Race()
  program = compiler.compile("results 0 to 5; return bits(8) % 6")
  methods = List.filled_by(40, _ => race.count(program, Budget()).method)
  expect methods.find(:intervals) == 12 and methods.count(method => method is :intervals) == 28
}

// A test measures work and not time, so this gives the same answer on every machine.
fn reports_within(case: Case, work: Duration) -> Bool {
  tasks.isolated(tasks.Limits { cpu: :total(work) }, () => {
    _ = case.job(keeps_going: true)
      .sweep(case.values.map(value => Number(value)), keeps_rows: false)
    true
  }) catch _ {
    false
  }
}

// Each sets x to a number below n. Some are far quicker by one method, and some by the other.
const reductions: List<Text> = [
  "x = bits(12) % n",
  "x = bits(64) * n >> 64",
  "x = bits(9); x = x * x % n",
  "x = 0; for i from 1 to 14 \{ x = (x * 2 + bits(1)) % n }",
  "x = 0; for i from 1 to 24 \{ x = (x * 2 + bits(1)) % n }",
  "x = 0; for i from 1 to 24 \{ x = x * 2 + bits(1); if x >= n \{ x = x - n } }",
  "x = 0; for i from 1 to 4 \{ x = (x * 256 + bits(8)) % n }",
  "try 300 times \{ x = bits(8); reject if x >= n } fallback \{ x = x % n }",
  "try 100 times \{ x = bits(11); reject if x < 2 ** 11 % n } fallback \{}; x = x % n",
]

test "a sweep takes about the work of the quicker method, whichever that is" {
  set_time_limit(120s)
  sim.allow_panics(100)                            // A sweep that's stopped counts as one.
  ending = each("return x", "return x + (n > 9)")  // The second goes wrong for most values.

  // The values below 1 use up the six messages, each of which takes as long as it does alone.
  case = Case {
    rest: "results 0 to n - 1; {each(reductions)}; {ending}",
    values: List.filled_by(66, at => at - 5),
  }

  var work = 10ms
  while not Method.all.any(method => reports_within(Case { ..case, method }, work)) {
    work = work * 2
  }

  expect reports_within(case, work * 3)
}

// The methods find different faults in this, if it's asked to go wrong.
const two_faults = "if x % 2 == 0 and x > 4 \{ return 100 }; if x % 2 \{ return 101 }"

test "whichever method leads, each value gets what it does alone" {
  set_time_limit(120s)
  var rng = random.new(each(0..8))
  kinds = List.filled_by(30, _ => "{rng.below(8)}").join("")
  rest = """
    const kind = 0x{kinds} >> 4 * n & 7
    results 0 to 10
    if kind / 2 == 0 \{ x = 0; for i from 1 to 18 \{ x = (x * 2 + bits(1)) % 11 } }
    if kind / 2 == 1 \{ try 300 times \{ x = bits(7); reject if x > 10 } fallback \{ x = x % 11 } }
    if kind / 2 == 2 \{ x = bits(40) % 11 }
    if kind / 2 == 3 \{ x = bits(n % 16); x = x * x % 11 }
    if kind % 2 \{ {two_faults} }
    return x
    """
  values = List.filled_by(30, n => n)
  expect Case { rest, values, steps: each(10_000, 60_000, 2_000_000) }.check(keeps_going: true)
}

test "all six messages are the ordinary ones, though intervals would find another fault" {
  rest = """
    results 0 to 0; x = bits(12)
    if n == 8 \{ return 0 }
    if x % 2 == 0 and x > 50 \{ return 2 }
    if x % 2 \{ return 1 }
    return 0
    """
  case = Case { rest, values: [1, 2, 3, 4, 5, 6, 7, 8] }
  expect case.check(keeps_going: true)
  expect case.swept(keeps_going: true)
    != Case { ..case, method: :intervals }.swept(keeps_going: true)
}
