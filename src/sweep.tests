// Compares a sweep with a model, which edits the recipe's text for each value, runs it alone and
// reads the figures back from its ordinary report.
import random
import sim
import tasks
import ./choice
import ./compiler
import ./models/generator { some_sketch }
import ./models/rational { Rational, integer_of }
import ./report
import ./sweep_report

// `rest` is all of a recipe but its first constant, n.
data Case { rest: Text, values: List<Int>, method: Method? = none, steps: Size = 20_000_000 }

fn Case.job(self, keeps_going: Bool) -> Job {
  Job {
    template: Template("const n = 1\n{@rest}", "n"),
    method: @method,
    budget: Budget(@steps),
    keeps_going,
  }
}

fn Case.swept(self, keeps_going: Bool) -> Text {
  values = @values.map(value => Number(value))
  sweep = @job(keeps_going).sweep(values, keeps_rows: true) catch e { return "{e.cause}: {e}" }
  var printed = sweep_report.summary(sweep, "n", values, keeps_going)
  sweep_report.list_values(sweep, line => printed.add(line.utf8_lossy()))
  printed + sweep.refusals.explained.map(reason => "{reason.cause}: {reason}").join("\n")
}

fn Case.alone(self, value: Int) -> Text {
  edited = compiler.compile("const n = {value}\n{@rest}")
  count = if @method is some(method) {
    counter.count(edited, method, Budget(@steps))
  } else {
    choice.count_either_way(edited, Budget(@steps))
  }

  report.summary(count, edited.outcomes)
}

fn field(printed: Str, label: Str) -> Text {
  printed.lines().filter_map(line => line.strip_prefix(label))[0].trim()
}

fn is_less(a: Str, b: Str) -> Bool {
  if a == "infinite" or b == "infinite" { return a != "infinite" }
  read_fraction(a).is_below(read_fraction(b))
}

fn read_fraction(described: Str) -> Rational {
  (numerator, denominator) = described.cut(' ').0.cut('/')
  Rational(integer_of(numerator), integer_of(denominator else "1"))
}

fn worst(reports: Map<Int, Text>, label: Str) -> Text {
  for value, printed in reports {
    figure = field(printed, label)
    if not reports.any((_, other) => is_less(figure, field(other, label))) {
      return "n = {value}: {figure}"
    }
  }

  panic("some value is the worst")
}

fn runs(values: [Int]) -> Text {
  if values.is_empty() { return "none" }
  firsts = values.filter(value => not values.has(value - 1))
  lasts = values.filter(value => not values.has(value + 1))
  named = List.filled_by(min(firsts.size, 7), at => {
    if at == 6 {
      "..."
    } else if firsts[at] == lasts[at] {
      "{firsts[at]}"
    } else {
      "{firsts[at]} to {lasts[at]}"
    }
  })

  "{named.join(", ")} ({values.size} in all)"
}

fn Case.modeled(self, keeps_going: Bool) -> Text {
  var reports = Map<Int, Text>(), messages = Map<Int, Text>(), listing = ""
  for value in @values {
    printed = @alone(value) catch e {
      messages[value] = "{e.cause}: n = {value}: {e}"
      if not keeps_going { return messages.values()[0] }
      listing.add("{value}\t{e.cause.name.replace("_", " ")}\t-\t-\t-\n")
      continue
    }

    fields = ["verdict", "distance", "ratio", "expected bits"].map(
      label => "{field(printed, label).cut(' ').0}"
    )
    listing.add("{value}\t{fields.join("\t")}\n")
    reports[value] = printed
  }

  if reports.is_empty() { return messages.values()[0] }
  uniform = reports.filter((_, printed) => field(printed, "verdict") == "uniform").keys()
  biased = reports.keys().filter(value => not uniform.has(value))
  verdict = if uniform == @values {
    "uniform"
  } else if biased.is_empty() {
    "undecided"
  } else {
    "biased"
  }

  refused = if keeps_going { "refused for    {runs(messages.keys())}\n" } else { "" }
  """
    verdict        {verdict}
    values of n    {runs(@values)}
    uniform for    {runs(uniform)}
    biased for     {runs(biased)}
    {refused}worst distance {worst(reports, "distance")}
    worst ratio    {worst(reports, "ratio")}
    most bits      {worst(reports, "expected bits")}
    {listing}{messages.values().first_items(6).join("\n")}
    """
}

// Returns whether the sweep has a verdict.
fn Case.check(self, keeps_going: Bool = false) -> Bool {
  expected = @modeled(keeps_going)
  expect @swept(keeps_going) == expected
  expected.starts_with("verdict")
}

// Each draws w bits at a time. Some go wrong for some bounds.
const helpers: List<Text> = [
  "return bits(w) % n",
  "return bits(w) * n >> w",
  "return bits(w) / (2 ** w / n)",
  "return bits(w) & n - 1",
  "x = bits(w); return (x xor x >> 3) % n",
  "try forever \{ m = bits(w) * n; reject if m % 2 ** w < 2 ** w % n }; return m >> w",
  "try forever \{ m = bits(w) * n; reject if m % 2 ** w < 2 ** w % n - 1 }; return m >> w",
  "try 3 times \{ x = bits(bit_length(n - 1)); reject if x >= n } fallback \{ x = x - n }; return x",
]

fn some_case(seed: Int) -> Case {
  var rng = random.new(seed)
  values = List.filled_by(rng.between(1, 24), _ => rng.between(0, 40))
  Case {
    rest: "const w = {rng.between(4, 11)}; results 0 to n - 1\n{helpers[rng.below(helpers.size)]}",
    values: Set.of(values).keys().sorted(),
    method: Method.all.get(rng.below(4)),
    steps: if rng.below(3) == 0 { 100 << rng.below(10) } else { 20_000_000 },
  }
}

test "a sweep of a helper agrees with its values run alone" (seed: Int) {
  set_time_limit(120s)
  for keeps_going in [false, true] { _ = some_case(seed).check(keeps_going) }
}

test "of some fixed sweeps, about half have a verdict" {
  set_time_limit(120s)
  expect 100 < List.filled_by(300, seed => seed).count(seed => some_case(seed).check()) < 200
}

test "a sweep of a made-up recipe agrees with its values run alone" (seed: Int) {
  set_time_limit(120s)
  rest = some_sketch(seed, :narrow).source(0, 31).replace("results 0 to 31", "results 0 to n")
  for keeps_going in [false, true] { _ = Case { rest, values: [15, 31, 32] }.check(keeps_going) }
}

test "every order of uniform, biased, wrong and too large values agrees with them run alone" {
  kinds = each(0..256)  // Each value has two bits.
  rest = """
    const kind = {kinds} >> 2 * n & 3
    results 0 to 1
    if kind == 1 \{ return bits(n + 2) % 3 % 2 }
    if kind == 2 \{ return bits(2) }
    if kind == 3 \{ return bits(64) < bits(64) }
    return bits(1)
    """
  has_counted_value = (kinds & 0b10_10_10_10) != 0b10_10_10_10
  expect Case { rest, values: [0, 1, 2, 3], steps: 10_000 }.check(keeps_going: true)
    == has_counted_value
}

test "values after the sixth refusal get the same causes and figures as they do alone" {
  set_time_limit(120s)
  rest = "const w = 9; results 0 to n - 1\n{helpers[each(0..helpers.size)]}"
  values = List.filled_by(24, at => at - 6)
  _ = Case { rest, values, steps: each(500, 5_000, 20_000_000) }.check(keeps_going: true)
}

test "all six messages are the ordinary ones, though intervals would find another fault" {
  rest = """
    results 0 to 0; x = bits(12)
    if n == 8 \{ return 0 }
    if x % 2 == 0 and x > 50 \{ return 2 }
    if x % 2 \{ return 1 }
    return 0
    """
  case = Case { rest, values: [1, 2, 3, 4, 5, 6, 7, 8] }
  expect case.check(keeps_going: true)
  expect case.swept(keeps_going: true)
    != Case { ..case, method: :intervals }.swept(keeps_going: true)
}

// A test measures work and not time, so this gives the same answer on every machine.
fn Case.reports_within(self, work: Duration) -> Bool {
  tasks.isolated(tasks.Limits { cpu: :total(work) }, () => {
    _ = @job(keeps_going: true).sweep(@values.map(value => Number(value)), keeps_rows: false)
    true
  }) catch _ {
    false
  }
}

// Each sets x to a number below n. Some are far quicker by one method, and some by the other.
const reductions: List<Text> = [
  "x = bits(12) % n",
  "x = bits(64) * n >> 64",
  "x = bits(9); x = x * x % n",
  "x = 0; for i from 1 to 14 \{ x = (x * 2 + bits(1)) % n }",
  "x = 0; for i from 1 to 24 \{ x = (x * 2 + bits(1)) % n }",
  "x = 0; for i from 1 to 24 \{ x = x * 2 + bits(1); if x >= n \{ x = x - n } }",
  "x = 0; for i from 1 to 4 \{ x = (x * 256 + bits(8)) % n }",
  "try 300 times \{ x = bits(8); reject if x >= n } fallback \{ x = x % n }",
  "try 100 times \{ x = bits(11); reject if x < 2 ** 11 % n } fallback \{}; x = x % n",
]

test "a sweep takes about the work of the quicker method, whichever that is" {
  set_time_limit(120s)
  sim.allow_panics(100)                            // A sweep that's stopped counts as one.
  ending = each("return x", "return x + (n > 9)")  // The second goes wrong for most values.

  // The values below 1 use up the six messages, each of which takes as long as it does alone.
  case = Case {
    rest: "results 0 to n - 1; {each(reductions)}; {ending}",
    values: List.filled_by(66, at => at - 5),
  }

  var work = 10ms
  while not Method.all.any(method => Case { ..case, method }.reports_within(work)) {
    work = work * 2
  }

  expect case.reports_within(work * 3)
}

// The methods find different faults in this, if it's asked to go wrong.
const two_faults = "if x % 2 == 0 and x > 4 \{ return 100 }; if x % 2 \{ return 101 }"

test "whichever method leads, each value gets what it does alone" {
  set_time_limit(120s)
  var rng = random.new(each(0..8))
  kinds = List.filled_by(30, _ => "{rng.below(8)}").join("")
  rest = """
    const kind = 0x{kinds} >> 4 * n & 7
    results 0 to 10
    if kind / 2 == 0 \{ x = 0; for i from 1 to 18 \{ x = (x * 2 + bits(1)) % 11 } }
    if kind / 2 == 1 \{ try 300 times \{ x = bits(7); reject if x > 10 } fallback \{ x = x % 11 } }
    if kind / 2 == 2 \{ x = bits(40) % 11 }
    if kind / 2 == 3 \{ x = bits(n % 16); x = x * x % 11 }
    if kind % 2 \{ {two_faults} }
    return x
    """
  values = List.filled_by(30, n => n)
  expect Case { rest, values, steps: each(10_000, 60_000, 2_000_000) }.check(keeps_going: true)
}
