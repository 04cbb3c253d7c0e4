// README.md gives the default budget about ten seconds and a gigabyte. These tests count with a
// part of the budget, and allow the same part of those, with some room to spare.
import tasks
import ./compiler
import ./counter { Method }

const steps = 2_000_000

fn settings(count: Size, value: Str) -> Text {
  List.filled_by(count, n => "v{n} = {value}").join("; ")
}

// Returns whether the count ends within the limits, by a verdict or by being too large.
fn stays_within(limits: tasks.Limits, source: Str, method: Method) -> Bool {
  program = compiler.compile(source)
  tasks.isolated(limits, () => {
    _ = counter.count(program, method, Budget(steps)) catch e { return e.cause is :too_large }
    true
  }) catch tasks.StopReport(_) {
    false
  }
}

const memory_limit = tasks.Limits { memory: 4 * steps }

test "thirty variables don't multiply the memory that a count takes" (method: Method) {
  source = "results 0 to 2 ** 40; {settings(30, "1")}; x = bits(20); y = x * x; return y + bits(1)"
  expect stays_within(memory_limit, source, method)
}

// A line that starts a recipe and makes each of its states large, and one that ends it with `y`.
fn large_state() -> (Text, Text) {
  numbers = "results -2 ** 9000 to 2 ** 9000"
  sum = List.filled_by(20, n => "v{n}").join(" + ")
  each(
    (numbers, "return y"),
    ("{numbers}; {settings(900, "1")}", "return y"),
    ("{numbers}; {settings(20, "bits(64)")}", "return y + 0 * ({sum})"),
    ("{numbers}; {settings(20, "bits(64) % 1000")}", "return y + 0 * ({sum})"),
    ("{numbers}; b = bits(64); {settings(20, "b")}", "return y + 0 * ({sum})"),
    ("{numbers}; try 30 times \{ reject if bits(64) < 5 } fallback \{}", "return y"),
    ("shuffle 256", "swap y & 255, y >> 8 & 255"),
  )
}

test "a count stays within its memory, whatever it holds and wherever it keeps it" {
  set_time_limit(120s)
  (start, end) = large_state()
  many = each("y = x * x", "y = x * x + 3 ** 50", "y = x * x + 3 ** 1000")
  keeping = each(
    "",
    "y = y + bits(1)",
    "try forever \{ z = bits(1); reject if z > y }",
    "y = bits(64) * (y + 2)",
  )

  expect stays_within(memory_limit, "{start}; x = bits(20); {many}; {keeping}; {end}", :intervals)
}

test "a loop stays within its memory, however many ways it's entered and left" (method: Method) {
  slots = settings(each(1, 30, 900), "1")
  (before, inside) = each((20, 1), (10, 6), (1, 20))
  attempt = "z = bits({inside}); z = z * z; reject if z == y + 2"
  source = "x = bits({before}); y = x * x; try forever \{ {attempt} }; return (y + z) % 2"
  expect stays_within(memory_limit, "results 0 to 1; {slots}; {source}", method)
}

// A test measures work and not time. By its measure, trying plain cases one by one takes 200 ms.
const time_limit = tasks.Limits { cpu: :total(800ms) }

test "a long shuffle, a mask with many runs and a rare fallback don't hold up a count" {
  rare = "if bits(1) \{ try 1000 times \{ reject if bits(64) < 5 } fallback \{}; return 0 }"
  source = each(
    "shuffle 256; swap 0, 255; x = bits(20); swap 0, x * x & 1",
    "results 0 to 1; b = bits(1); x = bits(20); return b + (x * x << 1) & 2 ** 1000 / 3 & 1",
    "results 0 to 1; {rare}; x = bits(20); return x * x & 1",
  )

  expect stays_within(time_limit, source, :intervals)
}

test "a count stays within its time, whatever the operator and its constant" {
  set_time_limit(120s)
  constant = each("(0x5555_5555 << 16)", "(2 ** 2000 / 3 << 16)")
  operation = each(
    "y {each("+", "*", "/", "%", "<", "&", "|", "xor")} {constant}",
    "{constant} xor y",
    "y & ~{constant}",
  )

  cases = "b = bits(1); x = bits(20); y = (x * x << 1) + b"
  expect stays_within(time_limit, "results 0 to 0; {cases}; y = {operation}; return 0", :intervals)
}

test "a count stays within its time, whatever each case holds and is added to" {
  set_time_limit(120s)
  (start, end) = large_state()
  rare = "try 1000 times \{ reject if bits(64) < 5 } fallback \{}; y = 0"
  cases = "x = bits(20); y = x * x & 1"
  branches = each(
    cases,
    "if bits(1) \{ {rare} } else \{ {cases} }",
    "if bits(1) \{ {rare} } else \{ {cases} }; y = y + bits(1)",
  )

  expect stays_within(time_limit, "{start}; {branches}; {end}", :intervals)
}

test "a table of results stays within its memory and its time, however long its weights are" {
  set_time_limit(120s)
  (width, last) = (each(8, 64, 1024), each(9_999, 14_000))
  digits = "for i from 1 to 4 \{ x = x * 10 + bits({width}) % 10 }"
  limits = tasks.Limits { ..time_limit, memory: memory_limit.memory }
  expect stays_within(limits, "results 0 to {last}; x = 0; {digits}; return x", :intervals)
}
