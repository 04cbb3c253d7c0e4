// README.md gives the default budget about ten seconds and a gigabyte. These tests count with a
// part of the budget, and allow the same part of those, with some room to spare.
import tasks
import ./compiler
import ./counter { Method }

const steps = 5_000_000

fn settings(count: Size, value: Str) -> Text {
  List.filled_by(count, n => "v{n} = {value}").join("; ")
}

// Returns whether the count ends within the limits, by a verdict or by being too large.
fn stays_within(limits: tasks.Limits, source: Str, method: Method) -> Bool {
  program = compiler.compile(source)
  tasks.isolated(limits, () => {
    _ = counter.count(program, method, Budget(steps)) catch e { return e.cause is :too_large }
    true
  }) catch tasks.StopReport(_) {
    false
  }
}

const memory_limit = tasks.Limits { memory: 4 * steps }

test "thirty variables don't multiply the memory that a count takes" (method: Method) {
  source = "results 0 to 2 ** 40; {settings(30, "1")}; x = bits(20); y = x * x; return y + bits(1)"
  expect stays_within(memory_limit, source, method)
}
