// A model of a sweep, which edits the recipe's text for each value, runs it alone and reads the
// figures back from its ordinary report.
import ../budget { Budget }
import ../choice
import ../compiler
import ../counter { Method }
import ../number { Number }
import ../report
import ../sweep { Job }
import ../sweep_report
import ../template { Template }
import ./rational { Rational, integer_of }

// `rest` is all of a recipe but its first constant, n.
pub data Case { rest: Text, values: List<Int>, method: Method? = none, steps: Size = 20_000_000 }

pub fn Case.job(self, keeps_going: Bool) -> Job {
  Job {
    template: Template("const n = 1\n{@rest}", "n"),
    method: @method,
    budget: Budget(@steps),
    keeps_going,
  }
}

pub fn Case.swept(self, keeps_going: Bool) -> Text {
  values = @values.map(value => Number(value))
  swept = @job(keeps_going).sweep(values, keeps_rows: true) catch e { return "{e.cause}: {e}" }
  var printed = sweep_report.summary(swept, "n", values, keeps_going)
  sweep_report.list_values(swept, line => printed.add(line.utf8_lossy()))
  printed + swept.refusals.explained.map(reason => "{reason.cause}: {reason}").join("\n")
}

fn Case.alone(self, value: Int) -> Text {
  edited = compiler.compile("const n = {value}\n{@rest}")
  count = if @method is some(method) {
    counter.count(edited, method, Budget(@steps))
  } else {
    choice.count_either_way(edited, Budget(@steps))
  }

  report.summary(count, edited.outcomes)
}

fn field(printed: Str, label: Str) -> Text {
  printed.lines().filter_map(line => line.strip_prefix(label))[0].trim()
}

fn is_less(a: Str, b: Str) -> Bool {
  if a == "infinite" or b == "infinite" { return a != "infinite" }
  read_fraction(a).is_below(read_fraction(b))
}

fn read_fraction(described: Str) -> Rational {
  (numerator, denominator) = described.cut(' ').0.cut('/')
  Rational(integer_of(numerator), integer_of(denominator else "1"))
}

fn worst(reports: Map<Int, Text>, label: Str) -> Text {
  for value, printed in reports {
    figure = field(printed, label)
    if not reports.any((_, other) => is_less(figure, field(other, label))) {
      return "n = {value}: {figure}"
    }
  }

  panic("some value is the worst")
}

fn runs(values: [Int]) -> Text {
  if values.is_empty() { return "none" }
  firsts = values.filter(value => not values.has(value - 1))
  lasts = values.filter(value => not values.has(value + 1))
  named = List.filled_by(min(firsts.size, 7), at => {
    if at == 6 {
      "..."
    } else if firsts[at] == lasts[at] {
      "{firsts[at]}"
    } else {
      "{firsts[at]} to {lasts[at]}"
    }
  })

  "{named.join(", ")} ({values.size} in all)"
}

fn Case.modeled(self, keeps_going: Bool) -> Text {
  var reports = Map<Int, Text>(), messages = Map<Int, Text>(), listing = ""
  for value in @values {
    printed = @alone(value) catch e {
      messages[value] = "{e.cause}: n = {value}: {e}"
      if not keeps_going { return messages.values()[0] }
      listing.add("{value}\t{e.cause.name.replace("_", " ")}\t-\t-\t-\n")
      continue
    }

    fields = ["verdict", "distance", "ratio", "expected bits"].map(
      label => "{field(printed, label).cut(' ').0}"
    )
    listing.add("{value}\t{fields.join("\t")}\n")
    reports[value] = printed
  }

  if reports.is_empty() { return messages.values()[0] }
  uniform = reports.filter((_, printed) => field(printed, "verdict") == "uniform").keys()
  biased = reports.keys().filter(value => not uniform.has(value))
  verdict = if uniform == @values {
    "uniform"
  } else if biased.is_empty() {
    "undecided"
  } else {
    "biased"
  }

  refused = if keeps_going { "refused for    {runs(messages.keys())}\n" } else { "" }
  """
    verdict        {verdict}
    values of n    {runs(@values)}
    uniform for    {runs(uniform)}
    biased for     {runs(biased)}
    {refused}worst distance {worst(reports, "distance")}
    worst ratio    {worst(reports, "ratio")}
    most bits      {worst(reports, "expected bits")}
    {listing}{messages.values().first_items(6).join("\n")}
    """
}

// Returns whether the sweep has a verdict.
pub fn Case.check(self, keeps_going: Bool = false) -> Bool {
  expected = @modeled(keeps_going)
  expect @swept(keeps_going) == expected
  expected.starts_with("verdict")
}
