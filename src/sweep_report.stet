// Writes up a sweep for a person to read.
import ./figure { Figure }
import ./findings { Row }
import ./number { Number }
import ./span { Span }
import ./sweep { Refused, Sweep }
import ./verdict { Verdict }

const runs_shown = 6

pub fn summary(sweep: Sweep, name: Str, values: [Number], keeps_going: Bool) -> Text {
  claim result.starts_with(match sweep.verdict() {
    :uniform => "verdict        uniform\n"
    :biased => "verdict        biased\n"
    :undecided => "verdict        undecided\n"
  })

  found = sweep.found
  refused = if keeps_going { "\nrefused for    {describe(sweep.refusals.values())}" } else { "" }
  """
    verdict        {sweep.verdict().name}
    {"values of {name}".pad_end(14)} {describe(values)}
    uniform for    {describe(found.uniform)}
    biased for     {describe(found.biased)}{refused}
    worst distance {worst(name, found.worst_distance, found.worst_distance.distance)}
    worst ratio    {worst(name, found.worst_ratio, found.worst_ratio.ratio)}
    most bits      {worst(name, found.most_bits, found.most_bits.bits)}

    """
}

// Gives the lines of `--each`, with the refused values in their places among the counted ones.
pub fn list_values<E>(sweep: Sweep, add: fn([u8]) fails E) {
  var refused = sweep.refusals.all[..]
  for row in sweep.found.kept {
    below = refused.partition_point(other => other.value.is_below(row.value))
    for other in refused[..below] { add(refused_line(other)) }
    refused = refused[below..]
    add(line(row))
  }

  for other in refused { add(refused_line(other)) }
}

fn refused_line(refused: Refused) -> Text {
  cause = match refused.cause {
    :mistake => "mistake"
    :too_large => "too large"
  }

  "{refused.value}\t{cause}\t-\t-\t-\n"
}

fn line(row: Row) -> Text {
  figures = "{row.distance.exact()}\t{row.ratio.exact()}\t{row.bits.exact()}"
  "{row.value}\t{Verdict.of_count(row.is_uniform).name}\t{figures}\n"
}

fn worst(name: Str, row: Row, figure: Figure) -> Text {
  "{name} = {row.value}: {figure.describe()}"
}

// The values have to be in rising order.
fn describe(values: [Number]) -> Text {
  if values.is_empty() { return "none" }
  runs = runs_of(values)
  shown = runs.first_items(runs_shown).map(run => {
    if run.first == run.last() { "{run.first}" } else { "{run.first} to {run.last()}" }
  })

  "{shown.join(", ")}{if runs.size > runs_shown { ", ..." } else { "" }} ({values.size} in all)"
}

fn runs_of(values: [Number]) -> List<Span> {
  var runs = List<Span>()
  for value in values {
    if edit runs.last() is some(run) and run.end == value {
      run.end = value.next()
    } else {
      runs.push(Span.only(value))
    }
  }

  runs
}
