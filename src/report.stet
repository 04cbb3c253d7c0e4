// Writes up a count for a person to read.
import ./counter { Count }
import ./fraction { Fraction }
import ./number { Number, one }
import ./odds { Odds }
import ./outcomes { Outcomes }
import ./verdict { Verdict }

// How many of the results that tie for most or least likely are named.
const examples_shown = 6

pub fn summary(count: Count, outcomes: Outcomes) -> Text {
  claim result.starts_with(
    if count.odds.favors_none() { "verdict        uniform\n" } else { "verdict        biased\n" }
  )
  claim result.contains("\ntotal weight   " + signed_decimal(count.odds.total.value()) + "\n")
  claim any weight: Number {
    count.odds.is_highest(weight.value())
      and result.contains("most likely    " + extreme(weight, count.odds, outcomes))
  }

  claim any weight: Number {
    count.odds.is_lowest(weight.value())
      and result.contains("least likely   " + extreme(weight, count.odds, outcomes))
  }

  claim result.contains("distance       " + count.odds.distance().describe() + "\n")
  claim result.contains("ratio          " + count.odds.ratio().describe() + "\n")
  claim result.ends_with("expected bits  " + count.expected_bits.describe() + "\n")

  odds = count.odds
  """
    verdict        {Verdict.of_count(odds.is_uniform()).name}
    results        {outcomes.describe()}
    counted by     {count.method.title}
    total weight   {odds.total}
    most likely    {extreme(odds.highest_weight(), odds, outcomes)}
    least likely   {extreme(odds.lowest_weight(), odds, outcomes)}
    distance       {odds.distance().describe()}
    ratio          {odds.ratio().describe()}
    expected bits  {count.expected_bits.describe()}

    """
}

// Returns two lines, on the results that have this weight and on their chance.
fn extreme(weight: Number, odds: Odds, outcomes: Outcomes) -> Text {
  claim result
    == ties(weight, odds, outcomes)
      + "\n               weight "
      + signed_decimal(weight.value())
      + (if odds.results_with(weight.value()).size == 1 { ", chance " } else { " each, chance " })
      + Fraction { numerator: weight, denominator: odds.total }.describe()

  each_of = if odds.count_with(weight) == one { "" } else { " each" }
  chance = Fraction(weight, odds.total).describe()
  "{ties(weight, odds, outcomes)}\n               weight {weight}{each_of}, chance {chance}"
}

fn ties(weight: Number, odds: Odds, outcomes: Outcomes) -> Text {
  claim if odds.first_with(weight, 6) returns named {
    tied = odds.results_with(weight.value()).size
    if odds.favors_none() and tied != 1 {
      result == "all of them"
    } else if tied <= 6 {
      result == names(named, outcomes)
    } else {
      result == names(named, outcomes) + " and " + signed_decimal(tied - 6) + " more"
    }
  }

  count = odds.count_with(weight)
  if count != one and odds.is_uniform() { return "all of them" }
  named = odds.first_with(weight, examples_shown)
  unnamed = count.sub(Number(named.size))
  if unnamed.is_zero() {
    names(named, outcomes)
  } else {
    "{names(named, outcomes)} and {unnamed} more"
  }
}

spec fn with_commas(numbers: [Number]) -> [u8] {
  last = numbers.last() else return []
  if numbers.size == 1 { return signed_decimal(last.value()) }
  with_commas(numbers[..numbers.size - 1]) + ", " + signed_decimal(last.value())
}

fn names(results: [Number], outcomes: Outcomes) -> Text {
  claim if outcomes is :numbers(_, _) { result == with_commas(results) }

  var text = ""
  for at, n in results {
    if at > 0 { text.add(", ") }
    text.add(outcomes.name_of(n))
  }

  text
}

// Passes `add` a line for each result, with its weight. There may be too many to hold in memory.
pub fn list_weights<E>(odds: Odds, outcomes: Outcomes, add: fn([u8]) fails E) {
  // Every result is listed once, in order, with its own weight.
  claim before add_line(line, _) {
    any n: Number {
      n.value() == odds.results.first.value() + add_line.calls.size
        and line == outcomes.name_of(n) + "\t" + signed_decimal(odds.weight_at(n.value())) + "\n"
    }
  }

  claim if succeeds { add_line.calls.size == odds.results.numbers().size }

  var n = odds.results.first
  while odds.results.has(n) {
    invariant n.value() == odds.results.first.value() + add_line.calls.size
      and n.value() <= odds.results.end.value()

    add_line("{outcomes.name_of(n)}\t{odds.weight_of(n)}\n", add)
    n = n.next()
  }
}

// A claim can speak of the calls of this, but not of a closure's.
fn add_line<E>(line: Str, add: fn([u8]) fails E) { add(line) }
