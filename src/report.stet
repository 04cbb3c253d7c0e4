// Writes up a count for a person to read.
import ./counter { Count }
import ./fraction { Fraction }
import ./number { Number, one }
import ./odds { Odds }
import ./outcomes { Outcomes }

// How many of the results that tie for most or least likely are named.
const examples_shown = 6

pub fn verdict(odds: Odds) -> Str {
  if odds.is_uniform() { "uniform" } else { "biased" }
}

pub fn summary(count: Count, outcomes: Outcomes) -> Text {
  odds = count.odds
  [
    row("verdict", verdict(odds)),
    row("results", outcomes.describe()),
    row("counted by", count.method.title),
    row("total weight", "{odds.total}"),
    extreme("most likely", odds.highest_weight(), odds, outcomes),
    extreme("least likely", odds.lowest_weight(), odds, outcomes),
    row("distance", odds.distance().describe()),
    row("expected bits", count.expected_bits.describe()),
  ].join("")
}

fn row(label: Str, text: Str) -> Text { "{label.pad_end(15)}{text}\n" }

fn extreme(label: Str, weight: Number, odds: Odds, outcomes: Outcomes) -> Text {
  count = odds.count_with(weight)
  names = odds.first_with(weight, examples_shown).map(result => outcomes.name_of(result))
  unnamed = count.sub(Number(names.size))
  which = if count != one and odds.is_uniform() {
    "all of them"
  } else if unnamed.is_zero() {
    names.join(", ")
  } else {
    "{names.join(", ")} and {unnamed} more"
  }

  chance = Fraction(weight, odds.total).describe()
  row(label, which)
    + row("", "weight {weight}{if count == one { "" } else { " each" }}, chance {chance}")
}

// Passes `add` a line for each result, with its weight. There may be too many to hold in memory.
pub fn list_weights<E>(odds: Odds, outcomes: Outcomes, add: fn([u8]) fails E) {
  var result = odds.results.first
  while odds.results.has(result) {
    add("{outcomes.name_of(result)}\t{odds.weight_of(result)}\n")
    result = result.next()
  }
}
