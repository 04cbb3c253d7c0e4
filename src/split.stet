// What has to be done to a region before an operation has one exact formula on it. The operation
// fails with a Split, and is then tried again on each part.
import ./number { Number, one }
import ./region { Region }
import ./stripes { Division }
import ./value { Axis, Value }

pub type Split =
  | cut(Axis, at: Number)
  | cases(Axis)  // This makes a part for each number that the axis takes.
  | divide(source: Size, Division)
  | unzip(source: Size)
  | join(high: Size, low: Size)

// Returns about how many parts the split makes.
pub fn Split.part_count(self, region: Region) -> Number {
  match self {
    :cut(_, _) => Number(2)
    :cases(axis) => region.range(axis).size()
    :divide(_, _) | :join(_, _) => one
    :unzip(_) => Number(3)
  }
}

pub fn cheapest(region: Region, splits: [Split]) -> Split {
  var best = splits[0]
  for split in splits {
    if split.part_count(region).is_below(best.part_count(region)) { best = split }
  }

  best
}

// Returns a split that fixes one of the axes which a value depends on.
pub fn to_fix(region: Region, value: Value) -> Split {
  require not value.terms.is_empty()

  axes = value.terms.flat_map(term => [term.axis, Axis { ..term.axis, part: :input }])
  cheapest(region, axes.map(axis => Split.cases(axis)))
}

// Returns a split that rids a source of its division.
pub fn to_undivide(region: Region, source: Size) -> Split {
  if region.pattern(source).division.scale == one { return :unzip(source) }
  cheapest(region, value.Part.all.map(part => Split.cases(Axis { source, part })))
}

// Returns a split that brings a value closer to depending on the input of just one source.
pub fn to_untangle(region: Region, value: Value) -> Split {
  var splits: List<Split> = [to_fix(region, value)]
  for term in value.terms {
    source = term.axis.source
    if region.sources[source].pattern is not none { splits.push(to_undivide(region, source)) }
    next_digit = term.factor.mul(region.sources[source].span.size()).abs()
    for other in value.terms {
      high = other.axis.source
      if other.factor.abs() == next_digit and region.can_join(high, source) {
        splits.push(:join(high, source))
      }
    }
  }

  cheapest(region, splits)
}
