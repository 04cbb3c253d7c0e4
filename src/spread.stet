// Finds which numbers a value takes over a region, and how many inputs give each.
import ./intervals
import ./number { Number }
import ./region { Region }
import ./span { Span }
import ./stripes { Stripes }
import ./value { Value }

// Returns sets of numbers, each with a count of inputs that every one of its members gets.
pub fn spread(region: Region, value: Value) -> List<(Stripes, Number)> {
  [(Stripes { span: Span.only(intervals.constant(region, value)) }, region.input_count())]
}
