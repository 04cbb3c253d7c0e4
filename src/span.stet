// An interval of whole numbers.
import ./number { Number, zero }

// `end` is just past the last number. The span is empty unless `first` is below it.
pub data Span { first: Number, end: Number }

pub fn Span.new(take first: Number, take end: Number) -> Span { Span { first, end } }

pub spec fn Span.holds(self, n: Int) -> Bool { @first.value() <= n < @end.value() }

pub spec fn Span.numbers(self) -> [Int] { range_list(@first.value(), @end.value()) }

pub fn Span.only(n: Number) -> Span { Span(n, n.next()) }

pub fn Span.last(self) -> Number { @end.previous() }

pub fn Span.size(self) -> Number { @end.sub(@first).max(zero) }

pub fn Span.is_empty(self) -> Bool { not @first.is_below(@end) }

pub fn Span.has(self, n: Number) -> Bool { not n.is_below(@first) and n.is_below(@end) }

pub fn Span.within(self, other: Span) -> Span { Span(@first.max(other.first), @end.min(other.end)) }

pub fn Span.shifted(self, distance: Number) -> Span {
  Span(@first.add(distance), @end.add(distance))
}

// Returns the numbers below `at`, and the rest.
pub fn Span.cut(self, at: Number) -> List<Span> {
  middle = at.max(@first).min(@end)
  [Span(@first, middle), Span(middle, @end)]
}
