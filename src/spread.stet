// Finds which numbers a value takes over a region, and how many inputs give each.
import ./number { Number, one, zero }
import ./region { Region }
import ./span { Span }
import ./split { to_undivide, to_untangle }
import ./stripes { Division, Pattern, Stripes, inverse }
import ./value { Term, Value }

// Some inputs for every member of a set. The sets of several layers may overlap.
pub data Layer { members: Stripes, inputs: Number }

// Fails with a Split if there's no closed form. The value has to use every source of the region.
pub fn spread(region: Region, value: Value) -> List<Layer> {
  require region.sources.size <= value.terms.size

  if value.terms.is_empty() { return [solid(Span.only(value.constant), one)] }
  [term] = value.terms else fail to_untangle(region, value)
  source = region.sources[term.axis.source]
  if term.factor.abs() != one and source.pattern is not none {
    fail to_undivide(region, term.axis.source)
  }

  layers = match term.axis.part {
    :input => [Layer { members: source, inputs: one }]
    :quotient => quotients(source.span, region.pattern(term.axis.source))
    :remainder => remainders(source.span, region.pattern(term.axis.source))
  }

  layers
    .filter(layer => not layer.members.span.is_empty())
    .map(layer => Layer { ..layer, members: image(layer.members, term, value.constant) })
}

fn solid(take span: Span, take inputs: Number) -> Layer {
  Layer { members: Stripes { span }, inputs }
}

// A stretch of `length` numbers holds `length / period` numbers of each residue, and one more of
// the residues that it starts with. `phase` says how far into the stretch a member's residue first
// is.
fn shared_out(span: Span, length: Number, take phase: Division) -> List<Layer> {
  (each, left_over) = length.div_mod(phase.divisor)
  lucky = Pattern { division: phase, window: Span(zero, left_over) }
  [solid(span, each), Layer { members: Stripes { span, pattern: lucky }, inputs: one }]
}

// The dividends are a `scale` apart, and a quotient gets those that fall in its window. Only the
// first and last windows can be cut short by the ends of the inputs.
fn quotients(inputs: Span, pattern: Pattern) -> List<Layer> {
  Division { scale, offset, divisor } = pattern.division
  (first, last) =
    (pattern.division.quotient(inputs.first), pattern.division.quotient(inputs.last()))
  var ends: List<Number> = [first, last]
  ends.dedup()
  phase = Division {
    scale: divisor.neg(),
    offset: offset.sub(pattern.window.first),
    divisor: scale,
  }

  ends.map(end => solid(Span.only(end), pattern.with_quotient(end).within(inputs).size()))
    + shared_out(Span(first.next(), last), pattern.window.size(), phase)
}

// A remainder comes from the inputs of one residue, which undoing the scale finds.
fn remainders(inputs: Span, pattern: Pattern) -> List<Layer> {
  Division { scale, offset, divisor } = pattern.division
  undo = inverse(scale, divisor)
  phase = Division { scale: undo, offset: undo.mul(offset).add(inputs.first).neg(), divisor }
  shared_out(pattern.window, inputs.size(), phase)
}

// Returns the numbers `factor * n + constant`, for each member n.
fn image(members: Stripes, term: Term, constant: Number) -> Stripes {
  require members.pattern is none or term.factor.abs() == one

  factor = term.factor
  (a, b) =
    (members.span.first.mul(factor).add(constant), members.span.last().mul(factor).add(constant))
  pattern = if members.pattern is some(Pattern { division, window }) {
    scale = division.scale.mul(factor)
    Pattern {
      division: Division { ..division, scale, offset: division.offset.sub(scale.mul(constant)) },
      window,
    }
  } else {
    Pattern {
      division: Division { scale: one, offset: constant.neg(), divisor: factor.abs() },
      window: Span.only(zero),
    }
  }

  Stripes { span: Span(a.min(b), a.max(b).next()), pattern }
}
