// What a sweep has found for the values that it counted, and which of them are the worst.
import ./figure { Figure }
import ./number { Number }

// What was found for one value.
pub data Row { value: Number, is_uniform: Bool, distance: Figure, ratio: Figure, bits: Figure }

pub type Measure = distance | ratio | bits

pub spec fn Row.figure(self, measure: Measure) -> Figure {
  match measure {
    :distance => @distance
    :ratio => @ratio
    :bits => @bits
  }
}

// Says that no row beats this one, and that it's the first of those that tie.
pub spec fn Row.is_worst_of(self, rows: [Row], measure: Measure) -> Bool {
  (every row in rows { not row.figure(measure).beats(@figure(measure)) })
    and any at in 0..rows.size {
      rows[at] == self and every i in 0..at { @figure(measure).beats(rows[i].figure(measure)) }
    }
}

proof fn Row.against_one_more(self, rows: [Row], next: Row, measure: Measure) {
  require @is_worst_of(rows, measure)
  claim if next.figure(measure).beats(@figure(measure)) {
    next.is_worst_of(rows + [next], measure)
  } else {
    @is_worst_of(rows + [next], measure)
  }

  (worst, new) = (@figure(measure), next.figure(measure))
  if new.beats(worst) {
    prove every row in rows {
      new.beats(row.figure(measure)) and not row.figure(measure).beats(new)
    }
  }
}

// A row's figures can be very long, so the rows are only kept if they're going to be listed.
pub type Findings {
  pub readonly rows: ProofOnly<List<Row>>,
  pub readonly keeps_rows: Bool,
  pub readonly kept: List<Row>,
  pub readonly uniform: List<Number>,
  pub readonly biased: List<Number>,
  pub readonly worst_distance: Row,
  pub readonly worst_ratio: Row,
  pub readonly most_bits: Row,
}
  claim if @keeps_rows { @kept == @rows }
  claim @uniform == @rows.filter(row => row.is_uniform).map(row => row.value)
  claim @biased == @rows.filter(row => not row.is_uniform).map(row => row.value)
  claim @worst_distance.is_worst_of(@rows, :distance)
  claim @worst_ratio.is_worst_of(@rows, :ratio)
  claim @most_bits.is_worst_of(@rows, :bits)

pub spec fn Findings.times_counted(self, value: Number) -> Int {
  @uniform.count_of(value) + @biased.count_of(value)
}

pub fn Findings.new(first: Row, keeps_rows: Bool) -> Findings {
  claim result.rows == [first] and result.keeps_rows == keeps_rows

  Findings {
    rows: proof_only([first]),
    keeps_rows,
    kept: if keeps_rows { [first] } else { [] },
    uniform: if first.is_uniform { [first.value] } else { [] },
    biased: if first.is_uniform { [] } else { [first.value] },
    worst_distance: first,
    worst_ratio: first,
    most_bits: first,
  }
}

pub fn Findings.add(edit self, row: Row) {
  claim @rows == old @rows + [row] and @keeps_rows == old @keeps_rows
  claim every n: Number {
    @times_counted(n) == (old self).times_counted(n) + [row.value].count_of(n)
  }

  proof @worst_distance.against_one_more(@rows, row, :distance)
  proof @worst_ratio.against_one_more(@rows, row, :ratio)
  proof @most_bits.against_one_more(@rows, row, :bits)
  @rows = proof_only(@rows + [row])
  if @keeps_rows { @kept.push(row) }
  if row.is_uniform { @uniform.push(row.value) } else { @biased.push(row.value) }
  if row.distance.is_above(@worst_distance.distance) { @worst_distance = row }
  if row.ratio.is_above(@worst_ratio.ratio) { @worst_ratio = row }
  if row.bits.is_above(@most_bits.bits) { @most_bits = row }
}
