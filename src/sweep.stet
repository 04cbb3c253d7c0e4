// Counts a recipe for each value of a constant, and finds the worst of them.
import ./budget { Budget }
import ./counter { Count, Method }
import ./figure { Figure }
import ./number { Number }
import ./program { Program }
import ./race { Race }
import ./refusal { Cause, Refusal }
import ./template { Template }
import ./value_list { is_rising }
import ./verdict { Verdict }

const refusals_explained = 6

// What was found for one value.
pub data Row { value: Number, is_uniform: Bool, distance: Figure, ratio: Figure, bits: Figure }

pub type Measure = distance | ratio | bits

pub spec fn Row.figure(self, measure: Measure) -> Figure {
  match measure {
    :distance => @distance
    :ratio => @ratio
    :bits => @bits
  }
}

// Says that no row beats this one, and that it's the first of those that tie.
pub spec fn Row.is_worst_of(self, rows: [Row], measure: Measure) -> Bool {
  (every row in rows { not row.figure(measure).beats(@figure(measure)) })
    and any at in 0..rows.size {
      rows[at] == self and every i in 0..at { @figure(measure).beats(rows[i].figure(measure)) }
    }
}

proof fn Row.against_one_more(self, rows: [Row], next: Row, measure: Measure) {
  require @is_worst_of(rows, measure)
  claim if next.figure(measure).beats(@figure(measure)) {
    next.is_worst_of(rows + [next], measure)
  } else {
    @is_worst_of(rows + [next], measure)
  }

  (worst, new) = (@figure(measure), next.figure(measure))
  if new.beats(worst) {
    prove every row in rows {
      new.beats(row.figure(measure)) and not row.figure(measure).beats(new)
    }
  }
}

pub data Refused { value: Number, cause: Cause }

// The values that a sweep went past. A message can be very long, so only the first few are kept.
pub type Refusals {
  pub readonly all: List<Refused> = [],
  pub readonly explained: List<Refusal> = [],
}
  claim @explained.size == min(@all.size, 6)

fn Refusals.needs_message(self) -> Bool { @explained.size < refusals_explained }

fn Refusals.add(edit self, value: Number, reason: Refusal) {
  if @needs_message() { @explained.push(reason) }
  @all.push(Refused { value, cause: reason.cause })
}

pub fn Refusals.values(self) -> List<Number> { @all.map(refused => refused.value) }

// A row's figures can be very long, so `kept` only has the rows if they're going to be listed.
pub type Sweep {
  pub readonly rows: ProofOnly<List<Row>>,
  pub readonly kept: List<Row>,
  pub readonly uniform: List<Number>,
  pub readonly biased: List<Number>,
  pub readonly refusals: Refusals = Refusals {},
  pub readonly worst_distance: Row,
  pub readonly worst_ratio: Row,
  pub readonly most_bits: Row,
}
  claim @uniform == @rows.filter(row => row.is_uniform).map(row => row.value)
  claim @biased == @rows.filter(row => not row.is_uniform).map(row => row.value)
  claim @worst_distance.is_worst_of(@rows, :distance)
  claim @worst_ratio.is_worst_of(@rows, :ratio)
  claim @most_bits.is_worst_of(@rows, :bits)

spec fn Sweep.times_counted(self, value: Number) -> Int {
  @uniform.count_of(value) + @biased.count_of(value)
}

fn Sweep.new(first: Row, keeps_rows: Bool) -> Sweep {
  claim result.rows == [first]
  claim if keeps_rows { result.kept == [first] }

  Sweep {
    rows: proof_only([first]),
    kept: if keeps_rows { [first] } else { [] },
    uniform: if first.is_uniform { [first.value] } else { [] },
    biased: if first.is_uniform { [] } else { [first.value] },
    worst_distance: first,
    worst_ratio: first,
    most_bits: first,
  }
}

fn Sweep.add(edit self, row: Row, keeps_rows: Bool) {
  claim @rows == old @rows + [row]
  claim every n: Number {
    @times_counted(n) == (old self).times_counted(n) + [row.value].count_of(n)
  }

  claim if keeps_rows { @kept == old @kept + [row] }

  proof @worst_distance.against_one_more(@rows, row, :distance)
  proof @worst_ratio.against_one_more(@rows, row, :ratio)
  proof @most_bits.against_one_more(@rows, row, :bits)
  @rows = proof_only(@rows + [row])
  if keeps_rows { @kept.push(row) }
  if row.is_uniform { @uniform.push(row.value) } else { @biased.push(row.value) }
  if row.distance.is_above(@worst_distance.distance) { @worst_distance = row }
  if row.ratio.is_above(@worst_ratio.ratio) { @worst_ratio = row }
  if row.bits.is_above(@most_bits.bits) { @most_bits = row }
}

pub fn Sweep.verdict(self) -> Verdict {
  claim (result is :biased) == any row in @rows { not row.is_uniform }
  claim (result is :uniform) == (@refusals.all.is_empty() and every row in @rows { row.is_uniform })

  if not @biased.is_empty() { return :biased }
  if @refusals.all.is_empty() { :uniform } else { :undecided }
}

// What to count for a value, and how. Each value gets the whole budget.
pub data Job { template: Template, method: Method?, budget: Budget, keeps_going: Bool }

// Fails with the first refusal: at once, or if it keeps going, only when no value was counted.
pub fn Job.sweep(self, values: [Number], keeps_rows: Bool) -> Sweep uses nothing {
  require not values.is_empty()

  // Unless some were refused, every value has a row, in order, which is what counting it gave.
  claim if succeeds and not @keeps_going { result.refusals.all.is_empty() }
  claim if succeeds and result.refusals.all.is_empty() {
    result.rows.map(row => row.value) == values
  }

  claim if succeeds {
    every row in result.rows { Job.row returned row }
  }

  claim if succeeds and keeps_rows { result.kept == result.rows }

  // The rows stay in order around any refusals, so the first of a tie is the lowest.
  claim if succeeds and is_rising(values) { is_rising(result.rows.map(row => row.value)) }

  // The three lists share out the values, so none is lost or in two of them.
  claim if succeeds {
    is_permutation(result.uniform + result.biased + result.refusals.values(), values)
  }

  claim if succeeds { result.rows.size + result.refusals.all.size == values.size }

  // A value is only called refused if it was, and for that cause.
  claim if succeeds {
    every refused in result.refusals.all {
      any Job.row(_, tried, _) failed reason {
        tried == refused.value and reason.cause == refused.cause
      }
    }
  }

  // If it keeps going, no refusal costs the report on a value that was counted.
  claim if fails and @keeps_going {
    Job.row.calls.size == values.size and Job.row never returned _
  }

  var counted: Sweep? = none, refusals = Refusals {}, race = Race()
  for at, value in values {
    invariant refusals.all.size + (if counted is some(sweep) { sweep.rows.size } else { 0 }) == at
    invariant if counted is some(sweep) {
      (every n: Number {
        sweep.times_counted(n) + refusals.values().count_of(n) == values[..at].count_of(n)
      }) and if refusals.all.is_empty() { sweep.rows.map(row => row.value) == values[..at] }
    } else {
      refusals.values() == values[..at]
    }

    invariant if is_rising(values) and counted is some(sweep) {
      at > 0
        and is_rising(sweep.rows.map(row => row.value))
        and every row in sweep.rows { row.value.value() <= values[at - 1].value() }
    }

    row = @row(value, edit race) catch reason {
      if not @keeps_going { fail reason }
      refusals.add(value, reason)
      if not refusals.needs_message() { race.skip_messages() }
      continue
    }

    if edit counted is some(sweep) {
      sweep.add(row, keeps_rows)
    } else {
      counted = Sweep(row, keeps_rows)
    }
  }

  sweep = counted else fail refusals.explained[0]
  Sweep { ..sweep, refusals }
}

fn Job.row(self, value: Number, edit race: Race) -> Row {
  claim if succeeds { result.value == value }
  claim before Job.count(_, compiled, _) {
    last Template.compile(_, value) returned edited and identical(edited, compiled)
  }

  // These are the figures that the ordinary report gives for that count.
  claim if succeeds {
    last Job.count returned count
      and result.is_uniform == count.odds.favors_none()
      and result.distance == :finite(count.odds.distance())
      and result.ratio == count.odds.ratio()
      and result.bits == :finite(count.expected_bits)
  }

  count = @count(@template.compile(value), edit race) catch e {
    fail e.about(@template.describe(value))
  }

  Row {
    value,
    is_uniform: count.odds.is_uniform(),
    distance: :finite(count.odds.distance()),
    ratio: count.odds.ratio(),
    bits: :finite(count.expected_bits),
  }
}

fn Job.count(self, program: Program, edit race: Race) -> Count {
  if @method is some(method) { return counter.count(program, method, @budget) }
  race.count(program, @budget)
}
