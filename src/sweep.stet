// Counts a recipe for each value of a constant.
import ./budget { Budget }
import ./counter { Count, Method }
import ./findings { Findings, Row }
import ./number { Number }
import ./program { Program }
import ./race { Race }
import ./refusal { Cause, Refusal }
import ./template { Template }
import ./value_list { is_rising }
import ./verdict { Verdict }

const refusals_explained = 6

pub data Refused { value: Number, cause: Cause }

// The values that a sweep went past. A message can be very long, so only the first few are kept.
pub type Refusals {
  pub readonly all: List<Refused> = [],
  pub readonly explained: List<Refusal> = [],
}
  claim @explained.size == min(@all.size, 6)

fn Refusals.needs_message(self) -> Bool { @explained.size < refusals_explained }

fn Refusals.add(edit self, value: Number, reason: Refusal) {
  if @needs_message() { @explained.push(reason) }
  @all.push(Refused { value, cause: reason.cause })
}

pub fn Refusals.values(self) -> List<Number> { @all.map(refused => refused.value) }

pub data Sweep { found: Findings, refusals: Refusals }

pub fn Sweep.verdict(self) -> Verdict {
  claim (result is :biased) == any row in @found.rows { not row.is_uniform }
  claim (result is :uniform)
    == (@refusals.all.is_empty() and every row in @found.rows { row.is_uniform })

  if not @found.biased.is_empty() { return :biased }
  if @refusals.all.is_empty() { :uniform } else { :undecided }
}

// What to count for a value, and how. Each value gets the whole budget.
pub data Job { template: Template, method: Method?, budget: Budget, keeps_going: Bool }

// Fails with the first refusal: at once, or if it keeps going, only when no value was counted.
pub fn Job.sweep(self, values: [Number], keeps_rows: Bool) -> Sweep uses nothing {
  require not values.is_empty()

  // Unless some were refused, every value has a row, in order, which is what counting it gave.
  claim if succeeds and not @keeps_going { result.refusals.all.is_empty() }
  claim if succeeds and result.refusals.all.is_empty() {
    result.found.rows.map(row => row.value) == values
  }

  claim if succeeds {
    every row in result.found.rows { Job.row returned row }
  }

  claim if succeeds and keeps_rows { result.found.kept == result.found.rows }

  // The rows stay in order around any refusals, so the first of a tie is the lowest.
  claim if succeeds and is_rising(values) { is_rising(result.found.rows.map(row => row.value)) }

  // The three lists share out the values, so none is lost or in two of them.
  claim if succeeds {
    is_permutation(result.found.uniform + result.found.biased + result.refusals.values(), values)
  }

  // A value is only called refused if it was, and for that cause.
  claim if succeeds {
    every refused in result.refusals.all {
      any Job.row(_, tried, _) failed reason {
        tried == refused.value and reason.cause == refused.cause
      }
    }
  }

  // If it keeps going, no refusal costs the report on a value that was counted.
  claim if fails and @keeps_going {
    Job.row.calls.size == values.size and Job.row never returned _
  }

  var counted: Findings? = none, refusals = Refusals {}, race = Race()
  for at, value in values {
    invariant refusals.all.size + (if counted is some(found) { found.rows.size } else { 0 }) == at
    invariant if counted is some(found) { found.keeps_rows == keeps_rows }
    invariant if counted is some(found) {
      (every n: Number {
        found.times_counted(n) + refusals.values().count_of(n) == values[..at].count_of(n)
      }) and if refusals.all.is_empty() { found.rows.map(row => row.value) == values[..at] }
    } else {
      refusals.values() == values[..at]
    }

    invariant if is_rising(values) and counted is some(found) {
      at > 0
        and is_rising(found.rows.map(row => row.value))
        and every row in found.rows { row.value.value() <= values[at - 1].value() }
    }

    row = @row(value, edit race) catch reason {
      if not @keeps_going { fail reason }
      refusals.add(value, reason)
      if not refusals.needs_message() { race.skip_messages() }
      continue
    }

    if edit counted is some(found) { found.add(row) } else { counted = Findings(row, keeps_rows) }
  }

  found = counted else fail refusals.explained[0]
  Sweep { found, refusals }
}

fn Job.row(self, value: Number, edit race: Race) -> Row {
  claim if succeeds { result.value == value }
  claim before Job.count(_, compiled, _) {
    last Template.compile(_, value) returned edited and identical(edited, compiled)
  }

  // These are the figures that the ordinary report gives for that count.
  claim if succeeds {
    last Job.count returned count
      and result.is_uniform == count.odds.favors_none()
      and result.distance == :finite(count.odds.distance())
      and result.ratio == count.odds.ratio()
      and result.bits == :finite(count.expected_bits)
  }

  count = @count(@template.compile(value), edit race) catch e {
    fail e.about(@template.describe(value))
  }

  Row {
    value,
    is_uniform: count.odds.is_uniform(),
    distance: :finite(count.odds.distance()),
    ratio: count.odds.ratio(),
    bits: :finite(count.expected_bits),
  }
}

fn Job.count(self, program: Program, edit race: Race) -> Count {
  if @method is some(method) { return counter.count(program, method, @budget) }
  race.count(program, @budget)
}
