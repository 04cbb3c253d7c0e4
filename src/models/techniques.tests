// The helpers that libraries use, on draws of 32 to 256 bits and with bounds of any size, both as
// they should be and with the threshold a little off. Each has a formula of its own for the inputs
// behind one result.
import big { Integer }
import random
import ../fraction { Fraction }
import ../helpers { counted }
import ../odds { Odds }
import ./rational {
  Rational, divided, integer_of, number_of, rational_of, rounded_up, two_to, whole,
}

type Technique = openbsd | upper_limit | java | lemire | buckets | mask | top_bits

// What is returned once the tries run out.
type Fallback = zero | fresh_remainder | fresh_product

// It should give a number below `bound`. `slip` is added to its threshold.
data Helper { technique: Technique, width: Size, bound: Integer, slip: Int, cap: (Size, Fallback)? }

fn Helper.all(self) -> Integer { two_to(@width) }

fn Helper.bound_width(self) -> Size { @bound.sub_int(1).magnitude.bit_length() }

// How many inputs a fair helper has to reject, give or take the slip.
fn Helper.excess(self) -> Integer { larger(divided(@all(), @bound).1.add_int(@slip), whole(0)) }

fn Helper.source(self) -> Text {
  (excess, limit) = (@excess(), @all().sub(@excess()))
  attempt = match @technique {
    :openbsd => "reject if x < {excess}; r = x % n"
    :upper_limit => "reject if x >= {limit}; r = x % n"
    :java => "r = x % n; reject if x - r >= {limit}"
    :lemire => "m = x * n; reject if (m & {@all().sub_int(1)}) < {excess}; r = m >> {@width}"
    :buckets => "r = x / (2 ** {@width} / n); reject if r >= n"
    :mask => "r = x & 2 ** bit_length(n - 1) - 1; reject if r >= n"
    :top_bits => "r = x >> {@width} - bit_length(n - 1); reject if r >= n"
  }

  body = "\{ x = bits({@width}); {attempt} }"
  retry = if @cap is some((tries, fallback)) {
    last_resort = match fallback {
      :zero => "0"
      :fresh_remainder => "bits({@width}) % n"
      :fresh_product => "bits({@width}) * n >> {@width}"
    }

    "try {tries} times {body} fallback \{ r = {last_resort} }"
  } else {
    "try forever {body}"
  }

  "const n = {@bound}; results 0 to n - 1; {retry}; return r"
}

fn larger(a: Integer, b: Integer) -> Integer {
  if a.compare(b) < 0 { b } else { a }
}

fn smaller(a: Integer, b: Integer) -> Integer {
  if a.compare(b) < 0 { a } else { b }
}

// Counts the multiples of the bound from `first` up to `end`.
fn Helper.multiples(self, first: Integer, end: Integer) -> Integer {
  larger(rounded_up(end, @bound).sub(rounded_up(first, @bound)), whole(0))
}

// Returns how many inputs one attempt accepts, and how many of those give `result`.
fn Helper.accepted(self, result: Integer) -> (Integer, Integer) {
  (all, excess) = (@all(), @excess())
  match @technique {
    :openbsd => (all.sub(excess), @multiples(excess.sub(result), all.sub(result)))
    :upper_limit | :java => {
      var end = all.sub(excess)
      if @technique is :java { end = smaller(rounded_up(end, @bound).mul(@bound), all) }
      (end, @multiples(result.neg(), end.sub(result)))
    }
    :lemire => {
      // The low halves are the multiples of `step`, and each comes up that many times.
      step = two_to(@bound.magnitude.trailing_zeros() else 0)
      start = result.mul(all)
      (all.sub(rounded_up(excess, step).mul(step)), @multiples(start.add(excess), start.add(all)))
    }
    :buckets => (divided(all, @bound).0.mul(@bound), divided(all, @bound).0)
    :mask | :top_bits => {
      each = two_to(@width - @bound_width())
      (each.mul(@bound), each)
    }
  }
}

fn Helper.fallback_inputs(self, fallback: Fallback, result: Integer) -> Integer {
  all = @all()
  match fallback {
    :zero => if result.is_zero() { all } else { whole(0) }
    :fresh_remainder => @multiples(result.neg(), all.sub(result))
    :fresh_product => @multiples(result.mul(all), result.add_int(1).mul(all))
  }
}

// Returns the chance of a result, and the expected bits.
fn Helper.odds_of(self, result: Integer) -> (Rational, Rational) {
  (accepted, inputs) = @accepted(result)
  (all, width) = (@all(), Rational(whole(@width)))
  (tries, fallback) =
    @cap else return (Rational(inputs, accepted), width.mul(Rational(all, accepted)))
  var chance = Rational(whole(0)), bits = Rational(whole(0)), reached = Rational(whole(1))
  for _ in 0..tries {
    chance = chance.add(reached.mul(Rational(inputs, all)))
    bits = bits.add(reached.mul(width))
    reached = reached.mul(Rational(all.sub(accepted), all))
  }

  if fallback != :zero { bits = bits.add(reached.mul(width)) }
  (chance.add(reached.mul(Rational(@fallback_inputs(fallback, result), all))), bits)
}

fn below(edit rng: random.Rng, bound: Integer) -> Integer {
  divided(big.Nat.from_bytes(rng.bytes(40)).to_integer(), bound).1
}

fn some_helper(edit rng: random.Rng, technique: Technique) -> Helper {
  width = if rng.below(2) == 0 { 32 << rng.below(4) } else { rng.between(32, 256) }
  size = two_to(if rng.below(3) == 0 { width - 1 } else { rng.between(1, width - 1) })
  bound = match rng.below(4) {
    0 => whole(rng.between(1, 30))
    1 => size.add_int(rng.between(-1, 1))
    else => size.add(below(edit rng, size))
  }

  cap: (Size, Fallback)? = (rng.between(1, 4), Fallback.all[rng.below(3)])
  slip = if rng.below(2) == 0 { 0 } else { rng.between(-2, 2) }
  Helper { technique, width, bound, slip, cap: if rng.below(2) == 0 { none } else { cap } }
}

// Returns every result if there are few. Otherwise it returns those where a weight should change,
// those where the count says that it does, and some others.
fn Helper.probes(self, odds: Odds, edit rng: random.Rng) -> List<Integer> {
  if @bound.to_int() is some(n) and n <= 30 { return List.filled_by(n, result => whole(result)) }
  var centers: List<Integer> = [whole(0), @excess(), divided(@all(), @bound).1]
  for _ in 0..3 { centers.push(below(edit rng, @bound)) }
  for class in odds.classes {
    if class.members.first() is some(first) { centers.push(integer_of("{first}")) }
  }

  centers.flat_map(center => [-1, 0, 1].map(step => divided(center.add_int(step), @bound).1))
}

fn check_helper(seed: Int, technique: Technique) {
  var rng = random.new(seed)
  helper = some_helper(edit rng, technique)
  count = counted(helper.source(), :intervals, 1_000_000)
  odds = count.odds
  for result in helper.probes(odds, edit rng) {
    chance = rational_of(Fraction(odds.weight_of(number_of(result)), odds.total))
    expect (chance, rational_of(count.expected_bits)) == helper.odds_of(result)
  }

  if helper.slip == 0 and helper.cap is none { expect odds.is_uniform() }
}

test "a wide helper has the odds that its formula gives" (seed: Int, technique: Technique) {
  check_helper(seed, technique)
}

test "fixed wide helpers have the odds that their formulas give" {
  set_time_limit(120s)
  technique = each(Technique.all)
  for seed in 0..100 { check_helper(seed, technique) }
}
