// Works out the odds of a whole retry loop from those of one attempt. The compiler makes sure that
// attempts are independent and alike, so they form a geometric series.
import ./number { Number, one, zero }
import ./refusal { mistake, too_large }

// The most bits that a capped loop's total weight may have.
const max_total_bits = 1 << 18

// Each accepted input of one attempt stands for `accepted` inputs of the whole loop, and each
// rejected one for `fallback` inputs that go on to the fallback. The loop has `total` inputs.
pub data Scales { accepted: Number, fallback: Number, total: Number }

// Of all the inputs for `tries` attempts, counts those in which one given input is the first to be
// accepted. Either it comes first, and the rest don't matter, or it follows a rejected one.
spec fn ways_to_accept(inputs: Int, rejected: Int, tries: Int) -> Int {
  if tries <= 0 { return 0 }
  inputs.power(tries - 1) + rejected * ways_to_accept(inputs, rejected, tries - 1)
}

// One attempt rejects `rejected` of its `inputs`. The loop is uncapped if `tries` is none.
pub fn scales(inputs: Number, rejected: Number, tries: Size?) -> Scales {
  require inputs.is_positive(), not rejected.is_negative(), not inputs.is_below(rejected)
  require tries != 0
  claim if succeeds and tries is some(cap) {
    result.accepted.value() == ways_to_accept(inputs.value(), rejected.value(), cap)
      and result.fallback.value() == rejected.value().power(cap - 1)
      and result.total.value() == inputs.value().power(cap)
  }

  // A capped loop is refused only if a try needs more than its share of the bits in NOTES.md.
  claim if tries is some(cap) { fails == (inputs.value() > Int(2).power(262_144 / cap)) }
  claim if tries is none { fails == (rejected.value() == inputs.value()) }
  claim if succeeds and tries is none {
    result.accepted.value() == 1 and result.fallback.value() == 0
  }

  // No input is lost or counted twice, and a fallback that can be reached always has some weight.
  claim if succeeds {
    (inputs.value() - rejected.value()) * result.accepted.value()
        + rejected.value() * result.fallback.value()
      == result.total.value()
  }

  claim if succeeds and tries is not none and rejected.value() > 0 { result.fallback.value() > 0 }

  passing = inputs.sub(rejected)
  cap = tries else {
    if passing.is_zero() {
      fail mistake("this loop can reject every attempt, and never end")
    }

    return Scales { accepted: one, fallback: zero, total: passing }
  }

  (width, widest) = (inputs.previous().bit_length(), max_total_bits / cap)
  if width > widest {
    proof power_grows_with_exponent(2, widest, width - 1)
    fail too_large("the odds of {cap} tries need numbers of more than {max_total_bits} bits")
  }

  proof power_grows_with_exponent(2, width, widest)
  proof geometric_series(inputs.value(), rejected.value(), cap)
  total = inputs.pow(cap)
  fallback = rejected.pow(cap - 1)
  accepted = if passing.is_zero() {
    fallback.mul(Number(cap))
  } else {
    total.sub(fallback.mul(rejected)).div(passing)
  }

  Scales { accepted, fallback, total }
}

proof fn geometric_series(inputs: Int, rejected: Int, tries: Int) {
  require tries >= 1
  claim (inputs - rejected) * ways_to_accept(inputs, rejected, tries)
    == inputs.power(tries) - rejected.power(tries)
  claim if inputs == rejected {
    ways_to_accept(inputs, rejected, tries) == tries * rejected.power(tries - 1)
  }

  if tries > 1 { geometric_series(inputs, rejected, tries - 1) }
}
