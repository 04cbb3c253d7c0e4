// Works out the odds of a whole retry loop from those of one attempt. The compiler makes sure that
// attempts are independent and alike, so they form a geometric series.
import ./number { Number, one, zero }
import ./refusal { mistake, too_large }

// The most bits that a capped loop's total weight may have.
const max_total_bits = 1 << 18

// Each accepted input of one attempt stands for `accepted` inputs of the whole loop, and each
// rejected one for `fallback` inputs that go on to the fallback. The loop has `total` inputs.
pub data Scales { accepted: Number, fallback: Number, total: Number }

// One attempt rejects `rejected` of its `inputs`. The loop is uncapped if `tries` is none.
pub fn scales(inputs: Number, rejected: Number, tries: Size?) -> Scales {
  require inputs.is_positive(), not rejected.is_negative(), not inputs.is_below(rejected)
  require tries != 0

  passing = inputs.sub(rejected)
  cap = tries else {
    if passing.is_zero() {
      fail mistake("this loop can reject every attempt, and never end")
    }

    return Scales { accepted: one, fallback: zero, total: passing }
  }

  if inputs.bit_length() > max_total_bits / cap {
    fail too_large("the odds of {cap} tries need numbers of more than {max_total_bits} bits")
  }

  total = inputs.pow(cap)
  fallback = rejected.pow(cap - 1)
  accepted = if passing.is_zero() {
    fallback.mul(Number(cap))
  } else {
    total.sub(fallback.mul(rejected)).div(passing)
  }

  Scales { accepted, fallback, total }
}
