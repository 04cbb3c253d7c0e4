// What README.md says the operators mean, on plain numbers. Only claims use this, and it shares no
// code with what they judge.
part of operators

// Says that the operation doesn't go wrong.
pub spec fn Operator.allows(self, a: Int, b: Int) -> Bool {
  match self {
    :divide | :remainder => a >= 0 and b > 0
    :shift_left | :shift_right | :power => b >= 0
    else => true
  }
}

pub spec fn Operator.meaning(self, a: Int, b: Int) -> Int {
  if not @allows(a, b) { return 0 }
  match self {
    :equal => Int(a == b)
    :unequal => Int(a != b)
    :below => Int(a < b)
    :at_most => Int(a <= b)
    :above => Int(a > b)
    :at_least => Int(a >= b)
    :bit_or | :bit_xor | :bit_and => @bit_by_bit(a, b)
    :shift_left => a * Int(2).power(b)
    :shift_right => a.floor_div(Int(2).power(b))
    :add => a + b
    :subtract => a - b
    :multiply => a * b
    :divide => a.floor_div(b)
    :remainder => a.floor_mod(b)
    :power => a.power(b)
  }
}

// The package `big` has no claims about its `bit_and`, which numbers beyond an Int go to.
pub spec fn Operator.is_only_tested(self, a: Number, b: Number) -> Bool {
  self is :bit_or | :bit_xor | :bit_and and (a is :large(_) or b is :large(_))
}

// Halving ends at 0, or at -1, which has endless ones.
pub spec fn Operator.bit_by_bit(self, a: Int, b: Int) -> Int {
  decreases max(a, -a - 1) + max(b, -b - 1)

  bit = @on_bits(a.floor_mod(2), b.floor_mod(2))
  if -1 <= a <= 0 and -1 <= b <= 0 { return -bit }
  2 * @bit_by_bit(a.floor_div(2), b.floor_div(2)) + bit
}

pub spec fn Operator.on_bits(self, a: Int, b: Int) -> Int {
  match self {
    :bit_or => max(a, b)
    :bit_xor => Int(a != b)
    else => min(a, b)
  }
}
