// The limit on a count's work. It's in steps and not in seconds, so that whether a recipe is
// refused doesn't depend on the machine. Keeping something costs steps too, which bounds the
// memory.
import ./fraction { Fraction }
import ./number { Number }
import ./refusal { too_large }

pub const default_steps = 500_000_000

// What it costs to keep a small value in a table. A step pays for about two bytes.
pub const keeping_steps = 120

pub type Budget { limit: Size, left: Size }

pub fn Budget.new(limit: Size = default_steps) -> Budget { Budget { limit, left: limit } }

pub fn Budget.at_most(self, steps: Size) -> Budget { Budget(min(@left, steps)) }

pub fn Budget.spent(self) -> Size { @limit - @left }

pub fn Budget.covers(self, steps: Number) -> Bool { not Number(@left).is_below(steps) }

pub fn Budget.spend(edit self, steps: Size) {
  if steps > @left {
    fail too_large("it takes more than {@limit.with_commas()} steps")
  }

  @left -= steps
}

// Adds to a key's chance in a table, and pays for that. A new key also costs `key_steps`, for any
// memory that it owns.
pub fn Budget.accumulate<K: Key + Copy>(
  edit self,
  edit chances: Map<K, Fraction>,
  key: K,
  chance: Fraction,
  key_steps: Size = 0,
) {
  from key

  if edit chances.get(key) is some(known) {
    @spend(steps_between(known.denominator, chance.denominator))
    known = known.add(chance)
  } else {
    @spend(keeping_steps + key_steps + arithmetic_steps(chance.denominator))
    chances[key] = chance
  }
}

// Refuses at once if there are more cases ahead than could ever be gone through.
pub fn Budget.foresee(self, cases: Number) {
  if not @covers(cases) {
    fail too_large("{cases} cases would have to be tried one by one")
  }
}

// Returns what arithmetic on a number costs, beyond the step that it's a part of.
pub fn arithmetic_steps(n: Number) -> Size { steps_between(n, n) }

// Returns that cost for two numbers, which may differ greatly in length.
fn steps_between(a: Number, b: Number) -> Size {
  (a_words, b_words) = (a.bit_length() / 64, b.bit_length() / 64)
  max(a_words, b_words) + a_words * b_words / 32
}
