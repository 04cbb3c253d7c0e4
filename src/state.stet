// What a recipe holds at some point of its run. Inputs that lead to equal states are counted
// together from there on.
import ./budget
import ./number { Number }
import ./program { Operand, Slot }
import ./refusal { mistake }

// `items` is the current order of a shuffle.
pub type State { values: List<Number?>, pub readonly items: List<u8> = [] }

pub fn State.new(slot_count: Size, item_count: Size) -> State {
  State {
    values: List.filled(slot_count, none),
    items: List.filled_by(item_count, item => u8(item)),
  }
}

pub fn State.get(self, operand: Operand) -> Number {
  match operand {
    :constant(value) => value
    :slot(slot) =>
      @values[slot] else panic("the compiler checked that a slot is set before it's read")
  }
}

pub fn State.set(edit self, slot: Slot, take value: Number) { @values[slot] = value }

pub fn State.swap(edit self, first: Number, second: Number) {
  @items.swap(@position(first), @position(second))
}

fn State.position(self, n: Number) -> Size {
  if n.to_int() is some(at) and 0 <= at < @items.size { return at }
  fail mistake("this can swap position {n}, but the positions are 0 to {@items.size - 1}")
}

// Drops the values that won't be read again, so that they don't keep states apart.
pub fn State.forget(edit self, live: [Bool]) {
  for slot, is_live in live {
    if not is_live { @values[slot] = none }
  }
}

// Returns a state with just the wanted slots, and no items.
pub fn State.only(self, wanted: [Bool]) -> State {
  State {
    values: List.filled_by(@values.size, slot => if wanted[slot] { @values[slot] } else { none }),
  }
}

// Returns what it costs to copy or compare the state.
pub fn State.steps(self) -> Size {
  @values.size
    + @items.size / 4
    + @values.sum(value => if value is some(n) { budget.arithmetic_steps(n) } else { 0 })
}

// Takes on the values that an attempt of a retry loop left.
pub fn State.adopt(edit self, other: State) {
  for slot, value in other.values {
    if value is some(left) { @values[slot] = left }
  }
}
