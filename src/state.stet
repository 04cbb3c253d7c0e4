// What a recipe holds at some point of its run. Inputs that lead to equal states are counted
// together from there on.
import ./budget
import ./number { Number }
import ./program { Operand, Slot }

pub type State { values: List<Number?> }

pub fn State.new(slot_count: Size) -> State { State { values: List.filled(slot_count, none) } }

pub fn State.get(self, operand: Operand) -> Number {
  match operand {
    :constant(value) => value
    :slot(slot) =>
      @values[slot] else panic("the compiler checked that a slot is set before it's read")
  }
}

pub fn State.set(edit self, slot: Slot, take value: Number) { @values[slot] = value }

// Drops the values that won't be read again, so that they don't keep states apart.
pub fn State.forget(edit self, live: [Bool]) {
  for slot, is_live in live {
    if not is_live { @values[slot] = none }
  }
}

// Returns a state with just the wanted slots.
pub fn State.only(self, wanted: [Bool]) -> State {
  State {
    values: List.filled_by(@values.size, slot => if wanted[slot] { @values[slot] } else { none }),
  }
}

// Returns what it costs to copy or compare the state.
pub fn State.steps(self) -> Size {
  @values.size + @values.sum(value => if value is some(n) { budget.arithmetic_steps(n) } else { 0 })
}

// Takes on the values that an attempt of a retry loop left.
pub fn State.adopt(edit self, other: State) {
  for slot, value in other.values {
    if value is some(left) { @values[slot] = left }
  }
}
