// What a recipe holds at some point of its run. Inputs that lead to equal states are counted
// together from there on.
import ./intervals
import ./program { Operand, Slot }
import ./refusal { mistake }
import ./region { Region }
import ./value { Value }

// `items` is the current order of a shuffle.
pub data State { region: Region, items: List<u8> = [] }

pub fn State.new(slot_count: Size, item_count: Size) -> State {
  State { region: Region(slot_count), items: List.filled_by(item_count, item => u8(item)) }
}

pub fn State.get(self, operand: Operand) -> Value {
  match operand {
    :constant(n) => Value(n)
    :slot(slot) => @region.values[slot] else panic("the compiler checked that every slot is set")
  }
}

pub fn State.swap(edit self, first: Value, second: Value) {
  @items.swap(@position(first), @position(second))
}

fn State.position(self, value: Value) -> Size {
  n = intervals.constant(@region, value)
  if n.to_int() is some(at) and 0 <= at < @items.size { return at }
  fail mistake("this can swap position {n}, but the positions are 0 to {@items.size - 1}")
}

// Returns a state with no items, and just these slots, which have to hold plain numbers.
pub fn State.only(self, slots: [Slot]) -> State {
  var region = Region(@region.values.size)
  for slot in slots {
    value = @get(:slot(slot))
    if not value.terms.is_empty() { panic("the slot holds a plain number") }
    region.set(slot, value)
  }

  State { region }
}

// Returns what it costs to copy or compare the state.
pub fn State.steps(self) -> Size { @region.steps() + @items.size / 4 }

pub fn State.keeping_steps(self) -> Size { @region.keeping_steps() + @items.size / 2 }
