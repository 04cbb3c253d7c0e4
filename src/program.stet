// A recipe as a list of simple instructions. Every jump goes forward, so the counter can finish
// with one instruction before it starts on a later one.
import ./number { Number }
import ./operators { Operator }
import ./outcomes { Outcomes }

// A place for one of a recipe's variables, or for a part of an expression.
pub type Slot = Size

pub const result_slot: Slot = 0

pub type Operand = constant(Number) | slot(Slot)

pub type Action =
  | set(target: Slot, Operand)
  | compute(target: Slot, Operator, left: Operand, right: Operand)
  | draw(target: Slot, width: Size)
  | jump(to: Size)
  | jump_if_zero(Operand, to: Size)
  | retry(Retry)
  | swap(Operand, Operand)
  | finish(result: Operand)
  | end_without_result
  | record(result: Slot?)  // This comes last. It counts the result, or else the order of the items.

// An attempt starts at the next instruction. It's rejected by a jump to `fallback`, and can't be
// rejected any more once it's at `until` or beyond. The loop is uncapped if `tries` is none.
pub data Retry { tries: Size?, until: Size, fallback: Size }

pub data Instruction { action: Action, line: Int }

pub fn Action.target(self) -> Slot? {
  match self {
    :set(target, _) | :compute(target, _, _, _) | :draw(target, _) => target
    :finish(_) => result_slot
    :jump(_) | :jump_if_zero(_, _) | :retry(_) | :swap(_, _) | :end_without_result | :record(_) =>
      none
  }
}

// Returns the slots that the action reads.
fn Action.inputs(self) -> List<Slot> {
  operands: List<Operand> = match self {
    :set(_, operand) | :jump_if_zero(operand, _) | :finish(operand) => [operand]
    :compute(_, _, left, right) | :swap(left, right) => [left, right]
    :record(some(result)) => [:slot(result)]
    :draw(_, _) | :jump(_) | :retry(_) | :end_without_result | :record(none) => []
  }

  operands.filter_map(operand => if operand is :slot(slot) { slot } else { none })
}

// `live[at][slot]` says whether the slot may be read again, just before instruction `at`.
pub type Program {
  pub readonly outcomes: Outcomes,
  pub readonly code: List<Instruction>,
  pub readonly slot_count: Size,
  pub readonly live: List<List<Bool>>,
  // For the position of each retry loop, the slots from before it that its attempts read.
  pub readonly read_by_attempt: Map<Size, List<Slot>>,
}

pub fn Program.new(
  take outcomes: Outcomes,
  take code: List<Instruction>,
  slot_count: Size,
) -> Program {
  var live = List.filled(code.size, List.filled(slot_count, false))
  var read_by_attempt = Map<Size, List<Slot>>()
  for at, instruction in reverse code {
    next = successors(code, at)
    var row = List.filled_by(slot_count, slot => next.any(later => live[later][slot]))
    if instruction.action.target() is some(slot) { row[slot] = false }
    for slot in instruction.action.inputs() { row[slot] = true }
    if instruction.action is :retry(retry) {
      inputs = Set.of(code[at..retry.until].flat_map(inner => inner.action.inputs()))
      read_by_attempt[at] = inputs.keys().filter(slot => row[slot])
    }

    live[at] = row
  }

  Program { outcomes, code, slot_count, live, read_by_attempt }
}

fn successors(code: [Instruction], at: Size) -> List<Size> {
  match code[at].action {
    :set(_, _) | :compute(_, _, _, _) | :draw(_, _) | :retry(_) | :swap(_, _) => [at + 1]
    :jump(to) => [to]
    :jump_if_zero(_, to) => [at + 1, to]
    :finish(_) => [code.size - 1]
    :end_without_result | :record(_) => []
  }
}

// Adds up the widths of the draws, counting each loop's attempt once.
pub fn Program.bits_drawn(self) -> Int {
  @code.sum(instruction => if instruction.action is :draw(_, width) { width } else { 0 })
}

// Returns a line that may read the value which `slot` has just before instruction `from`.
pub fn Program.line_that_reads(self, slot: Slot, from: Size) -> Int {
  var at = from
  while not @code[at].action.inputs().has(slot) {
    at = successors(@code, at).first_where(next => @live[next][slot])
      else panic("a live slot is read on some path")
  }

  @code[at].line
}
