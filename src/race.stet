// Chooses the method for each value of a sweep. Either one can take a thousand times the steps of
// the other, and a recipe's size doesn't tell which. So one leads, and is interrupted to give the
// other a turn, which starts afresh. Only the time depends on which of them leads.
import ./budget { Budget }
import ./choice { count_after, count_either_way, usual_method }
import ./counter { Count, Method, Watcher, count, count_watched }
import ./program { Program }
import ./refusal { Refusal }

// `favorite` is a method that has beaten the usual one, and leads in its place.
pub type Race { favorite: Method? = none, values_raced: Size = 0, needs_messages: Bool = true }

pub fn Race.new() -> Race { Race {} }

// From now on, only a refusal's cause has to be the ordinary one. That saves counting a value again
// just to word its message.
pub fn Race.skip_messages(edit self) { @needs_messages = false }

// A short try or the favorite ended without a count. If it found a mistake, an ordinary count would
// find one too, but perhaps not the same one.
type Unsettled { mistake: Refusal? }

// Finds the same chances as `count_either_way`, or fails for the same cause.
pub fn Race.count(edit self, program: Program, budget: Budget) -> Count uses nothing {
  // Whichever method leads, the answer is one whole count.
  claim if succeeds { count_watched returned result }

  // Only an ordinary count words a message, or decides that a recipe is too large.
  claim if fails and old @needs_messages { count_either_way failed _ or count_after failed _ }
  claim if fails Refusal { cause: :too_large, .. } {
    count_either_way failed _ or count_after failed _
  }

  // `count_after` only finishes a count that began in the ordinary way, with all of the steps.
  claim before count_after(first, _, steps) {
    steps == budget
      and (lead(_, usual_method(program), budget, _) failed Refusal(first)
        or count(_, usual_method(program), budget) failed first)
  }

  (@try_closed_form(program, budget) else @run(program, budget)) catch Unsettled { mistake } {
    if mistake is some(found) and not @needs_messages { fail found }
    @favorite = none
    count_either_way(program, budget)
  }
}

// What a small recipe may waste on a short try by intervals, if it has no closed form.
const trial_steps_per_input = 2

// A small recipe with a closed form takes intervals far fewer steps than it has inputs, so it needs
// no race. Returns none for any other recipe, or if intervals are going to lead anyway.
fn Race.try_closed_form(self, program: Program, budget: Budget) -> Count? {
  if usual_method(program) is :intervals or @favorite == :intervals { return none }
  trial = budget.at_most(trial_steps_per_input << program.bits_drawn())
  some(count(program, :intervals, trial)) catch e {
    if e.cause is :mistake { fail Unsettled { mistake: e } }
    none
  }
}

// The usual method leads, unless the other is the favorite or overtakes it.
fn Race.run(edit self, program: Program, budget: Budget) -> Count {
  @values_raced += 1
  if @favorite == usual_method(program).other() { return @lead_with_favorite(program, budget) }
  @lead_with_usual(program, budget) catch Overtaken {} {
    @favorite = usual_method(program).other()
    @lead_with_favorite(program, budget)
  }
}

// Apart from the turns, this is an ordinary count.
fn Race.lead_with_usual(edit self, program: Program, budget: Budget) -> Count {
  turn = @first_turn(close_lead_for_usual)
  lead(program, usual_method(program), budget, turn) catch Refusal(first) {
    counted = count_after(first, program, budget)
    @favorite = counted.method
    counted
  }
}

fn Race.lead_with_favorite(self, program: Program, budget: Budget) -> Count {
  turn = @first_turn(close_lead_for_favorite)
  lead(program, usual_method(program).other(), budget, turn) catch e {
    mistake = if e is Refusal(found) and found.cause is :mistake { some(found) } else { none }
    fail Unsettled { mistake }
  }
}

// The other method gets `steps` once the leader has spent `due`. Both double after each turn, so a
// value's turns add up to less than twice the last one.
data Turn { due: Size, steps: Size }

// This is enough for a small closed form, and a method that needs more gets it in a later turn.
const first_turn_steps = 1000

// In most races the leader spends 32 steps for each one in a turn. So all the turns cost at most a
// sixteenth of its work, and only show a method that's far quicker.
const wide_lead = 32 * first_turn_steps

// A close race costs more, and shows a smaller gap. Steps aren't all equally slow, so it leans to
// the usual method: the other has to take about half its steps to overtake it, or to stay ahead.
const close_lead_for_usual = 2 * first_turn_steps
const close_lead_for_favorite = first_turn_steps / 2

// One value in this many is a close race. It's a prime, so that those aren't all even numbers,
// which are often the easy ones.
const close_race_period = 13

fn Race.first_turn(self, close_lead: Size) -> Turn {
  is_close = @values_raced % close_race_period == 0
  Turn { due: if is_close { close_lead } else { wide_lead }, steps: first_turn_steps }
}

// The other method got to a count or a mistake in its turn.
type Overtaken {}

// Counts by one method, and gives the other its turns.
fn lead(program: Program, leader: Method, budget: Budget, turn: Turn) -> Count {
  claim before count_watched<Rival>(_, method, steps, _) { method == leader and steps == budget }

  count_watched(program, leader, budget, Rival { program, method: leader.other(), turn })
}

// The method that isn't leading, and its next turn.
type Rival { program: read Program, method: Method, turn: Turn }

Rival is Watcher {
  // A turn gets no more than the leader has left, so the two together fit in one budget's memory.
  fn watch(edit self, budget: Budget) fails Overtaken {
    if budget.spent() < @turn.due { return }
    if @can_finish(budget.at_most(@turn.steps)) { fail Overtaken {} }
    @turn = Turn { due: 2 * @turn.due, steps: 2 * @turn.steps }
  }
}

fn Rival.can_finish(self, budget: Budget) -> Bool {
  _ = count(@program, @method, budget) catch e { return e.cause is :mistake }
  true
}
