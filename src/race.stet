// Chooses the method for each value of a sweep. Either one can take a thousand times the steps of
// the other, and a recipe's size doesn't tell which. So one leads, and is interrupted to give the
// other a turn, which starts afresh. Only the time depends on which of them leads.
import ./budget { Budget }
import ./choice { count_after, count_either_way, usual_method }
import ./counter { Count, Method, Watcher, count, count_watched }
import ./program { Program }
import ./refusal { Refusal }

// What a small recipe may waste on a short try by intervals, if it has no closed form.
const trial_steps_per_input = 2

// The other method gets `steps` once the leader has spent `due`. Both double after each turn, so a
// value's turns add up to less than twice the last one.
data Turn { due: Size, steps: Size = 1000 }

// One value in this many is a close race. It's a prime, so that those aren't all even numbers,
// which are often the easy ones.
const close_race_period = 13

// The other method got to a count or a mistake in its turn.
type Overtaken {}

// `favorite` is a method that has beaten the usual one, and leads in its place.
pub type Race { favorite: Method? = none, values_raced: Size = 0 }

pub fn Race.new() -> Race { Race {} }

// Finds the same chances as `count_either_way`, or fails for the same cause.
pub fn Race.count(edit self, program: Program, budget: Budget, needs_message: Bool = true) -> Count
    uses nothing {
  // A message is always the ordinary one, since the fault that's found can depend on the method.
  claim if fails and needs_message { count_either_way failed _ or count_after failed _ }

  // Neither a short try nor a turn decides that a recipe is too large.
  claim if fails Refusal { cause: :too_large, .. } {
    count_either_way failed _ or count_after failed _
  }

  // `count_after` only finishes a count that began in the ordinary way, with all of the steps.
  claim before count_after(first, _, steps) {
    steps == budget
      and (lead(_, usual_method(program), budget, _) failed Refusal(first)
        or count(_, usual_method(program), budget) failed first)
  }

  // Whichever method leads, the answer is one whole count.
  claim if succeeds { count_watched returned result }

  usual = usual_method(program)
  if usual is :enumeration and @favorite != :intervals {
    if try_closed_form(program, budget, needs_message) is some(counted) { return counted }
  }

  @values_raced += 1
  if @favorite == usual.other() { return @lead_with_favorite(program, budget, needs_message) }
  lead(program, usual, budget, @first_turn(is_usual_leading: true)) catch e {
    match e {
      Overtaken(_) => {
        @favorite = usual.other()
        @lead_with_favorite(program, budget, needs_message)
      }
      Refusal(first) => {
        counted = count_after(first, program, budget)
        @favorite = counted.method
        counted
      }
    }
  }
}

// A small recipe with a closed form takes intervals far fewer steps than it has inputs.
fn try_closed_form(program: Program, budget: Budget, needs_message: Bool) -> Count? {
  trial = budget.at_most(trial_steps_per_input << program.bits_drawn())
  some(count(program, :intervals, trial)) catch e {
    if e.cause is :mistake and not needs_message { fail e }
    none
  }
}

fn Race.lead_with_favorite(
  edit self,
  program: Program,
  budget: Budget,
  needs_message: Bool,
) -> Count {
  turn = @first_turn(is_usual_leading: false)
  lead(program, usual_method(program).other(), budget, turn) catch e {
    if e is Refusal(found) and found.cause is :mistake and not needs_message { fail found }
    @favorite = none
    count_either_way(program, budget)
  }
}

// Most turns are small, so they waste little and only show a method to be far quicker. A close race
// shows a smaller gap. It still leans to the usual method, since steps aren't all equally slow.
fn Race.first_turn(self, is_usual_leading: Bool) -> Turn {
  if @values_raced % close_race_period != 0 { return Turn { due: 32_000 } }
  Turn { due: if is_usual_leading { 2000 } else { 500 } }
}

fn lead(program: Program, leader: Method, budget: Budget, first_turn: Turn) -> Count {
  claim before count_watched<Rival>(_, method, steps, _) { method == leader and steps == budget }

  count_watched(program, leader, budget, Rival {
    program,
    method: leader.other(),
    turn: first_turn,
  })
}

// The method that isn't leading, and its next turn.
type Rival { program: read Program, method: Method, turn: Turn }

Rival is Watcher {
  // A turn gets no more than the leader has left, so the two together fit in one budget's memory.
  fn watch(edit self, budget: Budget) fails Overtaken {
    if budget.spent() < @turn.due { return }
    if @can_finish(budget.at_most(@turn.steps)) { fail Overtaken {} }
    @turn = Turn { due: 2 * @turn.due, steps: 2 * @turn.steps }
  }
}

fn Rival.can_finish(self, budget: Budget) -> Bool {
  _ = count(@program, @method, budget) catch e { return e.cause is :mistake }
  true
}
