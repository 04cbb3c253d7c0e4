// Chooses the method for an ordinary count, which is that of a recipe that's run alone.
import ./budget { Budget }
import ./counter { Count, Method, count }
import ./program { Program }
import ./refusal { Refusal }

// A recipe is small if it draws no more than this.
const small_recipe_bits = 16

pub fn usual_method(program: Program) -> Method {
  if program.bits_drawn() <= small_recipe_bits { :enumeration } else { :intervals }
}

// Tries the method that suits the recipe's size. If that's refused as too large, the other method
// starts afresh, with a budget of its own.
pub fn count_either_way(program: Program, budget: Budget) -> Count uses nothing {
  // The answer is one whole count, and a mistake that the first method finds is final.
  claim if succeeds { last count returned whole and identical(whole, result) }
  claim if succeeds { count never failed Refusal { cause: :mistake, .. } }

  count(program, usual_method(program), budget) catch first { count_after(first, program, budget) }
}

// Finishes an ordinary count, once the usual method has been refused.
pub fn count_after(first: Refusal, program: Program, budget: Budget) -> Count {
  if first.cause != :too_large { fail first }
  count(program, usual_method(program).other(), budget) catch second {
    fail if second.cause is :too_large { first } else { second }
  }
}
