// Codes that are put together a digit at a time. README.md says that the default budget covers
// about a million results, so these are counted with their share of it, and checked digit by digit.
import ../budget { default_steps }
import ../helpers { counted }
import ../number { Number, one, power_of_two }

// Each digit is the remainder of a draw of `width` bits.
data Code { base: Int, length: Int, width: Int }

type Order = highest_first | lowest_first | all_at_once

fn Code.source(self, order: Order) -> Text {
  digit = "bits({@width}) % {@base}"
  body = match order {
    :highest_first => "x = 0; for i from 1 to {@length} \{ x = x * {@base} + {digit} }"
    :lowest_first => "x = 0; for i from 0 to {@length - 1} \{ x = x + {digit} * {@base} ** i }"
    :all_at_once => {
      draws = List.filled_by(@length, at => "d{at} = {digit}")
      terms = List.filled_by(@length, at => "d{at} * {@base} ** {at}")
      "{draws.join("; ")}; x = {terms.join(" + ")}"
    }
  }

  "results 0 to {@base} ** {@length} - 1; {body}; return x"
}

fn Code.weight_of(self, result: Int) -> Number {
  (each_digit, left_over) = power_of_two(@width).div_mod(Number(@base))
  var weight = one, rest = result
  for _ in 0..@length {
    is_lucky = Number(rest % @base).is_below(left_over)
    weight = weight.mul(if is_lucky { each_digit.next() } else { each_digit })
    rest /= @base
  }

  weight
}

fn Code.check(self, order: Order) {
  result_count = @base.pow(@length)
  steps = default_steps / 1_000_000 * result_count
  odds = counted(@source(order), :intervals, steps).odds
  expect odds.total == power_of_two(@width * @length)
  for result in 0..result_count { expect odds.weight_of(Number(result)) == @weight_of(result) }
}

test "a code is counted within its share of the steps, whatever its base and its draws" {
  set_time_limit(120s)
  (base, length) = each((3, 8), (5, 6), (6, 5), (7, 5), (10, 4), (26, 3), (36, 3), (100, 2))
  Code { base, length, width: each(7, 8, 16, 31, 32, 64) }.check(each(Order.all))
}
