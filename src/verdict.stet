// What the program concludes. A verdict is printed as its name.

// Only a sweep can be undecided, which it is if some values were refused and the rest are uniform.
pub type Verdict = uniform | biased | undecided

pub fn Verdict.of_count(is_uniform: Bool) -> Verdict {
  if is_uniform { :uniform } else { :biased }
}
