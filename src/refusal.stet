// The reasons that a recipe gets no verdict.

pub type Cause =
  | mistake    // The recipe is malformed, or goes wrong on some input.
  | too_large  // The recipe may be fine, but it can't be counted.

pub data Refusal { cause: Cause, message: Text, line: Int? = none }

pub fn mistake(take message: Text) -> Refusal { Refusal { cause: :mistake, message } }

pub fn too_large(reason: Str) -> Refusal {
  Refusal { cause: :too_large, message: "too large to count: {reason}" }
}

// Runs a parser or a compiler, and calls it a mistake if that passes one of its `max_depth` limits.
pub fn refusing_too_deep<T>(work: fn() -> T fails Refusal | TooDeep) -> T {
  work() catch TooDeep {} { fail mistake("this is nested too deeply") }
}

// Blames a line of the recipe, unless one is blamed already.
pub fn Refusal.at(take self, line: Int) -> Refusal { Refusal { ..self, line: @line else line } }

// Begins the whole message, with any line that it blames, with what it's about.
pub fn Refusal.about(self, subject: Str) -> Refusal {
  Refusal { cause: @cause, message: "{subject}: {self}" }
}

pub Refusal is Shown {
  fn text(self) -> Text {
    if @line is some(line) { "line {line}: {@message}" } else { @message }
  }
}
