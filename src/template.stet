// A recipe with one of its constants left open, for `--for` to fill in.
import ./compiler
import ./number { Number }
import ./program { Program }
import ./recipe { Recipe }
import ./refusal { mistake }

// `at` is the position of the open constant among the recipe's first constants.
pub type Template { pub readonly name: Text, parsed: Recipe, at: Size }

pub fn Template.new(source: Str, name: Str) -> Template {
  parsed = recipe.parse(source)
  at = parsed.constants.find_where(line => line.kind is :constant(declared, _) and declared == name)
    else fail mistake("--for: `{name}` isn't a constant declared before `results` or `shuffle`")
  Template { name, parsed, at }
}

// Compiles the recipe as if its text gave this value to the constant.
pub fn Template.compile(self, value: Number) -> Program {
  var edited = copy @parsed
  edited.constants[@at].kind = :constant(@name, :literal(value))
  compiler.compile_parsed(edited)
}

pub fn Template.describe(self, value: Number) -> Text { "{@name} = {value}" }
