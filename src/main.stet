// The `bias` command: reads a recipe, counts it and prints the report.
import cli
import io
import system
import ./budget { Budget }
import ./choice
import ./compiler
import ./counter
import ./number { Number }
import ./odds
import ./program { Program }
import ./refusal { Cause, Refusal }
import ./report
import ./sweep { Job }
import ./sweep_report
import ./template { Template }
import ./value_list

// Counts exactly how often each result comes out of a recipe for turning random bits into bounded
// numbers or short shuffles. Exits with 0 if it's uniform, 1 if it's biased, 2 for a mistake, and 3
// if it's too large to count.
data Options {
  recipe: cli.FileOrDash,  // the recipe's file, or - for standard input
  each: Bool,  // also list every result, or every value of a sweep
  constant: (Text, Text)?,  // give a constant these values, as in n=1..9,2**31
  keep_going: Bool,  // in a sweep, go on past refused values and report on the rest
  method: counter.Method?,  // count in this way, whatever the size of the recipe
  max_steps: Size = budget.default_steps,  // refuse a recipe that takes more steps than this
}

Options is cli.Cli {
  recipe as "RECIPE", constant as "--for NAME=LIST", method as "--method"
}

table Exit    | code: u8 {
  uniform     | 0
  biased      | 1
  mistake     | 2
  too_large   | 3
  output_lost | 4
}

table exit_for(cause: Cause) -> Exit {
  :mistake   => :mistake
  :too_large => :too_large
}

const max_recipe_bytes = 1 << 20

fn read_recipe(file: cli.FileOrDash) -> Text {
  bytes = io.reader_or_stdin(file.path()).read_all(max_bytes: max_recipe_bytes) catch e {
    if e.reason is :too_large { fail refusal.too_large("the recipe is over a megabyte long") }
    fail refusal.mistake("{e}")
  }

  bytes.into_text() else fail refusal.mistake("the recipe isn't UTF-8 text")
}

fn run(options: Options) -> Exit {
  claim if succeeds { run_once returned result or run_sweep returned result }
  claim never uses Stdout except [run_once, run_sweep]

  source = read_recipe(options.recipe)
  (name, list) = options.constant else return run_once(compiler.compile(source), options)
  template = Template(source, name.trim())
  if value_list.is_sweep(list) { return run_sweep(template, value_list.parse(list), options) }
  value = value_list.parse_value(list)
  run_once(template.compile(value), options) catch Refusal(refused) {
    fail refused.about(template.describe(value))
  }
}

fn run_once(program: Program, options: Options) -> Exit {
  // The exit code is the verdict on the count that was printed.
  claim if succeeds {
    any report.summary(count, _) returned _ {
      result == if count.odds.favors_none() { Exit.uniform } else { Exit.biased }
    }
  }

  // Nothing is printed until a count has been finished.
  claim before io.with_stdout(_) { counter.count returned _ }
  claim never uses Stdout except [io.with_stdout]

  count = if options.method is some(method) {
    counter.count(program, method, Budget(options.max_steps))
  } else {
    choice.count_either_way(program, Budget(options.max_steps))
  }

  io.with_stdout(add => {
    add(report.summary(count, program.outcomes))
    if options.each {
      add("\n")
      report.list_weights(count.odds, program.outcomes, add)
    }
  })

  if count.odds.is_uniform() { :uniform } else { :biased }
}

fn run_sweep(take template: Template, values: [Number], options: Options) -> Exit {
  // It only exits with 0 if every value was counted, and is uniform.
  claim if succeeds {
    any sweep_report.summary(swept, _, _, _) returned _ {
      all_counted = swept.found.rows.map(row => row.value) == values
      (all_counted or options.keep_going)
        and (result is :uniform)
          == (all_counted and every row in swept.found.rows { row.is_uniform })
        and (result is :biased) == any row in swept.found.rows { not row.is_uniform }
    }
  }

  // Each value is in just one of the lists that are reported.
  claim before sweep_report.summary(swept, _, listed, _) {
    listed == values
      and is_permutation(swept.found.uniform + swept.found.biased + swept.refusals.values(), values)
  }

  // Nothing is printed until the whole sweep has been finished.
  claim before io.with_stdout(_) { Job.sweep returned _ }
  claim never uses Stdout except [io.with_stdout]

  job = Job {
    template,
    method: options.method,
    budget: Budget(options.max_steps),
    keeps_going: options.keep_going,
  }

  swept = job.sweep(values, options.each)
  for reason in swept.refusals.explained { warn("{reason}") }
  io.with_stdout(add => {
    add(sweep_report.summary(swept, job.template.name, values, job.keeps_going))
    if options.each {
      add("\n")
      sweep_report.list_values(swept, add)
    }
  })

  match swept.verdict() {
    :uniform => :uniform
    :biased => :biased
    :undecided => exit_for(swept.refusals.all[0].cause)
  }
}

fn warn(message: Str) { Log.line("bias: {system.unquoted_line(message)}") }

fn complain(exit: Exit, message: Str) -> u8 {
  warn(message)
  exit.code
}

// cli would keep the last one, as it does for the other options.
fn is_for_repeated() -> Bool {
  var seen = 0
  for argument in Env.args() {
    if argument == "--" { break }
    if argument == "--for" or argument.starts_with("--for=") { seen += 1 }
  }

  seen > 1
}

fn main() -> u8 {
  // Nothing is sampled.
  claim never uses Random

  options = cli.read<Options>("bias") catch e { return cli.report(e) }
  if is_for_repeated() { return complain(:mistake, "--for can only be given once") }
  exit = run(options) catch e {
    return match e {
      Refusal(refused) => complain(exit_for(refused.cause), "{refused}")
      io.Error(reason) => complain(:output_lost, "the output is incomplete: {reason}")
    }
  }

  exit.code
}
