// The command line. Only this module reads files or prints.
import cli
import io
import system
import ./input
import ./pipeline
import ./report
import ./rulebook
import ./words

// Finds search rules that loop, cancel each other or send a traveler to the wrong place.
data Options {
  max_growth: Limit = 16,      // a query that gains more words than this has run away
  max_steps: Limit = 1000,     // so has one that a stage rewrites more often than this
  max_variants: Limit = 1000,  // and one that synonyms turn into more queries than this
  command: Command,
}

type Command =
  | trace(rules: cli.File, query: Text)  // show each step that the rules take on one query

type Limit = Int where it >= 1

Options is cli.Cli { command as "COMMAND" }

table Exit    | code: u8 {
  clean       | 0
  problems    | 1
  bad_input   | 2
  lost_output | 3
}

data Outcome { text: Text, exit: Exit }
data BadInput { message: Text }

fn load<T: Owned>(file: cli.File, parse: fn(Str) -> T fails input.BadLine) -> T {
  text = io.read_text(file.path()) catch e { fail BadInput { message: "{e.unquoted()}" } }
  parse(text) catch e {
    fail BadInput { message: "{file.text()}:{e.line}: {e.message}" }
  }
}

fn trace(rules: cli.File, query: Str, limits: pipeline.Limits) -> Outcome {
  run = pipeline.run(load(rules, rulebook.parse).stages, words.split(query), limits)
  Outcome { text: report.of_run(run), exit: if run.halt is none { :clean } else { :problems } }
}

fn perform(options: Options) -> Outcome {
  limits = pipeline.Limits {
    max_growth: options.max_growth,
    max_steps: options.max_steps,
    max_variants: options.max_variants,
  }

  match options.command {
    :trace(rules, query) => trace(rules, query, limits)
  }
}

fn main() -> u8 {
  options = cli.read<Options>("synonyms") catch e { return cli.report(e) }
  outcome = perform(options) catch e {
    return io.report(Exit.bad_input.code, "synonyms: {system.unquoted_line(e.message)}")
  }

  io.with_stdout(add => add(outcome.text)) catch e {
    return io.report(Exit.lost_output.code, "synonyms: the output is incomplete: {e}")
  }

  outcome.exit.code
}
