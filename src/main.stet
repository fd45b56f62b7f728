// The command line. Only this module reads files or prints.
import cli
import io
import system
import ./checker
import ./comparison
import ./directory
import ./input
import ./pipeline
import ./queries
import ./report
import ./rulebook
import ./words

// Finds search rules that loop, cancel each other or send a traveler to the wrong place.
data Options {
  max_growth: Limit = 16,      // a query that gains more words than this has run away
  max_steps: Limit = 1000,     // so has one that a stage rewrites more often than this
  max_variants: Limit = 1000,  // and one that synonyms turn into more queries than this
  command: Command,
}

type Command =
  | check(Check)                         // report the problems with a set of rules
  | compare(Compare)                     // report what a change to the rules breaks and fixes
  | trace(rules: cli.File, query: Text)  // show each step that the rules take on one query

data Check {
  rules: cli.File,         // the stages and their rules
  destinations: cli.File,  // a CSV file with the columns id and name
  samples: cli.File?,      // sample queries, one on each line
  brief: Bool,             // show only the first query that each problem affects
  fired: Bool,             // list each rule with the number of queries that fired it
}

data Compare {
  old_rules: cli.File,     // the rules before the change
  new_rules: cli.File,     // the rules after it
  destinations: cli.File,  // a CSV file with the columns id and name
  samples: cli.File?,      // sample queries, one on each line
  brief: Bool,             // show only the first query that each problem newly affects
}

type Limit = Int where it >= 1

Options is cli.Cli { command as "COMMAND" }

Check is cli.Cli {
  rules as "RULES", destinations as "DESTINATIONS", samples as "SAMPLES"
}

Compare is cli.Cli {
  old_rules as "OLD_RULES",
  new_rules as "NEW_RULES",
  destinations as "DESTINATIONS",
  samples as "SAMPLES"
}

table Exit    | code: u8 {
  clean       | 0
  problems    | 1
  bad_input   | 2
  lost_output | 3
}

data Outcome { text: Text, exit: Exit }
data BadInput { message: Text }

fn load<T: Owned>(file: cli.File, parse: fn(Str) -> T fails input.BadLine) -> T {
  text = io.read_text(file.path()) catch e { fail BadInput { message: "{e.unquoted()}" } }
  parse(text) catch e {
    fail BadInput { message: "{file.text()}:{e.line}: {e.message}" }
  }
}

fn load_samples(given: cli.File?, atlas: directory.Directory) -> List<queries.Query> {
  file = given else return []
  load(file, text => queries.parse_samples(text, atlas))
}

fn check_files(given: Check, limits: pipeline.Limits) -> Outcome {
  book = load(given.rules, rulebook.parse)
  atlas = load(given.destinations, directory.parse)
  samples = load_samples(given.samples, atlas)
  results = checker.check_all(book, atlas, samples, limits, (_, _) => {})
  var text = report.of_findings(results, given.brief)
  if given.fired { text += report.of_firings(book, results) }
  text += report.summary(results)
  Outcome { text, exit: if results.findings.cases.is_empty() { :clean } else { :problems } }
}

fn compare_files(given: Compare, limits: pipeline.Limits) -> Outcome {
  old_book = load(given.old_rules, rulebook.parse)
  new_book = load(given.new_rules, rulebook.parse)
  atlas = load(given.destinations, directory.parse)
  samples = load_samples(given.samples, atlas)
  change = comparison.compare(old_book, new_book, atlas, samples, limits)
  text = report.of_comparison(change, given.brief)
  Outcome { text, exit: if change.harms.is_empty() { :clean } else { :problems } }
}

fn trace(rules: cli.File, query: Str, limits: pipeline.Limits) -> Outcome {
  run = pipeline.run(load(rules, rulebook.parse), words.split(query), limits)
  Outcome { text: report.of_run(run), exit: if run.halt is none { :clean } else { :problems } }
}

fn perform(options: Options) -> Outcome {
  limits = pipeline.Limits {
    max_growth: options.max_growth,
    max_steps: options.max_steps,
    max_variants: options.max_variants,
  }

  match options.command {
    :check(given) => check_files(given, limits)
    :compare(given) => compare_files(given, limits)
    :trace(rules, query) => trace(rules, query, limits)
  }
}

fn main() -> u8 {
  options = cli.read<Options>("synonyms") catch e { return cli.report(e) }
  outcome = perform(options) catch e {
    return io.report(Exit.bad_input.code, "synonyms: {system.unquoted_line(e.message)}")
  }

  io.with_stdout(add => add(outcome.text)) catch e {
    return io.report(Exit.lost_output.code, "synonyms: the output is incomplete: {e}")
  }

  outcome.exit.code
}
