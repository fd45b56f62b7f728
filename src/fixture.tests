// Runs a whole check on inputs that a test writes out.
import ./checker { Results }
import ./comparison
import ./directory
import ./findings { Case, Culprits, Problem }
import ./model
import ./queries
import ./report
import ./rulebook
import ./versions { Version }

// `rows` is the directory without its header.
fn atlas_of(rows: Str) -> directory.Directory { directory.parse("id,name\n{rows}") }

pub fn version_of(rules: Str, rows: Str = "", samples: Str = "") -> Version {
  atlas = atlas_of(rows)
  Version(rulebook.parse(rules), atlas, queries.parse_samples(samples, atlas), model.limits)
}

pub fn results_of(rules: Str, rows: Str = "", samples: Str = "") -> Results {
  atlas = atlas_of(rows)
  asked = queries.parse_samples(samples, atlas)
  checker.check_all(rulebook.parse(rules), atlas, asked, model.limits, (_, _) => {})
}

// What `compare` prints.
pub fn compared(
  old_rules: Str,
  new_rules: Str,
  rows: Str,
  samples: Str,
  is_brief: Bool = false,
) -> Text {
  atlas = atlas_of(rows)
  asked = queries.parse_samples(samples, atlas)
  (old_book, new_book) = (rulebook.parse(old_rules), rulebook.parse(new_rules))
  report.of_comparison(comparison.compare(old_book, new_book, atlas, asked, model.limits), is_brief)
}

pub fn problems(rules: Str, rows: Str = "", samples: Str = "") -> List<Text> {
  results_of(rules, rows, samples).findings.cases.map(summary)
}

// Sums up a finding in a line, which ends with the queries that show it.
pub fn summary(problem: Problem, cases: [Case]) -> Text {
  examples = cases.flat_map(case => case.examples())
  "{label(problem)}: {examples.map(example => example.query.text).join(", ")}"
}

pub fn label(problem: Problem) -> Text {
  match problem {
    :wrong_place(pair) => "sent {pair.first.id} to {pair.second.id}"
    :collapse(pair) => "collapse {pair.first.id} {pair.second.id}"
    :erased(place) => "erased {place.id}"
    :lost_place(place) => "lost {place.id}"
    :endless_loop(culprits) => "loop {lines(culprits)}"
    :runaway(culprits) => "runaway {lines(culprits)}"
    :cancellation(culprits) => "cancel {lines(culprits)}"
    :dead_rule(dead) => "dead {dead.rule.line} by {dead.blocker.line}"
  }
}

fn lines(culprits: Culprits) -> Text { culprits.map(rule => "{rule.line}").join(" ") }
