// What a change to the rules does: which findings it brings, and which it takes away.
import ./findings { Example, Problem }
import ./sameness { identity }
import ./versions { Version }

// A finding of the new rules. Unless it's new, it only has the examples that make it worse.
pub data Harm { problem: Problem, is_new: Bool, examples: List<Example> }

pub fn harms(earlier: Version, later: Version) -> List<Harm> {
  later.results.findings.examples.filter_map(
    (problem, examples) => harm(earlier, problem, examples)
  )
}

fn harm(earlier: Version, problem: Problem, examples: [Example]) -> Harm? {
  if not earlier.has(problem) { return Harm { problem, is_new: true, examples } }

  worse = if problem is :collapse(_) {
    newly_joined(earlier, examples)
  } else {
    newly_harmed(earlier, problem, examples)
  }

  if worse.is_empty() { none } else { Harm { problem, is_new: false, examples: worse } }
}

// The names and samples that the finding didn't harm before. A rule's own phrase is neither.
fn newly_harmed(earlier: Version, problem: Problem, examples: [Example]) -> List<Example> {
  finding = identity(problem)
  examples.filter(
    example => example.query.source is not :rules and not earlier.harms(example.query, finding)
  )
}

// The pairs of names that didn't meet before.
fn newly_joined(earlier: Version, examples: [Example]) -> List<Example> {
  var pairs = List<Example>()
  for at in 0..examples.size by 2 {
    if earlier.joins(examples[at].query.words, examples[at + 1].query.words) { continue }
    pairs.extend(examples[at..at + 2])
  }

  pairs
}
