// What a check can find, and the steps that show it.
import ./pipeline
import ./places { Place, Strangers }
import ./queries { Query }
import ./rules { Rule }
import ./traces { Trace }
import ./words { Phrase }

// Distinct rules, in the order that they're written.
pub type Culprits = List<Frozen<Rule>>

pub type Problem =
  | wrong_place(Strangers)  // A traveler who asks for the first is sent to the second.
  | collapse(Strangers)     // Its examples come in pairs, with one for each place.
  | erased(Frozen<Place>)
  | endless_loop(Culprits)
  | runaway(Culprits)
  | cancellation(Culprits)  // A later stage undoes an earlier one.
  | dead_rule(DeadRule)

// Because of `blocker`, `phrase` never sets off `rule`. A synonym's other phrases still may.
pub data DeadRule { rule: Frozen<Rule>, phrase: Phrase, blocker: Frozen<Rule> }

pub type Example {
  pub readonly query: Query,
  pub readonly trace: Trace,
  pub readonly halted: pipeline.Reason?,
}
  // The steps start from the query that they're shown under.
  claim @trace.original == @query.words

pub fn Example.new(
  take query: Query,
  take trace: Trace,
  halted: pipeline.Reason? = none,
) -> Example {
  proved require trace.original == query.words

  Example { query, trace, halted }
}

// Many queries may suffer from one problem.
pub type Findings { pub readonly examples: Map<Problem, List<Example>> }
  // No problem is reported without its steps.
  claim every _, shown in @examples { not shown.is_empty() }

pub fn Findings.new() -> Findings { Findings { examples: Map() } }

// A phrase from a rule is only shown for a problem that has no example yet.
pub fn Findings.add(edit self, problem: Problem, take example: Example) {
  if example.query.source is :rules and @examples.has(problem) { return }
  @examples.get_or_insert(problem, []).push(example)
}
