// Finds loops, runaways and rules that cancel each other, each of which shows in a single run.
import ./findings { Culprits, Example, Findings, Problem }
import ./pipeline { Halt, Run }
import ./queries { Query }
import ./traces { Step, Trace }
import ./words { Phrase }

pub fn find(query: Query, run: Run, edit found: Findings) {
  proved require run.starts_from(query.words)
  claim found.keeps_halts_of(old found)
  claim if run.halt is not none and query.source is not :rules { found.has_halted(query) }

  if run.halt is some(halt) {
    found.add(problem_behind(halt), Example(query, halt.trace, halt.reason))
    return
  }

  // Several variants may show the same cancellation, and one of them is enough.
  var shown = Set<Culprits>()
  for trace in run.traces() {
    for culprits in cancellations(trace) {
      if shown.add(culprits) { found.add(:cancellation(culprits), Example(query, trace)) }
    }
  }
}

// This leaves out the rules that only led up to the trouble, so that all the queries that fall into
// one loop make one finding.
fn problem_behind(halt: Halt) -> Problem {
  steps = halt.trace.steps
  if halt.reason is :repeats(since) { return :endless_loop(rules_of(steps[since..])) }

  last_stage = steps[steps.size - 1].rule.stage
  suspects = rules_of(steps).filter(rule => rule.stage == last_stage)
  repeaters = suspects.filter(rule => steps.count(step => step.rule.number == rule.number) > 1)
  :runaway(if repeaters.is_empty() { suspects } else { repeaters })
}

// Returns the rules of each run of steps that ends with the query that it began with. Such a run
// spans stages, since within one it would have been halted as a loop.
fn cancellations(trace: Trace) -> List<Culprits> {
  claim every culprits in result { findings.cancels(trace, culprits) }

  var groups = List<Culprits>(), seen_after = Map<Phrase, Size>()
  for count in 0..=trace.steps.size {
    invariant every earlier, since in seen_after {
      since < count and trace.query_after(since) == earlier
    }

    query = trace.query_after(count)
    if seen_after.get(query) is some(since) { groups.push(rules_of(trace.steps[since..count])) }
    seen_after[query] = count
  }

  groups
}

fn rules_of(steps: [Frozen<Step>]) -> Culprits {
  claim findings.are_rules_of(result, steps)

  var fired = steps.map(step => step.rule).sorted_by(rule => rule.number)
  fired.dedup()
  fired
}
