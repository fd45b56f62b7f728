// Picks out the findings that a change to the rules makes new or worse.
import ./finding_index
import ./findings { Case, DeadRule, Problem }
import ./sameness { Identity, identity, likeness }
import ./versions { Version }

// A finding of the new rules. Unless it's new, it only has the cases that make it worse.
pub data Harm { problem: Problem, is_new: Bool, cases: List<Case> }

spec fn leaves_out_nothing_new(
  earlier: Version,
  problem: Problem,
  cases: [Case],
  shown: [Case],
) -> Bool {
  if not earlier.has(problem) { return shown == cases }

  every case in cases {
    shown.has(case) or match case {
      :single(example) => example.query.source is :rules
        or finding_index.shows(earlier.reported.findings, identity(problem), example.query)
      :pair(first, second) => earlier.runs.names_meet_spec(first.query.words, second.query.words)
    }
  }
}

// The old rules had a copy of the rule that wasn't called dead. Every copy now is, and this is the
// first.
spec fn is_killed(dead: DeadRule, earlier: Version, later: Version) -> Bool {
  (any rule in earlier.book.rules {
    likeness(rule) == likeness(dead.rule) and not earlier.reported.calls_dead(rule, dead.phrase)
  })
    and every rule in later.book.rules {
      if likeness(rule) == likeness(dead.rule) {
        later.reported.calls_dead(rule, dead.phrase) and dead.rule.number <= rule.number
      }
    }
}

pub fn find(earlier: Version, later: Version) -> List<Harm> {
  // Whatever `check` reports for the new rules is shown, unless the old rules did that harm.
  claim every problem, cases in later.reported.findings.cases {
    leaves_out_nothing_new(earlier, problem, cases, []) or any found in result {
      found.problem == problem and leaves_out_nothing_new(earlier, problem, cases, found.cases)
    }
  }

  // A change that kills the last working copy of a rule is new, whatever spare copies it had.
  claim every problem, _ in later.reported.findings.cases {
    if problem is :dead_rule(dead) and is_killed(dead, earlier, later) {
      any found in result { found.problem == problem and found.is_new }
    }
  }

  // And only that is shown, with the same steps.
  claim every found in result {
    later.reported.findings.cases.get(found.problem) is some(cases)
      and not found.cases.is_empty()
      and found.is_new == is_new(found.problem, earlier, later)
      and every case in found.cases { cases.has(case) }
  }

  later.reported.findings.cases.filter_map((problem, cases) => harm(earlier, later, problem, cases))
}

fn harm(earlier: Version, later: Version, problem: Problem, cases: [Case]) -> Harm? {
  claim if result is some(found) {
    found.problem == problem
      and found.is_new == is_new(problem, earlier, later)
      and (cases.is_empty() or not found.cases.is_empty())
      and (every case in found.cases { cases.has(case) })
      and leaves_out_nothing_new(earlier, problem, cases, found.cases)
  } else {
    not is_new(problem, earlier, later) and leaves_out_nothing_new(earlier, problem, cases, [])
  }

  if is_new(problem, earlier, later) { return Harm { problem, is_new: true, cases } }

  finding = identity(problem)
  worse = cases.filter(case => makes_worse(case, finding, earlier))
  if worse.is_empty() { none } else { Harm { problem, is_new: false, cases: worse } }
}

fn is_new(problem: Problem, earlier: Version, later: Version) -> Bool {
  claim result
    == (not earlier.has(problem)
      or (problem is :dead_rule(dead) and is_killed(dead, earlier, later)))

  if not earlier.has(problem) { return true }

  // A spare copy of the rule may have been dead while another still worked.
  :dead_rule(dead) = problem else return false
  later.copies.of(dead.rule)
      .all(rule => dead.rule.number <= rule.number and later.reported.calls_dead(rule, dead.phrase))
    and earlier.copies.of(dead.rule).any(rule => not earlier.reported.calls_dead(rule, dead.phrase))
}

// Whether the old rules didn't do this harm to a name or a sample. A rule's own phrase is neither.
fn makes_worse(case: Case, finding: Identity, earlier: Version) -> Bool {
  match case {
    :single(example) => example.query.source is not :rules
      and not earlier.reported.lists_under(example.query, finding)
    :pair(first, second) => not earlier.runs.names_meet(first.query.words, second.query.words)
  }
}
