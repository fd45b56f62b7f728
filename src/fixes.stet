// Picks out the findings that a change to the rules fixes, and not those that it may only hide.
import ./cycles
import ./findings { Case, DeadRule, Example, Findings, Problem }
import ./pipeline
import ./queries { Query }
import ./rules { Rule }
import ./sameness { identity, likeness }
import ./versions { Version }

spec fn is_hidden(problem: Problem, query: Query, later: Version) -> Bool {
  (problem is not :dead_rule(_) and later.runs.fate(query.words).halted is not none)
    or (problem is :lost_place(_) and is_sent_astray(later.reported.findings, query))
}

spec fn is_sent_astray(found: Findings, query: Query) -> Bool {
  any problem, cases in found.cases {
    problem is :wrong_place(_) and any case in cases { case.has(query) }
  }
}

// Copies of a synonym in one stage make the same swaps, which the steps put down to the first.
spec fn works(rule: Rule, phrase: [Text], later: Version) -> Bool {
  later.runs.can_fire(rule, phrase)
    or (rule.action is :synonyms(_) and any twin in later.book.rules {
      likeness(twin) == likeness(rule)
        and twin.stage == rule.stage
        and later.runs.can_fire(twin, phrase)
    })
}

// The findings of the old rules that are really gone.
pub fn find(earlier: Version, later: Version) -> List<Problem> {
  // Nothing is called fixed while it's still there, or may only be hidden.
  claim every problem in result {
    earlier.reported.findings.cases.get(problem) is some(cases)
      and not later.has(problem)
      and every query: Query {
        if cases.any(case => case.has(query)) { not is_hidden(problem, query, later) }
      }
  }

  // A dead rule that's still in the file is never called fixed unless some query fires it.
  claim every problem in result {
    if problem is :dead_rule(dead) {
      every rule in later.book.rules {
        if likeness(rule) == likeness(dead.rule) { works(rule, dead.phrase, later) }
      }
    }
  }

  astray = sent_astray(later.reported.findings)
  earlier.reported.findings.cases.filter_map((problem, cases) => {
    if is_fixed(problem, cases, later, astray) { problem } else { none }
  })
}

// It isn't enough that `check` no longer reports a finding, since each kind has its ways to hide.
// `astray` is the queries that the new rules send to a wrong place.
fn is_fixed(problem: Problem, cases: [Case], later: Version, astray: Set<Query>) -> Bool {
  proved require every query: Query {
    astray.has(query) == is_sent_astray(later.reported.findings, query)
  }

  claim if result {
    not later.has(problem) and every query: Query {
      if cases.any(case => case.has(query)) { not is_hidden(problem, query, later) }
    }
  }

  if later.has(problem) { return false }

  shown = cases.flat_map(case => case.examples())
  match problem {
    :wrong_place(_) | :collapse(_) | :erased(_) | :endless_loop(_) | :runaway(_) =>
      all_get_through(shown, later)
    :lost_place(_) =>
      all_get_through(shown, later) and not shown.any(example => astray.has(example.query))
    :cancellation(_) => all_get_through(shown, later)
      and not shown.any(example => phrase_still_cancels(example.query, problem, later))
    :dead_rule(dead) => all_copies_fire(dead, later)
  }
}

// A query that loops or runs away is checked for nothing else.
fn all_get_through(shown: [read Example], later: Version) -> Bool {
  shown.all(example => later.runs.fate(example.query.words).halted is none)
}

fn sent_astray(found: Findings) -> Set<Query> {
  claim every query: Query { result.has(query) == is_sent_astray(found, query) }

  var astray = Set<Query>()
  for problem, cases in found.cases {
    if problem is not :wrong_place(_) { continue }
    for case in cases {
      if case is :single(example) { astray.add(example.query) }
    }
  }

  astray
}

// `check` is silent when it can't tell if a rule is dead, so each copy that's left has to show that
// it isn't.
fn all_copies_fire(dead: DeadRule, later: Version) -> Bool {
  claim if result {
    every rule in later.book.rules {
      if likeness(rule) == likeness(dead.rule) { works(rule, dead.phrase, later) }
    }
  }

  copies = later.copies.of(dead.rule)
  copies.all(rule => {
    if rule.action is not :synonyms(_) { return later.runs.saw_fire(rule, dead.phrase) }
    copies.any(twin => twin.stage == rule.stage and later.runs.saw_fire(twin, dead.phrase))
  })
}

// `check` has run the names and samples again, but not the phrase of a rule that's been deleted.
fn phrase_still_cancels(query: Query, cancellation: Problem, later: Version) -> Bool {
  if query.source is not :rules { return false }

  var found = Findings.new()
  cycles.find(query, pipeline.run(later.book, query.words, later.runs.limits), edit found)
  found.cases.any((other, _) => identity(other) == identity(cancellation))
}
