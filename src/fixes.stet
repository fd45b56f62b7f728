// Picks out the findings that a change to the rules fixes, and not those that it may only hide.
import ./cycles
import ./findings { DeadRule, Findings, Problem }
import ./pipeline
import ./queries { Query }
import ./rules { Rule }
import ./sameness { identity, likeness }
import ./versions { Version }

spec fn is_hidden(problem: Problem, query: Query, later: Version) -> Bool {
  (problem is not :dead_rule(_) and later.runs.fate(query.words).halted is not none)
    or (problem is :lost_place(_) and is_sent_astray(later.reported.findings, query))
}

spec fn is_sent_astray(found: Findings, query: Query) -> Bool {
  any problem, cases in found.cases {
    problem is :wrong_place(_) and any case in cases { case.has(query) }
  }
}

// Copies of a synonym in one stage make the same swaps, which the steps put down to the first.
spec fn works(rule: Rule, phrase: [Text], later: Version) -> Bool {
  later.runs.can_fire(rule, phrase)
    or (rule.action is :synonyms(_) and any twin in later.book.rules {
      likeness(twin) == likeness(rule)
        and twin.stage == rule.stage
        and later.runs.can_fire(twin, phrase)
    })
}

// The findings of the old rules that are really gone.
pub fn find(earlier: Version, later: Version) -> List<Problem> {
  // Nothing is called fixed while it's still there, or may only be hidden.
  claim every problem in result {
    earlier.reported.findings.cases.get(problem) is some(cases)
      and not later.has(problem)
      and every query: Query {
        if cases.any(case => case.has(query)) { not is_hidden(problem, query, later) }
      }
  }

  // A dead rule that's still in the file is never called fixed unless some query fires it.
  claim every problem in result {
    if problem is :dead_rule(dead) {
      every rule in later.book.rules {
        if likeness(rule) == likeness(dead.rule) { works(rule, dead.phrase, later) }
      }
    }
  }

  astray = sent_astray(later.reported.findings)
  earlier.reported.findings.cases.filter_map((problem, cases) => {
    if later.has(problem) { return none }
    if problem is :dead_rule(dead) and not is_revived(dead, later) { return none }
    shown = cases.flat_map(case => case.examples())
    if shown.any(example => may_remain(problem, example.query, later, astray)) { return none }
    problem
  })
}

fn sent_astray(found: Findings) -> Set<Query> {
  claim every query: Query { result.has(query) == is_sent_astray(found, query) }

  var astray = Set<Query>()
  for problem, cases in found.cases {
    if problem is not :wrong_place(_) { continue }
    for case in cases {
      if case is :single(example) { astray.add(example.query) }
    }
  }

  astray
}

// Whether a query of an old finding may still suffer from it, though `check` wouldn't say so.
fn may_remain(problem: Problem, query: Query, later: Version, astray: Set<Query>) -> Bool {
  is_halted = later.runs.fate(query.words).halted is not none
  match problem {
    :wrong_place(_) | :collapse(_) | :erased(_) | :endless_loop(_) | :runaway(_) => is_halted
    :lost_place(_) => is_halted or astray.has(query)
    :cancellation(_) => is_halted or (query.source is :rules and still_shows(problem, query, later))
    :dead_rule(_) => false
  }
}

// `check` is silent when it can't tell if a rule is dead, so each copy that's left has to show that
// it isn't.
fn is_revived(dead: DeadRule, later: Version) -> Bool {
  claim if result {
    every rule in later.book.rules {
      if likeness(rule) == likeness(dead.rule) { works(rule, dead.phrase, later) }
    }
  }

  copies = later.copies.of(dead.rule)
  copies.all(rule => {
    if rule.action is not :synonyms(_) { return later.runs.saw_fire(rule, dead.phrase) }
    copies.any(twin => twin.stage == rule.stage and later.runs.saw_fire(twin, dead.phrase))
  })
}

// A cancellation may have been found by the phrase of another rule, which has since been deleted.
fn still_shows(problem: Problem, phrase: Query, later: Version) -> Bool {
  var found = Findings.new()
  cycles.find(phrase, pipeline.run(later.book, phrase.words, later.runs.limits), edit found)
  found.cases.any((other, _) => identity(other) == identity(problem))
}
