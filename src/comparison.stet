// What a change to the rules does: which findings it brings, and which it takes away.
import ./cycles
import ./directory { Directory }
import ./finding_index
import ./findings { Case, DeadRule, Findings, Problem }
import ./pipeline { Limits }
import ./queries { Query }
import ./rulebook { Rulebook }
import ./rules { Rule }
import ./sameness { Identity, identity, likeness }
import ./versions { Version }

// A finding of the new rules. Unless it's new, it only has the cases that make it worse.
pub data Harm { problem: Problem, is_new: Bool, cases: List<Case> }

// A rule that's like no old one, and how many of the harms first show it firing.
pub data Suspect { rule: Frozen<Rule>, count: Int }

// The findings are in the order that they were found.
pub data Comparison {
  harms: List<Harm>,
  suspects: List<Suspect>,
  fixed: List<Problem>,
  not_fixed: List<Problem>,  // The rest of the old rules' findings.
  name_count: Size,
  sample_count: Size,
  changed_count: Int,  // How many of those have other searches than before.
  earlier: Version,    // This can say what the old rules did with any query.
}

// Checks both versions with the same names, samples and limits.
pub fn compare(
  take old_book: Rulebook,
  take new_book: Rulebook,
  atlas: Directory,
  samples: [Query],
  limits: Limits,
) -> Comparison {
  earlier = Version(old_book, atlas, samples, limits)
  later = Version(new_book, atlas, samples, limits)
  brought = harms(earlier, later)
  gone = fixed(earlier, later)
  Comparison {
    harms: brought,
    suspects: suspects(earlier.book, brought),
    fixed: gone,
    not_fixed: Set.of(earlier.reported.findings.cases.keys()).difference(Set.of(gone)).keys(),
    name_count: atlas.names.size,
    sample_count: samples.size,
    changed_count: atlas.names.count((name, _) => is_changed(name, earlier, later))
      + samples.count(sample => is_changed(sample.words, earlier, later)),
    earlier,
  }
}

fn is_changed(query: [Text], earlier: Version, later: Version) -> Bool {
  earlier.runs.fate(query).searches != later.runs.fate(query).searches
}

spec fn leaves_out_nothing_new(
  earlier: Version,
  problem: Problem,
  cases: [Case],
  shown: [Case],
) -> Bool {
  if not earlier.has(problem) { return shown == cases }

  every case in cases {
    shown.has(case) or match case {
      :single(example) => example.query.source is :rules
        or finding_index.shows(earlier.reported.findings, identity(problem), example.query)
      :pair(first, second) => earlier.runs.names_meet_spec(first.query.words, second.query.words)
    }
  }
}

// The old rules had a copy of the rule that wasn't called dead. Every copy now is, and this is the
// first.
spec fn is_killed(dead: DeadRule, earlier: Version, later: Version) -> Bool {
  (any rule in earlier.book.rules {
    likeness(rule) == likeness(dead.rule) and not earlier.reported.calls_dead(rule, dead.phrase)
  })
    and every rule in later.book.rules {
      if likeness(rule) == likeness(dead.rule) {
        later.reported.calls_dead(rule, dead.phrase) and dead.rule.number <= rule.number
      }
    }
}

fn harms(earlier: Version, later: Version) -> List<Harm> {
  // Whatever `check` reports for the new rules is shown, unless the old rules did that harm.
  claim every problem, cases in later.reported.findings.cases {
    leaves_out_nothing_new(earlier, problem, cases, []) or any found in result {
      found.problem == problem and leaves_out_nothing_new(earlier, problem, cases, found.cases)
    }
  }

  // A change that kills the last working copy of a rule is new, whatever spare copies it had.
  claim every problem, _ in later.reported.findings.cases {
    if problem is :dead_rule(dead) and is_killed(dead, earlier, later) {
      any found in result { found.problem == problem and found.is_new }
    }
  }

  // And only that is shown, with the same steps.
  claim every found in result {
    later.reported.findings.cases.get(found.problem) is some(cases)
      and not found.cases.is_empty()
      and found.is_new == is_new(found.problem, earlier, later)
      and every case in found.cases { cases.has(case) }
  }

  later.reported.findings.cases.filter_map((problem, cases) => harm(earlier, later, problem, cases))
}

fn harm(earlier: Version, later: Version, problem: Problem, cases: [Case]) -> Harm? {
  claim if result is some(found) {
    found.problem == problem
      and found.is_new == is_new(problem, earlier, later)
      and (cases.is_empty() or not found.cases.is_empty())
      and (every case in found.cases { cases.has(case) })
      and leaves_out_nothing_new(earlier, problem, cases, found.cases)
  } else {
    not is_new(problem, earlier, later) and leaves_out_nothing_new(earlier, problem, cases, [])
  }

  if is_new(problem, earlier, later) { return Harm { problem, is_new: true, cases } }

  finding = identity(problem)
  worse = cases.filter(case => makes_worse(case, finding, earlier))
  if worse.is_empty() { none } else { Harm { problem, is_new: false, cases: worse } }
}

fn is_new(problem: Problem, earlier: Version, later: Version) -> Bool {
  claim result
    == (not earlier.has(problem)
      or (problem is :dead_rule(dead) and is_killed(dead, earlier, later)))

  if not earlier.has(problem) { return true }

  // A spare copy of the rule may have been dead while another still worked.
  :dead_rule(dead) = problem else return false
  later.copies.of(dead.rule)
      .all(rule => dead.rule.number <= rule.number and later.reported.calls_dead(rule, dead.phrase))
    and earlier.copies.of(dead.rule).any(rule => not earlier.reported.calls_dead(rule, dead.phrase))
}

// Whether the old rules didn't do this harm to a name or a sample. A rule's own phrase is neither.
fn makes_worse(case: Case, finding: Identity, earlier: Version) -> Bool {
  match case {
    :single(example) => example.query.source is not :rules
      and not earlier.reported.lists_under(example.query, finding)
    :pair(first, second) => not earlier.runs.names_meet(first.query.words, second.query.words)
  }
}

// The highest counts come first, and then the rules are as written.
fn suspects(old_book: Rulebook, brought: [Harm]) -> List<Suspect> {
  var counts = Map<Frozen<Rule>, Int>()
  for found in brought {
    steps = found.cases[0].examples().flat_map(example => example.trace.steps)
    for rule in Set.of(steps.map(step => step.rule)) { counts.increment(rule) }
  }

  known = Set.of(old_book.rules.map(rule => likeness(rule)))
  counts
    .map((rule, count) => Suspect { rule, count })
    .filter(suspect => not known.has(likeness(suspect.rule)))
    .sorted_by(suspect => (-suspect.count, suspect.rule.number))
}

spec fn is_hidden(problem: Problem, query: Query, later: Version) -> Bool {
  (problem is not :dead_rule(_) and later.runs.fate(query.words).halted is not none)
    or (problem is :lost_place(_) and is_sent_astray(later.reported.findings, query))
}

spec fn is_sent_astray(found: Findings, query: Query) -> Bool {
  any problem, cases in found.cases {
    problem is :wrong_place(_) and any case in cases { case.has(query) }
  }
}

// Copies of a synonym in one stage make the same swaps, which the steps put down to the first.
spec fn works(rule: Rule, phrase: [Text], later: Version) -> Bool {
  later.runs.can_fire(rule, phrase)
    or (rule.action is :synonyms(_) and any twin in later.book.rules {
      likeness(twin) == likeness(rule)
        and twin.stage == rule.stage
        and later.runs.can_fire(twin, phrase)
    })
}

// The findings of the old rules that are really gone.
fn fixed(earlier: Version, later: Version) -> List<Problem> {
  // Nothing is called fixed while it's still there, or may only be hidden.
  claim every problem in result {
    earlier.reported.findings.cases.get(problem) is some(cases)
      and not later.has(problem)
      and every query: Query {
        if cases.any(case => case.has(query)) { not is_hidden(problem, query, later) }
      }
  }

  // A dead rule that's still in the file is never called fixed unless some query fires it.
  claim every problem in result {
    if problem is :dead_rule(dead) {
      every rule in later.book.rules {
        if likeness(rule) == likeness(dead.rule) { works(rule, dead.phrase, later) }
      }
    }
  }

  astray = sent_astray(later.reported.findings)
  earlier.reported.findings.cases.filter_map((problem, cases) => {
    if later.has(problem) { return none }
    if problem is :dead_rule(dead) and not is_revived(dead, later) { return none }
    shown = cases.flat_map(case => case.examples())
    if shown.any(example => may_remain(problem, example.query, later, astray)) { return none }
    problem
  })
}

fn sent_astray(found: Findings) -> Set<Query> {
  claim every query: Query { result.has(query) == is_sent_astray(found, query) }

  var astray = Set<Query>()
  for problem, cases in found.cases {
    if problem is not :wrong_place(_) { continue }
    for case in cases {
      if case is :single(example) { astray.add(example.query) }
    }
  }

  astray
}

// Whether a query of an old finding may still suffer from it, though `check` wouldn't say so.
fn may_remain(problem: Problem, query: Query, later: Version, astray: Set<Query>) -> Bool {
  is_halted = later.runs.fate(query.words).halted is not none
  match problem {
    :wrong_place(_) | :collapse(_) | :erased(_) | :endless_loop(_) | :runaway(_) => is_halted
    :lost_place(_) => is_halted or astray.has(query)
    :cancellation(_) => is_halted or (query.source is :rules and still_shows(problem, query, later))
    :dead_rule(_) => false
  }
}

// `check` is silent when it can't tell if a rule is dead, so each copy that's left has to show that
// it isn't.
fn is_revived(dead: DeadRule, later: Version) -> Bool {
  claim if result {
    every rule in later.book.rules {
      if likeness(rule) == likeness(dead.rule) { works(rule, dead.phrase, later) }
    }
  }

  copies = later.copies.of(dead.rule)
  copies.all(rule => {
    if rule.action is not :synonyms(_) { return later.runs.saw_fire(rule, dead.phrase) }
    copies.any(twin => twin.stage == rule.stage and later.runs.saw_fire(twin, dead.phrase))
  })
}

// A cancellation may have been found by the phrase of another rule, which has since been deleted.
fn still_shows(problem: Problem, phrase: Query, later: Version) -> Bool {
  var found = Findings.new()
  cycles.find(phrase, pipeline.run(later.book, phrase.words, later.runs.limits), edit found)
  found.cases.any((other, _) => identity(other) == identity(problem))
}
