// What a change to the rules does: which findings it brings, and which it takes away.
import ./cycles
import ./findings { DeadRule, Example, Findings, Problem }
import ./pipeline
import ./queries { Query }
import ./rulebook { Rulebook }
import ./rules { Rule }
import ./sameness { identity, likeness }
import ./versions { Version }

// A finding of the new rules. Unless it's new, it only has the examples that make it worse.
pub data Harm { problem: Problem, is_new: Bool, examples: List<Example> }

// A rule that's like no old one, and how many of the harms first show it firing.
pub data Suspect { rule: Frozen<Rule>, count: Int }

// The findings are in the order that they were found.
pub data Comparison {
  harms: List<Harm>,
  suspects: List<Suspect>,
  fixed: List<Problem>,
  not_fixed: List<Problem>,  // The rest of the old rules' findings.
  changed_count: Int,        // How many names and samples have other searches than before.
}

// `asked` is the names and samples that both versions were checked with.
pub fn compare(earlier: Version, later: Version, asked: [Query]) -> Comparison {
  brought = harms(earlier, later)
  gone = fixed(earlier, later)
  Comparison {
    harms: brought,
    suspects: suspects(earlier.book, brought),
    fixed: gone,
    not_fixed: Set.of(earlier.results.findings.examples.keys()).difference(Set.of(gone)).keys(),
    changed_count: asked.count(
      query => earlier.fate(query.words).searches != later.fate(query.words).searches
    ),
  }
}

spec fn leaves_out_nothing_new(
  earlier: Version,
  problem: Problem,
  examples: [Example],
  shown: [Example],
) -> Bool {
  if not earlier.has(problem) { return shown == examples }
  if problem is :collapse(_) {
    return has_new_pairs(earlier, examples, examples.size, shown)
  }

  every example in examples {
    shown.has(example)
      or example.query.source is :rules
      or versions.shows(earlier.results.findings, identity(problem), example.query)
  }
}

// Each pair that starts before `end` is shown, unless its names met before.
spec fn has_new_pairs(earlier: Version, examples: [Example], end: Int, shown: [Example]) -> Bool {
  every at in 0..examples.size - 1 {
    if at < end and at % 2 == 0 {
      earlier.names_meet_spec(examples[at].query.words, examples[at + 1].query.words)
        or (shown.has(examples[at]) and shown.has(examples[at + 1]))
    }
  }
}

// The old rules had a copy of the rule that wasn't called dead. Every copy now is, and this is the
// first.
spec fn is_killed(dead: DeadRule, earlier: Version, later: Version) -> Bool {
  (any rule in earlier.book.rules {
    likeness(rule) == likeness(dead.rule) and not earlier.calls_dead(rule, dead.phrase)
  })
    and every rule in later.book.rules {
      if likeness(rule) == likeness(dead.rule) {
        later.calls_dead(rule, dead.phrase) and dead.rule.number <= rule.number
      }
    }
}

fn harms(earlier: Version, later: Version) -> List<Harm> {
  // Whatever `check` reports for the new rules is shown, unless the old rules did that harm.
  claim every problem, examples in later.results.findings.examples {
    leaves_out_nothing_new(earlier, problem, examples, []) or any found in result {
      found.problem == problem
        and leaves_out_nothing_new(earlier, problem, examples, found.examples)
    }
  }

  // A change that kills the last working copy of a rule is new, whatever spare copies it had.
  claim every problem, _ in later.results.findings.examples {
    if problem is :dead_rule(dead) and is_killed(dead, earlier, later) {
      any found in result { found.problem == problem and found.is_new }
    }
  }

  // And only that is shown, with the same steps.
  claim every found in result {
    later.results.findings.examples.get(found.problem) is some(examples)
      and not found.examples.is_empty()
      and found.is_new == is_new(found.problem, earlier, later)
      and every example in found.examples { examples.has(example) }
  }

  later.results.findings.examples.filter_map(
    (problem, examples) => harm(earlier, later, problem, examples)
  )
}

fn harm(earlier: Version, later: Version, problem: Problem, examples: [Example]) -> Harm? {
  claim if result is some(found) {
    found.problem == problem
      and found.is_new == is_new(problem, earlier, later)
      and (examples.is_empty() or not found.examples.is_empty())
      and (every example in found.examples { examples.has(example) })
      and leaves_out_nothing_new(earlier, problem, examples, found.examples)
  } else {
    not is_new(problem, earlier, later) and leaves_out_nothing_new(earlier, problem, examples, [])
  }

  if is_new(problem, earlier, later) { return Harm { problem, is_new: true, examples } }

  worse = if problem is :collapse(_) {
    newly_joined(earlier, examples)
  } else {
    newly_harmed(earlier, problem, examples)
  }

  if worse.is_empty() { none } else { Harm { problem, is_new: false, examples: worse } }
}

fn is_new(problem: Problem, earlier: Version, later: Version) -> Bool {
  claim result
    == (not earlier.has(problem)
      or (problem is :dead_rule(dead) and is_killed(dead, earlier, later)))

  if not earlier.has(problem) { return true }

  // A spare copy of the rule may have been dead while another still worked.
  :dead_rule(dead) = problem else return false
  later.copies_of(dead.rule)
      .all(rule => dead.rule.number <= rule.number and later.calls_dead(rule, dead.phrase))
    and earlier.copies_of(dead.rule).any(rule => not earlier.calls_dead(rule, dead.phrase))
}

// The names and samples that the finding didn't harm before. A rule's own phrase is neither.
fn newly_harmed(earlier: Version, problem: Problem, examples: [Example]) -> List<Example> {
  finding = identity(problem)
  examples.filter(
    example => example.query.source is not :rules
      and not earlier.lists_under(example.query, finding)
  )
}

// The pairs of names that didn't meet before.
fn newly_joined(earlier: Version, examples: [Example]) -> List<Example> {
  claim has_new_pairs(earlier, examples, examples.size, result)
  claim every example in result { examples.has(example) }

  var pairs = List<Example>()
  for pair in 0..examples.size / 2 {
    at = 2 * pair
    if earlier.names_meet(examples[at].query.words, examples[at + 1].query.words) { continue }
    pairs.extend(examples[at..at + 2])
  }

  pairs
}

// The highest counts come first, and then the rules are as written.
fn suspects(old_book: Rulebook, brought: [Harm]) -> List<Suspect> {
  var counts = Map<Frozen<Rule>, Int>()
  for found in brought {
    steps =
      findings.first_shown(found.problem, found.examples).flat_map(example => example.trace.steps)
    for rule in Set.of(steps.map(step => step.rule)) { counts.increment(rule) }
  }

  known = Set.of(old_book.rules.map(rule => likeness(rule)))
  counts
    .map((rule, count) => Suspect { rule, count })
    .filter(suspect => not known.has(likeness(suspect.rule)))
    .sorted_by(suspect => (-suspect.count, suspect.rule.number))
}

spec fn is_hidden(problem: Problem, query: Query, later: Version) -> Bool {
  (problem is not :dead_rule(_) and later.fate(query.words).halted is not none)
    or (problem is :lost_place(_) and is_sent_astray(later.results.findings, query))
}

spec fn is_sent_astray(found: Findings, query: Query) -> Bool {
  any problem, examples in found.examples {
    problem is :wrong_place(_) and any example in examples { example.query == query }
  }
}

// Copies of a synonym in one stage make the same swaps, which the steps put down to the first.
spec fn works(rule: Rule, phrase: [Text], later: Version) -> Bool {
  later.can_fire(rule, phrase)
    or (rule.action is :synonyms(_) and any twin in later.book.rules {
      likeness(twin) == likeness(rule) and twin.stage == rule.stage and later.can_fire(twin, phrase)
    })
}

// The findings of the old rules that are really gone.
fn fixed(earlier: Version, later: Version) -> List<Problem> {
  // Nothing is called fixed while it's still there, or may only be hidden.
  claim every problem in result {
    earlier.results.findings.examples.get(problem) is some(examples)
      and not later.has(problem)
      and every example in examples { not is_hidden(problem, example.query, later) }
  }

  // A dead rule that's still in the file is never called fixed unless some query fires it.
  claim every problem in result {
    if problem is :dead_rule(dead) {
      every rule in later.book.rules {
        if likeness(rule) == likeness(dead.rule) { works(rule, dead.phrase, later) }
      }
    }
  }

  astray = sent_astray(later.results.findings)
  earlier.results.findings.examples.filter_map((problem, examples) => {
    if later.has(problem) { return none }
    if problem is :dead_rule(dead) and not is_revived(dead, later) { return none }
    if examples.any(example => may_remain(problem, example.query, later, astray)) { return none }
    problem
  })
}

fn sent_astray(found: Findings) -> Set<Query> {
  claim every query: Query { result.has(query) == is_sent_astray(found, query) }

  var astray = Set<Query>()
  for problem, examples in found.examples {
    if problem is :wrong_place(_) { astray.extend(examples.map(example => example.query)) }
  }

  astray
}

// Whether a query of an old finding may still suffer from it, though `check` wouldn't say so.
fn may_remain(problem: Problem, query: Query, later: Version, astray: Set<Query>) -> Bool {
  is_halted = later.fate(query.words).halted is not none
  match problem {
    :wrong_place(_) | :collapse(_) | :erased(_) | :endless_loop(_) | :runaway(_) => is_halted
    :lost_place(_) => is_halted or astray.has(query)
    :cancellation(_) => is_halted or (query.source is :rules and still_shows(problem, query, later))
    :dead_rule(_) => false
  }
}

// `check` is silent when it can't tell if a rule is dead, so each copy that's left has to show that
// it isn't.
fn is_revived(dead: DeadRule, later: Version) -> Bool {
  claim if result {
    every rule in later.book.rules {
      if likeness(rule) == likeness(dead.rule) { works(rule, dead.phrase, later) }
    }
  }

  copies = later.copies_of(dead.rule)
  copies.all(rule => {
    if rule.action is not :synonyms(_) { return later.saw_fire(rule, dead.phrase) }
    copies.any(twin => twin.stage == rule.stage and later.saw_fire(twin, dead.phrase))
  })
}

// A cancellation may have been found by the phrase of another rule, which has since been deleted.
fn still_shows(problem: Problem, phrase: Query, later: Version) -> Bool {
  var found = Findings.new()
  cycles.find(phrase, pipeline.run(later.book, phrase.words, later.limits), edit found)
  found.examples.any((other, _) => identity(other) == identity(problem))
}
