// One version of the rules, checked, and ready to be asked about another version's findings.
import ./checker { Results }
import ./directory { Directory }
import ./findings { Findings, Problem }
import ./pipeline { Limits }
import ./places { Strangers }
import ./queries { Query }
import ./rulebook { Rulebook }
import ./rules { Rule }
import ./runs { Runs }
import ./sameness { Identity, Likeness, identity, likeness }
import ./words { Phrase }

pub type Version {
  pub readonly book: Frozen<Rulebook>,
  pub readonly results: Results,
  pub readonly runs: Runs,
  victims: Map<Identity, Set<Query>>,  // The queries that are shown singly for each finding.
  alike: Map<Likeness, List<Frozen<Rule>>>,
  dead: Set<(Size, Phrase)>,  // Each dead rule's number, with its dead phrase.
}
  claim identical(@runs.book, @book)

  // The index has every finding, and nothing that `check` doesn't report.
  claim every problem, _ in @results.findings.cases { @victims.has(identity(problem)) }
  claim every finding, shown in @victims {
    reports(@results.findings, finding)
      and every query in shown { shows(@results.findings, finding, query) }
  }

  // Each rule is listed with just those that are like it.
  claim every rule in @book.rules {
    @alike.get(likeness(rule)) is some(listed) and listed.has(rule)
  }
  claim every key, listed in @alike {
    every rule in listed { @book.rules.has(rule) and likeness(rule) == key }
  }

  claim every key: (Size, Phrase) {
    @dead.has(key) == reports_dead(@results.findings, key.0, key.1)
  }

pub spec fn reports(found: Findings, finding: Identity) -> Bool {
  any problem, _ in found.cases { identity(problem) == finding }
}

pub spec fn shows(found: Findings, finding: Identity, query: Query) -> Bool {
  any problem, cases in found.cases {
    identity(problem) == finding and any case in cases { case.has(query) }
  }
}

spec fn reports_dead(found: Findings, number: Size, phrase: [Text]) -> Bool {
  any problem, _ in found.cases {
    problem is :dead_rule(dead) and dead.rule.number == number and dead.phrase == phrase
  }
}

pub fn Version.new(
  take parsed: Rulebook,
  atlas: Directory,
  samples: [Query],
  limits: Limits,
) -> Version {
  book = Frozen.of(parsed)
  var runs = Runs(book, limits)
  results = checker.check_all(book, atlas, samples, limits, (query, run) => {
    invariant identical(runs.book, book) and runs.limits == limits

    runs.add(query.words, run)
  })

  var victims = Map<Identity, Set<Query>>()
  for problem, cases in results.findings.cases {
    edit shown = victims.get_or_insert(identity(problem), Set())
    for case in cases {
      if case is :single(example) { shown.add(example.query) }
    }
  }

  alike = book.rules.group_by(rule => likeness(rule))
  dead = dead_phrases(results.findings)
  Version { book, results, runs, victims, alike, dead }
}

fn dead_phrases(found: Findings) -> Set<(Size, Phrase)> {
  claim every key: (Size, Phrase) { result.has(key) == reports_dead(found, key.0, key.1) }

  var phrases = Set<(Size, Phrase)>()
  for problem, _ in found.cases {
    if problem is :dead_rule(dead) { phrases.add((dead.rule.number, dead.phrase)) }
  }

  phrases
}

// This version's rules that are like the given one, which may be another version's.
pub fn Version.copies_of(self, rule: Rule) -> [Frozen<Rule>] {
  claim every other in result { @book.rules.has(other) and likeness(other) == likeness(rule) }
  claim every other in @book.rules {
    if likeness(other) == likeness(rule) { result.has(other) }
  }

  listed = @alike.get(likeness(rule)) else return []
  listed
}

// Whether `check` reports that the phrase can't set off this very copy of a rule.
pub fn Version.calls_dead(self, rule: Rule, phrase: [Text]) -> Bool {
  claim result == reports_dead(@results.findings, rule.number, phrase)

  @dead.has((rule.number, copy phrase))
}

pub spec fn Version.collapses(self, pair: Strangers) -> Bool {
  any name in pair.first.names {
    any other in pair.second.names { @runs.names_meet_spec(name, other) }
  }
}

// `check` lists each place of a collapse with only one partner, but the rules have all the pairs.
pub fn Version.has(self, problem: Problem) -> Bool {
  claim result
    == (reports(@results.findings, identity(problem))
      or (problem is :collapse(pair) and @collapses(pair)))

  if @victims.has(identity(problem)) { return true }

  :collapse(pair) = problem else return false
  pair.first.names.any(name => pair.second.names.any(other => @runs.names_meet(name, other)))
}

// Whether `check` shows the query under such a finding.
pub fn Version.lists_under(self, query: Query, finding: Identity) -> Bool {
  claim if result { shows(@results.findings, finding, query) }

  @victims.get(finding) is some(shown) and shown.has(query)
}
