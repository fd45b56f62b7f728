// One version of the rules, checked, and ready to be asked about another version's findings.
import ./checker { Results }
import ./directory { Directory }
import ./findings { Findings, Problem }
import ./pipeline { Limits, Reason, Run }
import ./places { Strangers }
import ./queries { Query }
import ./rulebook { Rulebook }
import ./rules { Rule }
import ./sameness { Identity, identity }
import ./words { Phrase }

// How a query ends. The searches are in the order that `trace` lists them, and a halt leaves none.
pub data Fate { searches: Set<Phrase>, halted: Reason? }

fn Fate.of(run: Run) -> Fate {
  claim every search: Phrase {
    result.searches.has(search) == any trace in run.results { trace.query() == search }
  }

  claim (result.halted is none) == (run.halt is none)

  Fate { searches: Set.of(run.results.map(trace => copy trace.query())), halted: run.halt?.reason }
}

pub type Version {
  pub readonly book: Rulebook,
  pub readonly limits: Limits,
  pub readonly results: Results,
  // Kept from the check, since running queries is most of its work.
  fates: Map<Phrase, Frozen<Fate>>,
  victims: Map<Identity, Set<Query>>,  // The queries that are shown for each finding.
}
  // What's kept of a query is what running it would give.
  claim every query, fate in @fates { fate.value == Fate.of(pipeline.run(@book, query, @limits)) }

  // The index has every finding, and nothing that `check` doesn't report.
  claim every problem, _ in @results.findings.examples { @victims.has(identity(problem)) }
  claim every finding, shown in @victims {
    reports(@results.findings, finding)
      and every query in shown { shows(@results.findings, finding, query) }
  }

pub spec fn reports(found: Findings, finding: Identity) -> Bool {
  any problem, _ in found.examples { identity(problem) == finding }
}

pub spec fn shows(found: Findings, finding: Identity, query: Query) -> Bool {
  any problem, examples in found.examples {
    identity(problem) == finding and any example in examples { example.query == query }
  }
}

// Whether `check` reports that the phrase can't set off this very rule.
pub spec fn Version.calls_dead(self, rule: Rule, phrase: [Text]) -> Bool {
  any problem, _ in @results.findings.examples {
    problem is :dead_rule(dead) and dead.rule.number == rule.number and dead.phrase == phrase
  }
}

pub fn Version.new(
  take book: Rulebook,
  atlas: Directory,
  samples: [Query],
  limits: Limits,
) -> Version {
  var fates = Map<Phrase, Frozen<Fate>>()
  results = checker.check_all(book, atlas, samples, limits, (query, run) => {
    fates[query.words] = Frozen.of(Fate.of(run))
  })

  var victims = Map<Identity, Set<Query>>()
  for problem, examples in results.findings.examples {
    victims.get_or_insert(identity(problem), Set()).extend(examples.map(example => example.query))
  }

  Version { book, limits, results, fates, victims }
}

// The check hasn't run a phrase that only the other version's rules have.
pub fn Version.fate(self, query: [Text]) -> Frozen<Fate> {
  claim result.value == Fate.of(pipeline.run(@book, query, @limits))

  @fates.get(query) else Frozen.of(Fate.of(pipeline.run(@book, query, @limits)))
}

// Whether the two names end as the same query, which still has words.
pub spec fn Version.meets(self, name: [Text], other: [Text]) -> Bool {
  any search in @fate(name).searches { not search.is_empty() and @fate(other).searches.has(search) }
}

pub spec fn Version.collapses(self, pair: Strangers) -> Bool {
  any name in pair.first.names {
    any other in pair.second.names { @meets(name, other) }
  }
}

// `check` lists each place of a collapse with only one partner, but the rules have all the pairs.
pub fn Version.has(self, problem: Problem) -> Bool {
  claim result
    == (reports(@results.findings, identity(problem))
      or (problem is :collapse(pair) and @collapses(pair)))

  if @victims.has(identity(problem)) { return true }

  :collapse(pair) = problem else return false
  pair.first.names.any(name => pair.second.names.any(other => @joins(name, other)))
}

pub fn Version.joins(self, name: [Text], other: [Text]) -> Bool {
  claim result == @meets(name, other)

  @fate(name).searches.intersection(@fate(other).searches).any(search => not search.is_empty())
}

// Whether `check` shows the query under such a finding.
pub fn Version.harms(self, query: Query, finding: Identity) -> Bool {
  claim if result { shows(@results.findings, finding, query) }

  @victims.get(finding) is some(shown) and shown.has(query)
}
