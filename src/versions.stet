// One version of the rules, checked, and ready to be asked about another version's findings.
import ./checker { Results }
import ./directory { Directory }
import ./findings { Findings, Problem }
import ./firings { Firings }
import ./pipeline { Limits, Reason, Run }
import ./places { Strangers }
import ./queries { Query }
import ./rulebook { Rulebook }
import ./rules { Rule }
import ./sameness { Identity, Likeness, identity, likeness }
import ./words { Phrase }

// How a query ends. The searches are in the order that `trace` lists them, and a halt leaves none.
pub data Fate { searches: Set<Phrase>, halted: Reason? }

fn Fate.of(run: Run) -> Fate {
  claim every search: Phrase {
    result.searches.has(search) == any trace in run.results { trace.query() == search }
  }

  claim (result.halted is none) == (run.halt is none)

  Fate { searches: Set.of(run.results.map(trace => copy trace.query())), halted: run.halt?.reason }
}

pub type Version {
  pub readonly book: Rulebook,
  pub readonly limits: Limits,
  pub readonly results: Results,
  // Kept from the check, since running queries is most of its work.
  fates: Map<Phrase, Frozen<Fate>>,
  victims: Map<Identity, Set<Query>>,  // The queries that are shown singly for each finding.
  alike: Map<Likeness, List<Frozen<Rule>>>,
  dead: Set<(Size, Phrase)>,  // Each dead rule's number, with its dead phrase.
  fired: Firings,
}
  // What's kept of a query is what running it would give.
  claim every query, fate in @fates { fate.value == Fate.of(pipeline.run(@book, query, @limits)) }

  // A rule is only taken to fire if one of those queries sets it off.
  claim every number: Size {
    every phrase: Phrase {
      if @fired.has(number, phrase) {
        any query, _ in @fates {
          firings.sets_off(pipeline.run(@book, query, @limits), number, phrase)
        }
      }
    }
  }

  // The index has every finding, and nothing that `check` doesn't report.
  claim every problem, _ in @results.findings.cases { @victims.has(identity(problem)) }
  claim every finding, shown in @victims {
    reports(@results.findings, finding)
      and every query in shown { shows(@results.findings, finding, query) }
  }

  // Each rule is listed with just those that are like it.
  claim every rule in @book.rules {
    @alike.get(likeness(rule)) is some(listed) and listed.has(rule)
  }
  claim every key, listed in @alike {
    every rule in listed { @book.rules.has(rule) and likeness(rule) == key }
  }

  claim every key: (Size, Phrase) {
    @dead.has(key) == reports_dead(@results.findings, key.0, key.1)
  }

pub spec fn reports(found: Findings, finding: Identity) -> Bool {
  any problem, _ in found.cases { identity(problem) == finding }
}

pub spec fn shows(found: Findings, finding: Identity, query: Query) -> Bool {
  any problem, cases in found.cases {
    identity(problem) == finding and any case in cases { case.has(query) }
  }
}

spec fn reports_dead(found: Findings, number: Size, phrase: [Text]) -> Bool {
  any problem, _ in found.cases {
    problem is :dead_rule(dead) and dead.rule.number == number and dead.phrase == phrase
  }
}

pub fn Version.new(
  take book: Rulebook,
  atlas: Directory,
  samples: [Query],
  limits: Limits,
) -> Version {
  var fates = Map<Phrase, Frozen<Fate>>(), fired = Firings.new()
  results = checker.check_all(book, atlas, samples, limits, (query, run) => {
    invariant every typed, fate in fates {
      fate.value == Fate.of(pipeline.run(book, typed, limits))
    }

    invariant every number: Size {
      every phrase: Phrase {
        if fired.has(number, phrase) {
          any typed, _ in fates {
            firings.sets_off(pipeline.run(book, typed, limits), number, phrase)
          }
        }
      }
    }

    fates[query.words] = Frozen.of(Fate.of(run))
    fired.add(run)
  })

  var victims = Map<Identity, Set<Query>>()
  for problem, cases in results.findings.cases {
    edit shown = victims.get_or_insert(identity(problem), Set())
    for case in cases {
      if case is :single(example) { shown.add(example.query) }
    }
  }

  alike = book.rules.group_by(rule => likeness(rule))
  dead = dead_phrases(results.findings)
  Version { book, limits, results, fates, victims, alike, dead, fired }
}

fn dead_phrases(found: Findings) -> Set<(Size, Phrase)> {
  claim every key: (Size, Phrase) { result.has(key) == reports_dead(found, key.0, key.1) }

  var phrases = Set<(Size, Phrase)>()
  for problem, _ in found.cases {
    if problem is :dead_rule(dead) { phrases.add((dead.rule.number, dead.phrase)) }
  }

  phrases
}

// This version's rules that are like the given one, which may be another version's.
pub fn Version.copies_of(self, rule: Rule) -> [Frozen<Rule>] {
  claim every other in result { @book.rules.has(other) and likeness(other) == likeness(rule) }
  claim every other in @book.rules {
    if likeness(other) == likeness(rule) { result.has(other) }
  }

  listed = @alike.get(likeness(rule)) else return []
  listed
}

// Some query sets off the rule with the phrase, before that rule has changed it.
pub spec fn Version.can_fire(self, rule: Rule, phrase: [Text]) -> Bool {
  any query, _ in @fates {
    firings.sets_off(pipeline.run(@book, query, @limits), rule.number, phrase)
  }
}

// Whether one of the queries that `check` runs did so.
pub fn Version.saw_fire(self, rule: Rule, phrase: [Text]) -> Bool {
  claim if result { @can_fire(rule, phrase) }

  @fired.has(rule.number, phrase)
}

// Whether `check` reports that the phrase can't set off this very copy of a rule.
pub fn Version.calls_dead(self, rule: Rule, phrase: [Text]) -> Bool {
  claim result == reports_dead(@results.findings, rule.number, phrase)

  @dead.has((rule.number, copy phrase))
}

// The check hasn't run a phrase that only the other version's rules have.
pub fn Version.fate(self, query: [Text]) -> Frozen<Fate> {
  claim result.value == Fate.of(pipeline.run(@book, query, @limits))

  @fates.get(query) else Frozen.of(Fate.of(pipeline.run(@book, query, @limits)))
}

// Whether the two names end as the same query, which still has words.
pub spec fn Version.names_meet_spec(self, name: [Text], other: [Text]) -> Bool {
  any search in @fate(name).searches { not search.is_empty() and @fate(other).searches.has(search) }
}

pub spec fn Version.collapses(self, pair: Strangers) -> Bool {
  any name in pair.first.names {
    any other in pair.second.names { @names_meet_spec(name, other) }
  }
}

// `check` lists each place of a collapse with only one partner, but the rules have all the pairs.
pub fn Version.has(self, problem: Problem) -> Bool {
  claim result
    == (reports(@results.findings, identity(problem))
      or (problem is :collapse(pair) and @collapses(pair)))

  if @victims.has(identity(problem)) { return true }

  :collapse(pair) = problem else return false
  pair.first.names.any(name => pair.second.names.any(other => @names_meet(name, other)))
}

pub fn Version.names_meet(self, name: [Text], other: [Text]) -> Bool {
  claim result == @names_meet_spec(name, other)

  @fate(name).searches.intersection(@fate(other).searches).any(search => not search.is_empty())
}

// Whether `check` shows the query under such a finding.
pub fn Version.lists_under(self, query: Query, finding: Identity) -> Bool {
  claim if result { shows(@results.findings, finding, query) }

  @victims.get(finding) is some(shown) and shown.has(query)
}
