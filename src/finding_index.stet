// What `check` reports for one version of the rules, indexed for the questions that `compare` asks.
import ./findings { Findings }
import ./queries { Query }
import ./rules { Rule }
import ./sameness { Identity, identity }
import ./words { Phrase }

pub type FindingIndex {
  pub readonly findings: Findings,
  victims: Map<Identity, Set<Query>>,  // The queries of each finding's single cases.
  dead: Set<(Size, Phrase)>,           // Each dead rule's number, with its dead phrase.
}
  // The index has every finding, and nothing that `check` doesn't report.
  claim every problem, _ in @findings.cases { @victims.has(identity(problem)) }
  claim every finding, shown in @victims {
    reports(@findings, finding) and every query in shown { shows(@findings, finding, query) }
  }

  claim every key: (Size, Phrase) { @dead.has(key) == reports_dead(@findings, key.0, key.1) }

pub spec fn reports(found: Findings, finding: Identity) -> Bool {
  any problem, _ in found.cases { identity(problem) == finding }
}

pub spec fn shows(found: Findings, finding: Identity, query: Query) -> Bool {
  any problem, cases in found.cases {
    identity(problem) == finding and any case in cases { case.has(query) }
  }
}

spec fn reports_dead(found: Findings, number: Size, phrase: [Text]) -> Bool {
  any problem, _ in found.cases {
    problem is :dead_rule(dead) and dead.rule.number == number and dead.phrase == phrase
  }
}

pub fn FindingIndex.new(take found: Findings) -> FindingIndex {
  var victims = Map<Identity, Set<Query>>()
  for problem, cases in found.cases {
    edit shown = victims.get_or_insert(identity(problem), Set())
    for case in cases {
      if case is :single(example) { shown.add(example.query) }
    }
  }

  dead = dead_phrases(found)
  FindingIndex { findings: found, victims, dead }
}

fn dead_phrases(found: Findings) -> Set<(Size, Phrase)> {
  claim every key: (Size, Phrase) { result.has(key) == reports_dead(found, key.0, key.1) }

  var phrases = Set<(Size, Phrase)>()
  for problem, _ in found.cases {
    if problem is :dead_rule(dead) { phrases.add((dead.rule.number, dead.phrase)) }
  }

  phrases
}

// Whether `check` reports such a finding.
pub fn FindingIndex.has(self, finding: Identity) -> Bool {
  claim result == reports(@findings, finding)

  @victims.has(finding)
}

// Whether `check` shows the query by itself under such a finding.
pub fn FindingIndex.lists_under(self, query: Query, finding: Identity) -> Bool {
  claim if result { shows(@findings, finding, query) }

  @victims.get(finding) is some(shown) and shown.has(query)
}

// Whether `check` reports that the phrase can't set off this very copy of a rule.
pub fn FindingIndex.calls_dead(self, rule: Rule, phrase: [Text]) -> Bool {
  claim result == reports_dead(@findings, rule.number, phrase)

  @dead.has((rule.number, copy phrase))
}
