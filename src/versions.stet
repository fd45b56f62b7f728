// One version of the rules, checked, and ready to be asked about another version's findings.
import ./checker { Results }
import ./directory { Directory }
import ./findings { Problem }
import ./pipeline { Limits, Reason, Run }
import ./queries { Query }
import ./rulebook { Rulebook }
import ./sameness { Identity, identity }
import ./words { Phrase }

// How a query ends. The searches are in the order that `trace` lists them, and a halt leaves none.
pub data Fate { searches: Set<Phrase>, halted: Reason? }

fn Fate.of(run: Run) -> Fate {
  Fate { searches: Set.of(run.results.map(trace => copy trace.query())), halted: run.halt?.reason }
}

pub type Version {
  pub readonly book: Rulebook,
  pub readonly limits: Limits,
  pub readonly results: Results,
  // Kept from the check, since running queries is most of its work.
  fates: Map<Phrase, Frozen<Fate>>,
  victims: Map<Identity, Set<Query>>,  // The queries that are shown for each finding.
}

pub fn Version.new(
  take book: Rulebook,
  atlas: Directory,
  samples: [Query],
  limits: Limits,
) -> Version {
  var fates = Map<Phrase, Frozen<Fate>>()
  results = checker.check_all(book, atlas, samples, limits, (query, run) => {
    fates[query.words] = Frozen.of(Fate.of(run))
  })

  var victims = Map<Identity, Set<Query>>()
  for problem, examples in results.findings.examples {
    victims.get_or_insert(identity(problem), Set()).extend(examples.map(example => example.query))
  }

  Version { book, limits, results, fates, victims }
}

// The check hasn't run a phrase that only the other version's rules have.
pub fn Version.fate(self, query: [Text]) -> Frozen<Fate> {
  @fates.get(query) else Frozen.of(Fate.of(pipeline.run(@book, query, @limits)))
}

// `check` lists each place of a collapse with only one partner, but the rules have all the pairs.
pub fn Version.has(self, problem: Problem) -> Bool {
  if @victims.has(identity(problem)) { return true }

  :collapse(pair) = problem else return false
  pair.first.names.any(name => pair.second.names.any(other => @joins(name, other)))
}

// Whether the two names end as the same query, which still has words.
pub fn Version.joins(self, name: [Text], other: [Text]) -> Bool {
  @fate(name).searches.intersection(@fate(other).searches).any(search => not search.is_empty())
}

// Whether `check` shows the query under such a finding.
pub fn Version.harms(self, query: Query, finding: Identity) -> Bool {
  @victims.get(finding) is some(shown) and shown.has(query)
}
