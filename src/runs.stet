// What one version of the rules does with each query. It's kept from the check, since running
// queries is most of that work.
import ./checker { Results }
import ./directory { Directory }
import ./firings { Firings }
import ./pipeline { Limits, Reason, Run }
import ./queries { Query }
import ./rulebook { Rulebook }
import ./rules { Rule }
import ./words { Phrase }

// How a query ends. The searches are in the order that `trace` lists them, and a halt leaves none.
pub data Fate { searches: Set<Phrase>, halted: Reason? }

fn Fate.of(run: Run) -> Fate {
  claim every search: Phrase {
    result.searches.has(search) == any trace in run.results { trace.query() == search }
  }

  claim (result.halted is none) == (run.halt is none)

  Fate { searches: Set.of(run.results.map(trace => copy trace.query())), halted: run.halt?.reason }
}

pub type Runs {
  pub readonly book: Frozen<Rulebook>,
  pub readonly limits: Limits,
  fates: Map<Phrase, Frozen<Fate>>,
  fired: Firings,
}
  // What's kept of a query is what running it would give.
  claim every query, fate in @fates { fate.value == Fate.of(pipeline.run(@book, query, @limits)) }

  // A rule is only taken to fire if one of those queries sets it off.
  claim every number: Size {
    every phrase: Phrase {
      if @fired.has(number, phrase) {
        any query, _ in @fates {
          firings.sets_off(pipeline.run(@book, query, @limits), number, phrase)
        }
      }
    }
  }

// Checks the rules, and keeps the run of each query that the check tries.
pub fn check_and_keep(
  book: Frozen<Rulebook>,
  atlas: Directory,
  samples: [Query],
  limits: Limits,
) -> (Results, Runs) {
  var fates = Map<Phrase, Frozen<Fate>>(), fired = Firings.new()
  results = checker.check_all(book, atlas, samples, limits, (query, run) => {
    invariant every typed, fate in fates {
      fate.value == Fate.of(pipeline.run(book, typed, limits))
    }

    invariant every number: Size {
      every phrase: Phrase {
        if fired.has(number, phrase) {
          any typed, _ in fates {
            firings.sets_off(pipeline.run(book, typed, limits), number, phrase)
          }
        }
      }
    }

    fates[query.words] = Frozen.of(Fate.of(run))
    fired.add(run)
  })

  (results, Runs { book, limits, fates, fired })
}

// The check hasn't run a phrase that only the other version's rules have.
pub fn Runs.fate(self, query: [Text]) -> Frozen<Fate> {
  claim result.value == Fate.of(pipeline.run(@book, query, @limits))

  @fates.get(query) else Frozen.of(Fate.of(pipeline.run(@book, query, @limits)))
}

// Whether the two names end as the same query, which still has words.
pub spec fn Runs.names_meet_spec(self, name: [Text], other: [Text]) -> Bool {
  any search in @fate(name).searches { not search.is_empty() and @fate(other).searches.has(search) }
}

pub fn Runs.names_meet(self, name: [Text], other: [Text]) -> Bool {
  claim result == @names_meet_spec(name, other)

  @fate(name).searches.intersection(@fate(other).searches).any(search => not search.is_empty())
}

// Some query sets off the rule with the phrase, before that rule has changed it.
pub spec fn Runs.can_fire(self, rule: Rule, phrase: [Text]) -> Bool {
  any query, _ in @fates {
    firings.sets_off(pipeline.run(@book, query, @limits), rule.number, phrase)
  }
}

// Whether one of the queries that `check` runs did so.
pub fn Runs.saw_fire(self, rule: Rule, phrase: [Text]) -> Bool {
  claim if result { @can_fire(rule, phrase) }

  @fired.has(rule.number, phrase)
}
