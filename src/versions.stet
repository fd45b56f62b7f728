// One version of the rules, checked, and ready to be asked about another version's findings.
import ./copies { Copies }
import ./directory { Directory }
import ./finding_index { FindingIndex }
import ./findings { Problem }
import ./pipeline { Limits }
import ./places { Strangers }
import ./queries { Query }
import ./rulebook { Rulebook }
import ./runs { Runs }
import ./sameness { identity }

pub type Version {
  pub readonly book: Frozen<Rulebook>,
  pub readonly runs: Runs,
  pub readonly copies: Copies,
  pub readonly reported: FindingIndex,
}
  // The runs and the copies are those of this version's rules.
  claim identical(@runs.book, @book) and identical(@copies.book, @book)

pub fn Version.new(
  take parsed: Rulebook,
  atlas: Directory,
  samples: [Query],
  limits: Limits,
) -> Version {
  book = Frozen.of(parsed)
  (results, kept) = runs.check_and_keep(book, atlas, samples, limits)
  Version { book, runs: kept, copies: Copies(book), reported: FindingIndex(take results.findings) }
}

pub spec fn Version.collapses(self, pair: Strangers) -> Bool {
  any name in pair.first.names {
    any other in pair.second.names { @runs.names_meet_spec(name, other) }
  }
}

// `check` lists each place of a collapse with only one partner, but the rules have all the pairs.
pub fn Version.has(self, problem: Problem) -> Bool {
  claim result
    == (finding_index.reports(@reported.findings, identity(problem))
      or (problem is :collapse(pair) and @collapses(pair)))

  if @reported.has(identity(problem)) { return true }

  :collapse(pair) = problem else return false
  pair.first.names.any(name => pair.second.names.any(other => @runs.names_meet(name, other)))
}
