// What the rules make of each place name.
import ./findings { Example }
import ./phrase_index { PhraseIndex }
import ./pipeline { Run }
import ./queries { Query }
import ./words { Phrase }

// For each query that's searched for, the place names that become it, and how.
pub type Arrivals {
  pub readonly by_result: PhraseIndex<Example>,
  pub readonly erased: List<Example> = [],
}
  claim every searched: Phrase {
    every name in @by_result.get(searched) { name.trace.query() == searched }
  }

  claim every name in @erased { name.trace.query().is_empty() }

pub fn Arrivals.new() -> Arrivals { Arrivals { by_result: PhraseIndex.new() } }

pub fn Arrivals.add(edit self, name: Query, run: Run) {
  proved require run.starts_from(name.words)

  for trace in run.results {
    if trace.query().is_empty() {
      @erased.push(Example(name, trace))
    } else {
      @by_result.add(trace.query(), Example(name, trace))
    }
  }
}
