// What a change to the rules does: which findings it brings, and which it takes away.
import ./directory { Directory }
import ./findings { Problem }
import ./fixes
import ./harms { Harm }
import ./pipeline { Limits }
import ./queries { Query }
import ./rulebook { Rulebook }
import ./rules { Rule }
import ./sameness { likeness }
import ./versions { Version }

// A rule that's like no old one, and how many of the harms first show it firing.
pub data Suspect { rule: Frozen<Rule>, count: Int }

// The findings are in the order that they were found.
pub data Comparison {
  harms: List<Harm>,
  suspects: List<Suspect>,
  fixed: List<Problem>,
  not_fixed: List<Problem>,  // The rest of the old rules' findings.
  name_count: Size,
  sample_count: Size,
  changed_count: Int,  // How many of those have other searches than before.
  earlier: Version,    // This can say what the old rules did with any query.
}

// Checks both versions with the same names, samples and limits.
pub fn compare(
  take old_book: Rulebook,
  take new_book: Rulebook,
  atlas: Directory,
  samples: [Query],
  limits: Limits,
) -> Comparison {
  earlier = Version(old_book, atlas, samples, limits)
  later = Version(new_book, atlas, samples, limits)
  brought = harms.find(earlier, later)
  gone = fixes.find(earlier, later)
  Comparison {
    harms: brought,
    suspects: suspects(earlier.book, brought),
    fixed: gone,
    not_fixed: Set.of(earlier.reported.findings.cases.keys()).difference(Set.of(gone)).keys(),
    name_count: atlas.names.size,
    sample_count: samples.size,
    changed_count: atlas.names.count((name, _) => is_changed(name, earlier, later))
      + samples.count(sample => is_changed(sample.words, earlier, later)),
    earlier,
  }
}

fn is_changed(query: [Text], earlier: Version, later: Version) -> Bool {
  earlier.runs.fate(query).searches != later.runs.fate(query).searches
}

// The highest counts come first, and then the rules are as written.
fn suspects(old_book: Rulebook, brought: [Harm]) -> List<Suspect> {
  var counts = Map<Frozen<Rule>, Int>()
  for found in brought {
    steps = found.cases[0].examples().flat_map(example => example.trace.steps)
    for rule in Set.of(steps.map(step => step.rule)) { counts.increment(rule) }
  }

  known = Set.of(old_book.rules.map(rule => likeness(rule)))
  counts
    .map((rule, count) => Suspect { rule, count })
    .filter(suspect => not known.has(likeness(suspect.rule)))
    .sorted_by(suspect => (-suspect.count, suspect.rule.number))
}
