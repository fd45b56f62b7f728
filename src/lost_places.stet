// Finds samples that name a place, and are then searched for without it.
import ./collapses { Arrivals }
import ./directory { Directory }
import ./findings { Example, Findings }
import ./pipeline { Run }
import ./places { Place }
import ./queries { Query }
import ./wrong_places

// `arrivals` has to hold all the place names already.
pub fn find(sample: Query, run: Run, atlas: Directory, arrivals: Arrivals, edit found: Findings) {
  proved require run.starts_from(sample.words)
  claim found.keeps_halts_of(old found)

  first = run.results.first() else return  // It loops or runs away.
  if run.results.any(search => keeps(search.query(), sample.meant, atlas, arrivals)) { return }
  for place in asked_for(sample, atlas) { found.add(:lost_place(place), Example(sample, first)) }
}

// Whether the search keeps the place that's meant, or if none is, any place at all. Even a name
// inside a longer one counts.
fn keeps(search: [Text], meant: Frozen<Place>?, atlas: Directory, arrivals: Arrivals) -> Bool {
  spans = atlas.by_name.matches(search) + arrivals.by_result.matches(search)
  place = meant else return not spans.is_empty()
  spans.any(span => {
    wrong_places.places_behind(search[span.start..span.end], atlas, arrivals)
      .any(other => other.is_namesake_of(place))
  })
}

// The places that the sample names, from left to right. If it has an id, only that one counts.
fn asked_for(sample: Query, atlas: Directory) -> Set<Frozen<Place>> {
  named = wrong_places.mentions(sample.words, atlas).flat_map(mention => mention.places)
  Set.of(named.filter(place => sample.meant is none or sample.meant == place))
}
