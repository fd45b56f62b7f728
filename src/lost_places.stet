// Finds samples that name a place, and are then searched for without it.
import ./arrivals { Arrivals }
import ./directory { Directory }
import ./findings { Example, Findings }
import ./pipeline { Run }
import ./place_names
import ./places { Place }
import ./queries { Query }
import ./words { Span }

// The search has a name of the place that's meant or of a namesake, as listed or as the rules make
// it. If no place is meant, any will do.
spec fn keeps_spec(
  search: [Text],
  meant: Frozen<Place>?,
  atlas: Directory,
  arrivals: Arrivals,
) -> Bool {
  any _, other in atlas.by_id {
    place_names.leads_to(search, other, arrivals)
      and if meant is some(place) { places.share_a_name(other, place) }
  }
}

spec fn keeps_nothing(run: Run, sample: Query, atlas: Directory, arrivals: Arrivals) -> Bool {
  not run.results.is_empty() and every search in run.results {
    not keeps_spec(search.query(), sample.meant, atlas, arrivals)
  }
}

// The sample has a name of the place that isn't inside a longer name, and means no other place.
spec fn asks_for(sample: Query, place: Frozen<Place>, atlas: Directory) -> Bool {
  (sample.meant is none or sample.meant == place) and any span: Span {
    atlas.by_name.is_outermost(sample.words, span)
      and place.names.has(sample.words[span.start..span.end])
  }
}

// `arrivals` has to hold all the place names already.
pub fn find(sample: Query, run: Run, atlas: Directory, arrivals: Arrivals, edit found: Findings) {
  proved require run.starts_from(sample.words)
  claim found.keeps_halts_of(old found)

  // A sample whose search keeps the place is never said to lose it.
  claim before Findings.add(_, problem, example) {
    problem is :lost_place(_)
      and keeps_nothing(run, sample, atlas, arrivals)
      and example.query == sample
      and example.trace == run.results[0]
  }

  // One that loses it always is.
  claim if sample.source is :samples and keeps_nothing(run, sample, atlas, arrivals) {
    every _, place in atlas.by_id {
      if asks_for(sample, place, atlas) { found.lists(:lost_place(place), sample) }
    }
  }

  first = run.results.first() else return  // It loops or runs away.
  if run.results.any(search => keeps(search.query(), sample.meant, atlas, arrivals)) { return }
  for place in asked_for(sample, atlas) { found.add(:lost_place(place), Example(sample, first)) }
}

// Whether the search keeps the place that's meant, or if none is, any place at all. Even a name
// inside a longer one counts.
fn keeps(search: [Text], meant: Frozen<Place>?, atlas: Directory, arrivals: Arrivals) -> Bool {
  claim result == keeps_spec(search, meant, atlas, arrivals)

  place_names.matches(search, atlas, arrivals).any(span => {
    place_names.mention_at(search, span, atlas, arrivals)
      .has_any(other => if meant is some(place) { other.is_namesake_of(place) } else { true })
  })
}

// The places that the sample names, from left to right. If it has an id, only that one counts.
fn asked_for(sample: Query, atlas: Directory) -> Set<Frozen<Place>> {
  claim every place in result { sample.may_ask_for(place) }
  claim every _, place in atlas.by_id {
    if asks_for(sample, place, atlas) { result.has(place) }
  }

  named = place_names.listed_mentions(sample.words, atlas).flat_map(mention => mention.places())
  Set.of(named.filter(place => sample.meant is none or sample.meant == place))
}
