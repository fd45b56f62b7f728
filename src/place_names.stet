// Works out which places some words stand for. A place goes by the names that the directory lists,
// and by what the rules make of them, as they may turn The Hague into "hague".
import ./arrivals { Arrivals }
import ./directory { Directory }
import ./phrase_index
import ./places { Place }
import ./words { Span }

// Some words of a query, and the places that they stand for.
pub data Mention { span: Span, places: List<Frozen<Place>> }

pub fn Mention.has_namesake_of(self, place: Place) -> Bool {
  @places.any(other => other.is_namesake_of(place))
}

// The query has a name of the place, or what the rules make of one.
pub spec fn leads_to(query: [Text], place: Place, arrivals: Arrivals) -> Bool {
  any span: Span {
    span.end <= query.size and stands_for(query[span.start..span.end], place, arrivals)
  }
}

spec fn stands_for(phrase: [Text], place: Place, arrivals: Arrivals) -> Bool {
  place.names.has(phrase)
    or any name in arrivals.by_result.get(phrase) { place.names.has(name.trace.original) }
}

// "new york" mentions New York, and not York.
pub fn mentions(query: [Text], atlas: Directory) -> List<Mention> {
  claim every mention in result {
    span = mention.span
    span.end <= query.size
      and mention.places.all(place => place.names.has(query[span.start..span.end]))
  }

  claim every mention in result {
    every place in mention.places { place.names.any(name => words.occurs(query, name)) }
  }

  claim every span: Span {
    if atlas.by_name.is_outermost(query, span) {
      result.any(mention => mention.places == atlas.by_name.get(query[span.start..span.end]))
    }
  }

  atlas.by_name.outermost_matches(query)
    .map(span => Mention { span, places: atlas.by_name.get(query[span.start..span.end]) })
}

// Like `mentions`, with what the rules make of each name counting as a name too.
pub fn respelled_mentions(
  query: [Text],
  atlas: Directory,
  arrivals: Arrivals,
  parts_only: Bool,
) -> List<Mention> {
  claim every mention in result {
    mention.places.all(place => leads_to(query, place, arrivals))
  }

  matched = (atlas.by_name.matches(query) + arrivals.by_result.matches(query))
    .filter(span => not parts_only or span.end - span.start < query.size)
    .sorted_by(span => (span.start, -span.end))
  phrase_index.outermost(matched).map(span => Mention {
    span,
    places: places_behind(query[span.start..span.end], atlas, arrivals),
  })
}

pub fn places_behind(phrase: [Text], atlas: Directory, arrivals: Arrivals) -> List<Frozen<Place>> {
  claim every place in result {
    stands_for(phrase, place, arrivals) and atlas.by_id.get(place.id) == place
  }

  claim every _, place in atlas.by_id {
    if stands_for(phrase, place, arrivals) { result.has(place) }
  }

  atlas.by_name.get(phrase)
    + arrivals.by_result.get(phrase).flat_map(name => atlas.by_name.get(name.query.words))
}

// The rules may make the same words of several names. Each is shown as the first place that has it,
// unless the names before it have accounted for all its places.
pub fn places_to_show(phrase: [Text], atlas: Directory, arrivals: Arrivals) -> List<Frozen<Place>> {
  claim every place in result { stands_for(phrase, place, arrivals) }

  var shown = List<Frozen<Place>>(), known = Set<Text>()
  for name in [phrase] + arrivals.by_result.get(phrase).map(name => name.query.words[..]) {
    owners = atlas.by_name.get(name)
    if owners.all(owner => known.has(owner.id)) { continue }
    known.extend(owners.map(owner => owner.id))
    shown.push(owners[0])
  }

  shown
}
