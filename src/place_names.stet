// Works out which places some words stand for. A place goes by the names that the directory lists,
// and by what the rules make of them, as they may turn The Hague into "hague".
import ./arrivals { Arrivals }
import ./directory { Directory }
import ./phrase_index
import ./places { Place }
import ./words { Span }

// Some words of a query. The rules may make the same words of several names, so `owners` has a list
// for each name, with the places that have it.
pub data Mention { span: Span, owners: List<[Frozen<Place>]> }

pub spec fn Mention.has(self, place: Frozen<Place>) -> Bool {
  any places in @owners { places.has(place) }
}

pub fn Mention.places(self) -> List<Frozen<Place>> {
  claim every place: Frozen<Place> { result.has(place) == @has(place) }

  @owners.flat_map(places => places)
}

pub fn Mention.has_any(self, is_wanted: fn(Place) -> Bool) -> Bool {
  claim result == any place: Frozen<Place> { @has(place) and is_wanted(place) }

  @owners.any(places => places.any(place => is_wanted(place)))
}

pub fn Mention.has_namesake_of(self, place: Place) -> Bool {
  @has_any(other => other.is_namesake_of(place))
}

// The query has a name of the place, or what the rules make of one.
pub spec fn leads_to(query: [Text], place: Place, arrivals: Arrivals) -> Bool {
  any span: Span {
    span.end <= query.size and stands_for(query[span.start..span.end], place, arrivals)
  }
}

spec fn stands_for(phrase: [Text], place: Place, arrivals: Arrivals) -> Bool {
  place.names.has(phrase)
    or any name in arrivals.by_result.get(phrase) { place.names.has(name.trace.original) }
}

// Knows each place by just the names that the directory lists. "new york" mentions New York, and
// not York.
pub fn listed_mentions(query: [Text], atlas: Directory) -> List<Mention> {
  claim every mention in result {
    span = mention.span
    span.end <= query.size and every place: Frozen<Place> {
      if mention.has(place) { place.names.has(query[span.start..span.end]) }
    }
  }

  claim every mention in result {
    every place: Frozen<Place> {
      if mention.has(place) { place.names.any(name => words.occurs(query, name)) }
    }
  }

  claim every span: Span {
    if atlas.by_name.is_outermost(query, span) {
      result.any(mention => mention.owners == [atlas.by_name.get(query[span.start..span.end])])
    }
  }

  atlas.by_name.outermost_matches(query)
    .map(span => Mention { span, owners: [atlas.by_name.get(query[span.start..span.end])] })
}

// Also knows a place by what the rules make of its names. With `parts_only`, the whole query
// doesn't count as a name.
pub fn respelled_mentions(
  query: [Text],
  atlas: Directory,
  arrivals: Arrivals,
  parts_only: Bool,
) -> List<Mention> {
  claim every mention in result {
    every place: Frozen<Place> {
      if mention.has(place) { leads_to(query, place, arrivals) }
    }
  }

  matched = matches(query, atlas, arrivals)
    .filter(span => not parts_only or span.end - span.start < query.size)
    .sorted_by(span => (span.start, -span.end))
  phrase_index.outermost(matched).map(span => mention_at(query, span, atlas, arrivals))
}

// Everywhere that the query has a name, as listed or as the rules make it, even inside a longer
// one.
pub fn matches(query: [Text], atlas: Directory, arrivals: Arrivals) -> List<Span> {
  claim every span in result { span.end <= query.size }
  claim every span: Span {
    every _, place in atlas.by_id {
      if span.end <= query.size and stands_for(query[span.start..span.end], place, arrivals) {
        result.has(span)
      }
    }
  }

  atlas.by_name.matches(query) + arrivals.by_result.matches(query)
}

// Reads the words as a listed name first, and then as each name that the rules turn into them.
pub fn mention_at(query: [Text], span: Span, atlas: Directory, arrivals: Arrivals) -> Mention {
  require span.end <= query.size
  claim every place: Frozen<Place> {
    if result.has(place) {
      stands_for(query[span.start..span.end], place, arrivals)
        and atlas.by_id.get(place.id) == place
    }
  }

  claim every _, place in atlas.by_id {
    if stands_for(query[span.start..span.end], place, arrivals) { result.has(place) }
  }

  phrase = query[span.start..span.end]
  respelled = arrivals.by_result.get(phrase).map(name => atlas.by_name.get(name.query.words))
  Mention { span, owners: [atlas.by_name.get(phrase)] + respelled }
}

// Whether the rules also make `search` of a stranger's name. `name` is a listed one that ends as
// it.
pub fn collapses(name: [Text], search: [Text], atlas: Directory, arrivals: Arrivals) -> Bool {
  owners = atlas.by_name.get(name)
  arrivals.by_result.get(search).any(other_name => {
    atlas.by_name.get(other_name.query.words)
      .any(other => not owners.any(owner => owner.is_namesake_of(other)))
  })
}
