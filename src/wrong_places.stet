// Finds queries in which the words that asked for one place end up naming another.
import ./collapses { Arrivals }
import ./directory { Directory }
import ./findings { Example, Findings }
import ./pipeline { Run }
import ./places { Place, Strangers }
import ./queries { Query }
import ./traces { Trace }
import ./words { Span }

// Some words of a query, and the places that they stand for.
data Mention { span: Span, places: List<Frozen<Place>> }

fn Mention.has_namesake_of(self, place: Place) -> Bool {
  @places.any(other => other.is_namesake_of(place))
}

// `is_indirect` means that the query ends as what the rules make of the other place's name.
data Detour { pair: Strangers, trace: read Trace, is_indirect: Bool }

spec fn Detour.is_real(self, query: Query, arrivals: Arrivals) -> Bool {
  @trace.query() != @trace.original
    and query.may_ask_for(@pair.first)
    and leads_to(@trace.query(), @pair.second, arrivals)
}

// The query has a name of the place, or what the rules make of one.
spec fn leads_to(query: [Text], place: Place, arrivals: Arrivals) -> Bool {
  any span: Span {
    span.end <= query.size and stands_for(query[span.start..span.end], place, arrivals)
  }
}

spec fn stands_for(phrase: [Text], place: Place, arrivals: Arrivals) -> Bool {
  place.names.has(phrase)
    or any name in arrivals.at(phrase) { place.names.has(name.trace.original) }
}

// For a sample, `arrivals` has to hold all the place names already.
pub fn find(query: Query, run: Run, atlas: Directory, arrivals: Arrivals, edit found: Findings) {
  proved require run.starts_from(query.words)
  claim found.keeps_halts_of(old found)
  claim before Findings.add(_, problem, example) {
    problem is :wrong_place(pair)
      and run.results.has(example.trace)
      and leads_to(example.trace.query(), pair.second, arrivals)
  }

  taken = run.results.flat_map(trace => detours(query, trace, atlas, arrivals))

  // Several variants may lead to the same place. One is enough, and the clearest names it outright.
  var shown = Set<Strangers>()
  for detour in taken.sorted_by(detour => detour.is_indirect) {
    if not shown.add(detour.pair) { continue }
    found.add(:wrong_place(detour.pair), Example(query, detour.trace))
  }
}

fn detours(query: Query, trace: Trace, atlas: Directory, arrivals: Arrivals) -> List<Detour> {
  claim every detour in result { detour.trace == trace and detour.is_real(query, arrivals) }

  if trace.query() == trace.original { return [] }

  named = mentions(trace.query(), atlas)
  prove every mention in named {
    mention.places.all(place => leads_to(trace.query(), place, arrivals))
  }

  origins = followed(mentions(query.words, atlas), trace)
  var taken = List<Detour>()
  for wish in followed(wishes(query, atlas), trace) {
    invariant every detour in taken { detour.trace == trace and detour.is_real(query, arrivals) }

    var reached = named.filter(mention => mention.span.overlaps(wish.span))
    is_indirect = reached.is_empty() and query.source is :samples
    if is_indirect { reached = rewritten_names(wish.span, trace, atlas, arrivals) }

    intruder = reached.first_where(mention => is_new(mention, origins)) else continue
    for place in wish.places {
      if reached.any(mention => mention.has_namesake_of(place)) { continue }
      pair = Strangers.of(place, intruder.places[0]) else panic("they share no name")
      taken.push(Detour { pair, trace, is_indirect })
    }
  }

  taken
}

// What the traveler is asking for.
fn wishes(query: Query, atlas: Directory) -> List<Mention> {
  claim every wish in result { wish.places.all(place => query.may_ask_for(place)) }

  place = query.meant else return mentions(query.words, atlas)
  [Mention { span: Span { start: 0, end: query.words.size }, places: [place] }]
}

// "new york" mentions New York, and not York.
fn mentions(query: [Text], atlas: Directory) -> List<Mention> {
  claim every mention in result {
    span = mention.span
    span.end <= query.size
      and mention.places.all(place => place.names.has(query[span.start..span.end]))
  }

  atlas.by_name.outermost_matches(query)
    .map(span => Mention { span, places: atlas.by_name.get(query[span.start..span.end]) })
}

// Where each mention's words are after the steps, unless they were all removed.
fn followed(before: [Mention], trace: Trace) -> List<Mention> {
  claim every moved in result { before.any(mention => mention.places == moved.places) }

  before.filter_map(mention => Mention { ..mention, span: try trace.follow(mention.span) })
}

// A place that the traveler typed isn't new, as when "paris france" is shortened to "paris".
fn is_new(mention: Mention, origins: [Mention]) -> Bool {
  not origins.any(origin => {
    origin.span.overlaps(mention.span)
      and mention.places.any(place => origin.has_namesake_of(place))
  })
}

// The places whose own names the rules turn into the words in `span`, as they may turn The Hague
// into "hague". When a place name ends up there, it's reported as a collapse instead.
fn rewritten_names(
  span: Span,
  trace: Trace,
  atlas: Directory,
  arrivals: Arrivals,
) -> List<Mention> {
  claim every mention in result {
    mention.places.all(place => leads_to(trace.query(), place, arrivals))
  }

  phrase = trace.query()[span.start..span.end]
  if words.contains(trace.original, phrase) { return [] }
  arrivals.at(phrase).map(name => Mention { span, places: atlas.by_name.get(name.query.words) })
}
