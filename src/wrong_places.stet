// Finds queries in which the words that asked for one place end up naming another.
import ./collapses { Arrivals }
import ./directory { Directory }
import ./findings { Example, Findings }
import ./phrase_index
import ./pipeline { Run }
import ./places { Place, Strangers }
import ./queries { Query }
import ./traces { Trace }
import ./words { Span }

// Some words of a query, and the places that they stand for.
pub data Mention { span: Span, places: List<Frozen<Place>> }

fn Mention.has_namesake_of(self, place: Place) -> Bool {
  @places.any(other => other.is_namesake_of(place))
}

// `is_indirect` means that the query ends with what the rules make of the other place's name.
data Detour { pair: Strangers, trace: read Trace, is_indirect: Bool }

spec fn Detour.is_real(self, query: Query, arrivals: Arrivals) -> Bool {
  @trace.query() != @trace.original
    and query.may_ask_for(@pair.first)
    and leads_to(@trace.query(), @pair.second, arrivals)
}

// The query has a name of the place, or what the rules make of one.
pub spec fn leads_to(query: [Text], place: Place, arrivals: Arrivals) -> Bool {
  any span: Span {
    span.end <= query.size and stands_for(query[span.start..span.end], place, arrivals)
  }
}

spec fn stands_for(phrase: [Text], place: Place, arrivals: Arrivals) -> Bool {
  place.names.has(phrase)
    or any name in arrivals.by_result.get(phrase) { place.names.has(name.trace.original) }
}

// Returns whether the query is sent to a wrong place. `arrivals` has to hold all the place names
// already.
pub fn find(
  query: Query,
  run: Run,
  atlas: Directory,
  arrivals: Arrivals,
  edit found: Findings,
) -> Bool {
  proved require run.starts_from(query.words)
  claim found.keeps_halts_of(old found)
  claim before Findings.add(_, problem, example) {
    problem is :wrong_place(pair)
      and run.results.has(example.trace)
      and leads_to(example.trace.query(), pair.second, arrivals)
  }

  taken = run.results.flat_map(trace => detours(query, trace, atlas, arrivals))

  // Several variants may lead to the same place. One is enough, and the clearest names it outright.
  var shown = Set<Strangers>()
  for detour in taken.sorted_by(detour => detour.is_indirect) {
    if not shown.add(detour.pair) { continue }
    found.add(:wrong_place(detour.pair), Example(query, detour.trace))
  }

  not taken.is_empty()
}

fn detours(query: Query, trace: Trace, atlas: Directory, arrivals: Arrivals) -> List<Detour> {
  claim every detour in result { detour.trace == trace and detour.is_real(query, arrivals) }

  if trace.query() == trace.original { return [] }

  listed = as_listed(trace, atlas)
  prove listed.is_true_of(trace, arrivals)
  respelled = as_respelled(query.source, trace, atlas, arrivals)
  var taken = List<Detour>()
  for wish in followed(wishes(query, atlas), trace) {
    outright = listed.wrong_turns(wish, mention => [mention.places[0]])
    indirect = respelled.wrong_turns(wish, mention => {
      places_to_show(trace.query()[mention.span.start..mention.span.end], atlas, arrivals)
    })

    prove every pair in outright { leads_to(trace.query(), pair.second, arrivals) }
    prove every pair in indirect { leads_to(trace.query(), pair.second, arrivals) }
    taken += outright.map(pair => Detour { pair, trace, is_indirect: false })
    taken += indirect.map(pair => Detour { pair, trace, is_indirect: true })
  }

  taken
}

// One way to read a trace: the places that it ends with, and where the words of those that were
// typed have got to.
data Reading { named: List<Mention> = [], origins: List<Mention> = [] }

spec fn Reading.is_true_of(self, trace: Trace, arrivals: Arrivals) -> Bool {
  every mention in @named {
    mention.places.all(place => leads_to(trace.query(), place, arrivals))
  }
}

// Knows each place by just the names that the directory lists.
fn as_listed(trace: Trace, atlas: Directory) -> Reading {
  Reading {
    named: mentions(trace.query(), atlas),
    origins: followed(mentions(trace.original, atlas), trace),
  }
}

// Also knows a place by what the rules make of its names, as they may turn The Hague into "hague".
fn as_respelled(
  source: queries.Source,
  trace: Trace,
  atlas: Directory,
  arrivals: Arrivals,
) -> Reading {
  claim result.is_true_of(trace, arrivals)

  // Whatever a name ends as would pass for its own place, so only the parts of that are read.
  is_name = source is :destinations
  if is_name and is_judged_whole(trace, atlas, arrivals) { return Reading {} }

  Reading {
    named: respelled_mentions(trace.query(), atlas, arrivals, parts_only: is_name),
    origins: followed(
      respelled_mentions(trace.original, atlas, arrivals, parts_only: is_name),
      trace,
    ),
  }
}

// Whether a name ends as a listed name, or collapses with a stranger's.
fn is_judged_whole(trace: Trace, atlas: Directory, arrivals: Arrivals) -> Bool {
  if atlas.names.has(trace.query()) { return true }

  owners = atlas.by_name.get(trace.original)
  arrivals.by_result.get(trace.query()).any(name => {
    atlas.by_name.get(name.query.words)
      .any(other => not owners.any(owner => owner.is_namesake_of(other)))
  })
}

// Pairs each place of the wish with all the others that its words now name, from left to right,
// unless they still name itself. `shown_as` picks the places to report for a mention.
fn Reading.wrong_turns(
  self,
  wish: Mention,
  shown_as: fn(Mention) -> List<Frozen<Place>>,
) -> List<Strangers> {
  claim every pair in result {
    wish.places.has(pair.first) and @named.any(mention => shown_as(mention).has(pair.second))
  }

  reached = @named.filter(mention => mention.span.overlaps(wish.span))
  var pairs = List<Strangers>()
  for place in wish.places {
    if reached.any(mention => mention.has_namesake_of(place)) { continue }
    for mention in reached {
      if was_typed(mention, place, @origins) { continue }
      for other in shown_as(mention) {
        pairs.push(Strangers.of(place, other) else panic("they share no name"))
      }
    }
  }

  pairs
}

// What the traveler is asking for.
fn wishes(query: Query, atlas: Directory) -> List<Mention> {
  claim every wish in result { wish.places.all(place => query.may_ask_for(place)) }

  place = query.meant else return mentions(query.words, atlas)
  [Mention { span: Span { start: 0, end: query.words.size }, places: [place] }]
}

// "new york" mentions New York, and not York.
pub fn mentions(query: [Text], atlas: Directory) -> List<Mention> {
  claim every mention in result {
    span = mention.span
    span.end <= query.size
      and mention.places.all(place => place.names.has(query[span.start..span.end]))
  }

  claim every mention in result {
    every place in mention.places { place.names.any(name => words.occurs(query, name)) }
  }

  claim every span: Span {
    if atlas.by_name.is_outermost(query, span) {
      result.any(mention => mention.places == atlas.by_name.get(query[span.start..span.end]))
    }
  }

  atlas.by_name.outermost_matches(query)
    .map(span => Mention { span, places: atlas.by_name.get(query[span.start..span.end]) })
}

// Where each mention's words are after the steps, unless they were all removed.
fn followed(before: [Mention], trace: Trace) -> List<Mention> {
  claim every moved in result { before.any(mention => mention.places == moved.places) }

  before.filter_map(mention => Mention { ..mention, span: try trace.follow(mention.span) })
}

// No rule is blamed for a place that the traveler typed, as when "paris france" is shortened to
// "paris". But a namesake of the wished-for place excuses nothing, since its own namesakes may be
// strangers.
fn was_typed(mention: Mention, wished: Place, origins: [Mention]) -> Bool {
  origins.any(origin => {
    origin.span.overlaps(mention.span)
      and origin.places.any(
        typed => not typed.is_namesake_of(wished) and mention.has_namesake_of(typed)
      )
  })
}

// Like `mentions`, with what the rules make of each name counting as a name too.
fn respelled_mentions(
  query: [Text],
  atlas: Directory,
  arrivals: Arrivals,
  parts_only: Bool,
) -> List<Mention> {
  claim every mention in result {
    mention.places.all(place => leads_to(query, place, arrivals))
  }

  matched = (atlas.by_name.matches(query) + arrivals.by_result.matches(query))
    .filter(span => not parts_only or span.end - span.start < query.size)
    .sorted_by(span => (span.start, -span.end))
  phrase_index.outermost(matched).map(span => Mention {
    span,
    places: places_behind(query[span.start..span.end], atlas, arrivals),
  })
}

pub fn places_behind(phrase: [Text], atlas: Directory, arrivals: Arrivals) -> List<Frozen<Place>> {
  claim every place in result {
    stands_for(phrase, place, arrivals) and atlas.by_id.get(place.id) == place
  }

  claim every _, place in atlas.by_id {
    if stands_for(phrase, place, arrivals) { result.has(place) }
  }

  atlas.by_name.get(phrase)
    + arrivals.by_result.get(phrase).flat_map(name => atlas.by_name.get(name.query.words))
}

// The rules may make the same words of several names. Each is shown as the first place that has it,
// unless the names before it have accounted for all its places.
fn places_to_show(phrase: [Text], atlas: Directory, arrivals: Arrivals) -> List<Frozen<Place>> {
  claim every place in result { stands_for(phrase, place, arrivals) }

  var shown = List<Frozen<Place>>(), known = Set<Text>()
  for name in [phrase] + arrivals.by_result.get(phrase).map(name => name.query.words[..]) {
    owners = atlas.by_name.get(name)
    if owners.all(owner => known.has(owner.id)) { continue }
    known.extend(owners.map(owner => owner.id))
    shown.push(owners[0])
  }

  shown
}
