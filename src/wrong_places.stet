// Finds queries in which the words that asked for one place end up naming another.
import ./arrivals { Arrivals }
import ./directory { Directory }
import ./findings { Example, Findings }
import ./pipeline { Run }
import ./place_names { Mention, leads_to, listed_mentions, respelled_mentions }
import ./places { Place, Strangers }
import ./queries { Query }
import ./traces { Trace }
import ./words { Span }

// `is_indirect` means that the query ends with what the rules make of the other place's name.
data Detour { pair: Strangers, trace: read Trace, is_indirect: Bool }

spec fn Detour.is_real(self, query: Query, arrivals: Arrivals) -> Bool {
  @trace.query() != @trace.original
    and query.may_ask_for(@pair.first)
    and leads_to(@trace.query(), @pair.second, arrivals)
}

// Returns whether the query is sent to a wrong place. `arrivals` has to hold all the place names
// already.
pub fn find(
  query: Query,
  run: Run,
  atlas: Directory,
  arrivals: Arrivals,
  edit found: Findings,
) -> Bool {
  proved require run.starts_from(query.words)
  claim found.keeps_halts_of(old found)
  claim before Findings.add(_, problem, example) {
    problem is :wrong_place(pair)
      and run.results.has(example.trace)
      and leads_to(example.trace.query(), pair.second, arrivals)
  }

  taken = run.results.flat_map(trace => detours(query, trace, atlas, arrivals))

  // Several variants may lead to the same place. One is enough, and the clearest names it outright.
  var shown = Set<Strangers>()
  for detour in taken.sorted_by(detour => detour.is_indirect) {
    if not shown.add(detour.pair) { continue }
    found.add(:wrong_place(detour.pair), Example(query, detour.trace))
  }

  not taken.is_empty()
}

fn detours(query: Query, trace: Trace, atlas: Directory, arrivals: Arrivals) -> List<Detour> {
  claim every detour in result { detour.trace == trace and detour.is_real(query, arrivals) }

  if trace.query() == trace.original { return [] }

  listed = as_listed(trace, atlas)
  respelled = as_respelled(query.source, trace, atlas, arrivals)
  var taken = List<Detour>()
  for wish in wishes(query, atlas) {
    span = trace.follow(wish.span) else continue
    outright = listed.wrong_turns(wish.places, span)
    indirect = respelled.wrong_turns(wish.places, span)
    prove every pair in outright { leads_to(trace.query(), pair.second, arrivals) }
    prove every pair in indirect { leads_to(trace.query(), pair.second, arrivals) }
    taken += outright.map(pair => Detour { pair, trace, is_indirect: false })
    taken += indirect.map(pair => Detour { pair, trace, is_indirect: true })
  }

  taken
}

// Some words that the traveler typed, and the places that they ask for.
data Wish { span: Span, places: List<Frozen<Place>> }

fn wishes(query: Query, atlas: Directory) -> List<Wish> {
  claim every wish in result { wish.places.all(place => query.may_ask_for(place)) }

  if query.meant is some(place) {
    return [Wish { span: Span { start: 0, end: query.words.size }, places: [place] }]
  }

  listed_mentions(query.words, atlas)
    .map(mention => Wish { span: mention.span, places: mention.places() })
}

// One way to read a trace: the places that it ends with, and where the words of those that were
// typed have got to.
data Reading { named: List<Mention> = [], origins: List<Mention> = [] }

spec fn Reading.is_true_of(self, trace: Trace, arrivals: Arrivals) -> Bool {
  every mention in @named {
    every place: Frozen<Place> {
      if mention.has(place) { leads_to(trace.query(), place, arrivals) }
    }
  }
}

fn as_listed(trace: Trace, atlas: Directory) -> Reading {
  Reading {
    named: listed_mentions(trace.query(), atlas),
    origins: followed(listed_mentions(trace.original, atlas), trace),
  }
}

fn as_respelled(
  source: queries.Source,
  trace: Trace,
  atlas: Directory,
  arrivals: Arrivals,
) -> Reading {
  claim result.is_true_of(trace, arrivals)

  // Whatever a name ends as would pass for its own place, so only the parts of that are read.
  is_name = source is :destinations
  if is_name and is_judged_whole(trace, atlas, arrivals) { return Reading {} }

  typed = respelled_mentions(trace.original, atlas, arrivals, parts_only: is_name)
  Reading {
    named: respelled_mentions(trace.query(), atlas, arrivals, parts_only: is_name),
    origins: followed(typed, trace),
  }
}

// Whether a name ends as a listed name, or collapses with a stranger's.
fn is_judged_whole(trace: Trace, atlas: Directory, arrivals: Arrivals) -> Bool {
  atlas.names.has(trace.query())
    or place_names.collapses(trace.original, trace.query(), atlas, arrivals)
}

// Where each mention's words are after the steps, unless they were all removed.
fn followed(take before: List<Mention>, trace: Trace) -> List<Mention> {
  claim every moved in result { (old before).any(mention => mention.owners == moved.owners) }

  var after = List<Mention>()
  for mention in take before {
    span = trace.follow(mention.span) else continue
    after.push(Mention { span, owners: mention.owners })
  }

  after
}

// `span` is where the words that asked for the places have got to. Pairs each place with all the
// others that those words now name, from left to right, unless they still name itself.
fn Reading.wrong_turns(self, wished: [Frozen<Place>], span: Span) -> List<Strangers> {
  claim every pair in result {
    wished.has(pair.first) and @named.any(mention => mention.has(pair.second))
  }

  reached = @named.filter(mention => mention.span.overlaps(span))
  var pairs = List<Strangers>()
  for place in wished {
    if reached.any(mention => mention.has_namesake_of(place)) { continue }
    for mention in reached {
      if was_typed(mention, place, @origins) { continue }
      for other in places_to_show(mention) {
        pairs.push(Strangers.of(place, other) else panic("they share no name"))
      }
    }
  }

  pairs
}

// No rule is blamed for a place that the traveler typed, as when "paris france" is shortened to
// "paris". But a namesake of the wished-for place excuses nothing, since its own namesakes may be
// strangers.
fn was_typed(mention: Mention, wished: Place, origins: [Mention]) -> Bool {
  origins.any(origin => {
    origin.span.overlaps(mention.span)
      and origin.has_any(
        typed => not typed.is_namesake_of(wished) and mention.has_namesake_of(typed)
      )
  })
}

// Each name is shown as the first place that has it, unless the names before it have accounted for
// all its places.
fn places_to_show(mention: Mention) -> List<Frozen<Place>> {
  claim every place in result { mention.has(place) }

  if mention.owners is [only] { return [only[0]] }  // There may be thousands of namesakes to skip.

  var shown = List<Frozen<Place>>(), known = Set<Text>()
  for owners in mention.owners {
    if owners.all(owner => known.has(owner.id)) { continue }
    known.extend(owners.map(owner => owner.id))
    shown.push(owners[0])
  }

  shown
}
