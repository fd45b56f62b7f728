// Finds queries in which the words that asked for one place end up naming another.
import ./arrivals { Arrivals }
import ./directory { Directory }
import ./findings { Example, Findings }
import ./pipeline { Run }
import ./place_names { Mention, leads_to }
import ./places { Place, Strangers }
import ./queries { Query }
import ./traces { Trace }
import ./words { Span }

// `is_indirect` means that the query ends with what the rules make of the other place's name.
data Detour { pair: Strangers, trace: read Trace, is_indirect: Bool }

spec fn Detour.is_real(self, query: Query, arrivals: Arrivals) -> Bool {
  @trace.query() != @trace.original
    and query.may_ask_for(@pair.first)
    and leads_to(@trace.query(), @pair.second, arrivals)
}

// Returns whether the query is sent to a wrong place. `arrivals` has to hold all the place names
// already.
pub fn find(
  query: Query,
  run: Run,
  atlas: Directory,
  arrivals: Arrivals,
  edit found: Findings,
) -> Bool {
  proved require run.starts_from(query.words)
  claim found.keeps_halts_of(old found)
  claim before Findings.add(_, problem, example) {
    problem is :wrong_place(pair)
      and run.results.has(example.trace)
      and leads_to(example.trace.query(), pair.second, arrivals)
  }

  taken = run.results.flat_map(trace => detours(query, trace, atlas, arrivals))

  // Several variants may lead to the same place. One is enough, and the clearest names it outright.
  var shown = Set<Strangers>()
  for detour in taken.sorted_by(detour => detour.is_indirect) {
    if not shown.add(detour.pair) { continue }
    found.add(:wrong_place(detour.pair), Example(query, detour.trace))
  }

  not taken.is_empty()
}

fn detours(query: Query, trace: Trace, atlas: Directory, arrivals: Arrivals) -> List<Detour> {
  claim every detour in result { detour.trace == trace and detour.is_real(query, arrivals) }

  if trace.query() == trace.original { return [] }

  listed = as_listed(trace, atlas)
  prove listed.is_true_of(trace, arrivals)
  respelled = as_respelled(query.source, trace, atlas, arrivals)
  var taken = List<Detour>()
  for wish in followed(wishes(query, atlas), trace) {
    outright = listed.wrong_turns(wish, mention => [mention.places[0]])
    indirect = respelled.wrong_turns(wish, mention => {
      place_names.places_to_show(
        trace.query()[mention.span.start..mention.span.end],
        atlas,
        arrivals,
      )
    })

    prove every pair in outright { leads_to(trace.query(), pair.second, arrivals) }
    prove every pair in indirect { leads_to(trace.query(), pair.second, arrivals) }
    taken += outright.map(pair => Detour { pair, trace, is_indirect: false })
    taken += indirect.map(pair => Detour { pair, trace, is_indirect: true })
  }

  taken
}

// One way to read a trace: the places that it ends with, and where the words of those that were
// typed have got to.
data Reading { named: List<Mention> = [], origins: List<Mention> = [] }

spec fn Reading.is_true_of(self, trace: Trace, arrivals: Arrivals) -> Bool {
  every mention in @named {
    mention.places.all(place => leads_to(trace.query(), place, arrivals))
  }
}

// Knows each place by just the names that the directory lists.
fn as_listed(trace: Trace, atlas: Directory) -> Reading {
  Reading {
    named: place_names.mentions(trace.query(), atlas),
    origins: followed(place_names.mentions(trace.original, atlas), trace),
  }
}

// Also knows a place by what the rules make of its names, as they may turn The Hague into "hague".
fn as_respelled(
  source: queries.Source,
  trace: Trace,
  atlas: Directory,
  arrivals: Arrivals,
) -> Reading {
  claim result.is_true_of(trace, arrivals)

  // Whatever a name ends as would pass for its own place, so only the parts of that are read.
  is_name = source is :destinations
  if is_name and is_judged_whole(trace, atlas, arrivals) { return Reading {} }

  Reading {
    named: place_names.respelled_mentions(trace.query(), atlas, arrivals, parts_only: is_name),
    origins: followed(
      place_names.respelled_mentions(trace.original, atlas, arrivals, parts_only: is_name),
      trace,
    ),
  }
}

// Whether a name ends as a listed name, or collapses with a stranger's.
fn is_judged_whole(trace: Trace, atlas: Directory, arrivals: Arrivals) -> Bool {
  if atlas.names.has(trace.query()) { return true }

  owners = atlas.by_name.get(trace.original)
  arrivals.by_result.get(trace.query()).any(name => {
    atlas.by_name.get(name.query.words)
      .any(other => not owners.any(owner => owner.is_namesake_of(other)))
  })
}

// Pairs each place of the wish with all the others that its words now name, from left to right,
// unless they still name itself. `shown_as` picks the places to report for a mention.
fn Reading.wrong_turns(
  self,
  wish: Mention,
  shown_as: fn(Mention) -> List<Frozen<Place>>,
) -> List<Strangers> {
  claim every pair in result {
    wish.places.has(pair.first) and @named.any(mention => shown_as(mention).has(pair.second))
  }

  reached = @named.filter(mention => mention.span.overlaps(wish.span))
  var pairs = List<Strangers>()
  for place in wish.places {
    if reached.any(mention => mention.has_namesake_of(place)) { continue }
    for mention in reached {
      if was_typed(mention, place, @origins) { continue }
      for other in shown_as(mention) {
        pairs.push(Strangers.of(place, other) else panic("they share no name"))
      }
    }
  }

  pairs
}

// What the traveler is asking for.
fn wishes(query: Query, atlas: Directory) -> List<Mention> {
  claim every wish in result { wish.places.all(place => query.may_ask_for(place)) }

  place = query.meant else return place_names.mentions(query.words, atlas)
  [Mention { span: Span { start: 0, end: query.words.size }, places: [place] }]
}

// Where each mention's words are after the steps, unless they were all removed.
fn followed(before: [Mention], trace: Trace) -> List<Mention> {
  claim every moved in result { before.any(mention => mention.places == moved.places) }

  before.filter_map(mention => Mention { ..mention, span: try trace.follow(mention.span) })
}

// No rule is blamed for a place that the traveler typed, as when "paris france" is shortened to
// "paris". But a namesake of the wished-for place excuses nothing, since its own namesakes may be
// strangers.
fn was_typed(mention: Mention, wished: Place, origins: [Mention]) -> Bool {
  origins.any(origin => {
    origin.span.overlaps(mention.span)
      and origin.places.any(
        typed => not typed.is_namesake_of(wished) and mention.has_namesake_of(typed)
      )
  })
}
