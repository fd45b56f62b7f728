// A slow model of where a query is sent, and which places it loses. The program follows a mention
// by moving its two ends, and this marks each of its words instead.
import ./model { Route }
import ./sites { Query, Site }

// `marks` has an item for each word of the query, and `names` are those that its words stand for.
data Mention { marks: List<Bool>, ids: List<Text>, names: List<model.Words> = [] }

fn Mention.touches(self, other: Mention) -> Bool {
  any i, is_marked in @marks { is_marked and other.marks[i] }
}

fn Mention.is_inside(self, other: Mention) -> Bool {
  @marks != other.marks and every i, is_marked in @marks { other.marks[i] or not is_marked }
}

// Some words that stand for a place, by one of its names.
data Sign { text: Text, id: Text, name: model.Words }

// The places that have the name. Each stands at its first row.
fn owners(site: Site, name: [model.Word]) -> List<Text> {
  Set.of(site.rows.map(row => row.id))
    .filter(id => site.rows.any(row => row.id == id and row.name == name))
    .keys()
}

fn listed_signs(site: Site) -> List<Sign> {
  Set.of(site.rows.map(row => row.name))
    .keys()
    .flat_map(name => owners(site, name).map(id => Sign { text: model.spelled(name), id, name }))
}

fn mentions(signs: [Sign], text: Str) -> List<Mention> {
  words = text.words().list()
  var found = List<Mention>()
  for start in 0..words.size {
    for end in start + 1..=words.size {
      phrase = words[start..end].join(" ")
      meant = signs.filter(sign => sign.text == phrase)
      if meant.is_empty() { continue }
      found.push(Mention {
        marks: List.filled_by(words.size, i => start <= i < end),
        ids: meant.map(sign => sign.id),
        names: meant.map(sign => sign.name),
      })
    }
  }

  found.filter(inner => not found.any(outer => inner.is_inside(outer)))
}

// What a step writes is marked if any word that it replaced was.
fn followed(take mention: Mention, route: Route) -> Mention {
  for count, step in route.swaps {
    start = route.texts[count][..step.start].words().count()
    end = route.texts[count][..step.end].words().count()
    written = List.filled(step.to.words().count(), mention.marks[start..end].has(true))
    mention.marks = mention.marks[..start] + written + mention.marks[end..]
  }

  mention
}

// Someone who asks for the place `from` gets the search `ending`, which is for the place `to`.
pub data Detour { from: Text, to: Text, ending: Text }

// Those to a place that's named outright come first. One pair of places may have several.
pub fn detours(site: Site, query: Query) -> List<Detour> {
  listed = listed_signs(site)
  respelled =
    listed + listed.flat_map(sign => site.searches(sign.name).map(text => Sign { ..sign, text }))
  typed = model.spelled(query.words)
  var wishes = mentions(listed, typed), outright = List<Detour>(), found = List<Detour>()
  if query.meant is some(id) {
    wishes = [Mention { marks: List.filled(query.words.size, true), ids: [id] }]
  }

  for route in model.journey(site.sections, query.words).arrived {
    ending = route.end().trim()
    if ending == typed { continue }
    for wish in wishes {
      outright += judged(site, route, wish, listed, listed)
      if query.source is :samples {
        found += judged(site, route, wish, respelled, respelled)
        continue
      }

      collapses =
        respelled.any(sign => sign.text == ending and not has_namesake(site, wish, sign.id))
      if collapses or listed.any(sign => sign.text == ending) { continue }
      found += judged(
        site,
        route,
        wish,
        respelled.filter(sign => sign.text != typed),
        respelled.filter(sign => sign.text != ending),
      )
    }
  }

  outright + found
}

// Reads what was typed by the first signs, and what's searched for by the second.
fn judged(site: Site, route: Route, wish: Mention, before: [Sign], after: [Sign]) -> List<Detour> {
  origins = mentions(before, route.texts[0]).map(mention => followed(mention, route))
  ends = mentions(after, route.end()).filter(mention => mention.touches(followed(wish, route)))
  var found = List<Detour>()
  for from in wish.ids {
    others = origins.map(origin => Mention {
      ..origin,
      ids: origin.ids.filter(id => not site.are_namesakes(id, from)),
    })

    if ends.any(end => has_namesake(site, end, from)) { continue }
    for end in ends.filter(end => not was_typed(site, end, others)) {
      found += shown_as(site, end).map(to => Detour { from, to, ending: route.end().trim() })
    }
  }

  found
}

// A name is shown as the first place that has it, unless the names before it had all its places.
fn shown_as(site: Site, end: Mention) -> List<Text> {
  var shown = List<Text>()
  for at, name in end.names {
    before = end.names[..at].flat_map(other => owners(site, other))
    if not owners(site, name).all(id => before.has(id)) { shown.push(owners(site, name)[0]) }
  }

  shown
}

fn has_namesake(site: Site, mention: Mention, id: Str) -> Bool {
  mention.ids.any(other => site.are_namesakes(id, other))
}

fn was_typed(site: Site, end: Mention, origins: [Mention]) -> Bool {
  origins.any(origin => origin.touches(end) and end.ids.any(id => has_namesake(site, origin, id)))
}

// The places that the sample loses, from left to right and then as in the directory.
pub fn lost(site: Site, sample: Query) -> List<Text> {
  searches = model.searched_as(site.sections, sample.words) else return []
  if not detours(site, sample).is_empty() { return [] }

  ids = Set.of(site.rows.map(row => row.id)).keys()
  named = mentions(listed_signs(site), model.spelled(sample.words))
    .flat_map(mention => ids.filter(id => mention.ids.has(id)))
  kept = ids.filter(id => searches.any(search => keeps(site, search, id)))
  if sample.meant is some(id) {
    return if named.has(id) and not kept.has(id) { [id] } else { [] }
  }

  if kept.is_empty() { Set.of(named).keys() } else { [] }
}

fn keeps(site: Site, search: Str, id: Str) -> Bool {
  site.rows
    .filter(row => site.are_namesakes(id, row.id))
    .flat_map(row => site.searches(row.name) + [model.spelled(row.name)])
    .any(name => name != "" and " {search} ".contains(" {name} "))
}
