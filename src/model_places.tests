// A slow model of where a query is sent, and which places it loses. The program follows a mention
// by moving its two ends, and this marks each of its words instead.
import ./model { Route }
import ./sites { Query, Site }

// `marks` has an item for each word of the query.
data Mention { marks: List<Bool>, ids: List<Text> }

fn Mention.touches(self, other: Mention) -> Bool {
  any i, is_marked in @marks { is_marked and other.marks[i] }
}

fn Mention.is_inside(self, other: Mention) -> Bool {
  @marks != other.marks and every i, is_marked in @marks { other.marks[i] or not is_marked }
}

// Some words that stand for a place.
data Sign { text: Text, id: Text }

fn mentions(signs: [Sign], text: Str) -> List<Mention> {
  words = text.words().list()
  var found = List<Mention>()
  for start in 0..words.size {
    for end in start + 1..=words.size {
      phrase = words[start..end].join(" ")
      ids = signs.filter(sign => sign.text == phrase).map(sign => sign.id)
      if ids.is_empty() { continue }
      found.push(Mention { marks: List.filled_by(words.size, i => start <= i < end), ids })
    }
  }

  found.filter(inner => not found.any(outer => inner.is_inside(outer)))
}

// What a step writes is marked if any word that it replaced was.
fn followed(take mention: Mention, route: Route) -> Mention {
  for count, step in route.swaps {
    start = route.texts[count][..step.start].words().count()
    end = route.texts[count][..step.end].words().count()
    written = List.filled(step.to.words().count(), mention.marks[start..end].has(true))
    mention.marks = mention.marks[..start] + written + mention.marks[end..]
  }

  mention
}

// Someone who asks for the place `from` gets the search `ending`, which is for the places `to`.
pub data Detour { from: Text, to: List<Text>, ending: Text }

pub fn detours(site: Site, query: Query) -> List<Detour> {
  listed = site.rows.map(row => Sign { text: model.spelled(row.name), id: row.id })
  respelled = listed
    + site.rows.flat_map(row => site.searches(row.name).map(text => Sign { text, id: row.id }))
  typed = model.spelled(query.words)
  var wishes = mentions(listed, typed), found = List<Detour>()
  if query.meant is some(id) {
    wishes = [Mention { marks: List.filled(query.words.size, true), ids: [id] }]
  }

  for route in model.journey(site.sections, query.words).arrived {
    ending = route.end().trim()
    if ending == typed { continue }
    for wish in wishes {
      direct = judged(site, route, wish, listed, listed)
      found += direct
      if not direct.is_empty() { continue }
      if query.title.contains("(samples") {
        found += judged(site, route, wish, respelled, respelled)
        continue
      }

      collapses =
        respelled.any(sign => sign.text == ending and not has_namesake(site, wish, sign.id))
      if collapses or listed.any(sign => sign.text == ending) { continue }
      found += judged(
        site,
        route,
        wish,
        respelled.filter(sign => sign.text != typed),
        respelled.filter(sign => sign.text != ending),
      )
    }
  }

  found
}

// Reads what was typed by the first signs, and what's searched for by the second.
fn judged(site: Site, route: Route, wish: Mention, before: [Sign], after: [Sign]) -> List<Detour> {
  origins = mentions(before, route.texts[0]).map(mention => followed(mention, route))
  ends = mentions(after, route.end()).filter(mention => mention.touches(followed(wish, route)))
  var found = List<Detour>()
  for from in wish.ids {
    others = origins.map(origin => Mention {
      ..origin,
      ids: origin.ids.filter(id => not site.are_namesakes(id, from)),
    })

    to = ends.filter(end => not was_typed(site, end, others)).flat_map(end => end.ids)
    if to.is_empty() or ends.any(end => has_namesake(site, end, from)) { continue }
    found.push(Detour { from, to, ending: route.end().trim() })
  }

  found
}

fn has_namesake(site: Site, mention: Mention, id: Str) -> Bool {
  mention.ids.any(other => site.are_namesakes(id, other))
}

fn was_typed(site: Site, end: Mention, origins: [Mention]) -> Bool {
  origins.any(origin => origin.touches(end) and end.ids.any(id => has_namesake(site, origin, id)))
}

// The places that the sample loses, from left to right and then as in the directory.
pub fn lost(site: Site, sample: Query) -> List<Text> {
  searches = model.searched_as(site.sections, sample.words) else return []
  if not detours(site, sample).is_empty() { return [] }

  ids = Set.of(site.rows.map(row => row.id)).keys()
  listed = site.rows.map(row => Sign { text: model.spelled(row.name), id: row.id })
  named = mentions(listed, model.spelled(sample.words))
    .flat_map(mention => ids.filter(id => mention.ids.has(id)))
  kept = ids.filter(id => searches.any(search => keeps(site, search, id)))
  if sample.meant is some(id) {
    return if named.has(id) and not kept.has(id) { [id] } else { [] }
  }

  if kept.is_empty() { Set.of(named).keys() } else { [] }
}

fn keeps(site: Site, search: Str, id: Str) -> Bool {
  site.rows
    .filter(row => site.are_namesakes(id, row.id))
    .flat_map(row => site.searches(row.name) + [model.spelled(row.name)])
    .any(name => name != "" and " {search} ".contains(" {name} "))
}
