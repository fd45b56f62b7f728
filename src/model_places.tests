// A slow model of where a query is sent. The program follows a mention by moving its two ends, and
// this marks each of its words instead.
import ./model { Route }
import ./sites { Query, Site }

// `marks` has an item for each word of the query.
data Mention { marks: List<Bool>, ids: List<Text> }

fn Mention.touches(self, other: Mention) -> Bool {
  any i, is_marked in @marks { is_marked and other.marks[i] }
}

fn Mention.is_inside(self, other: Mention) -> Bool {
  @marks != other.marks and every i, is_marked in @marks { other.marks[i] or not is_marked }
}

fn mentions(site: Site, text: Str) -> List<Mention> {
  words = text.words().list()
  var found = List<Mention>()
  for start in 0..words.size {
    for end in start + 1..=words.size {
      phrase = words[start..end].join(" ")
      ids = site.rows.filter(row => model.spelled(row.name) == phrase).map(row => row.id)
      if ids.is_empty() { continue }
      found.push(Mention { marks: List.filled_by(words.size, i => start <= i < end), ids })
    }
  }

  found.filter(inner => not found.any(outer => inner.is_inside(outer)))
}

// What a step writes is marked if any word that it replaced was.
fn followed(take mention: Mention, route: Route) -> Mention {
  for count, step in route.swaps {
    start = route.texts[count][..step.start].words().count()
    end = route.texts[count][..step.end].words().count()
    written = List.filled(step.to.words().count(), mention.marks[start..end].has(true))
    mention.marks = mention.marks[..start] + written + mention.marks[end..]
  }

  mention
}

// The places that a wish's words stand for, at the end of the route.
fn reached(site: Site, query: Query, route: Route, wish: Mention) -> List<Mention> {
  named = mentions(site, route.end()).filter(mention => mention.touches(wish))
  if not named.is_empty() or not query.title.contains("(samples") { return named }

  var phrase = " "
  for i, word in route.end().words().list() {
    if wish.marks[i] { phrase += "{word} " }
  }

  if route.texts[0].contains(phrase) { return [] }
  site.rows.filter(row => site.searches(row.name).has(phrase.trim())).map(row => {
    Mention {
      ..wish,
      ids: site.rows.filter(other => other.name == row.name).map(other => other.id),
    }
  })
}

// Someone who asks for the place `from` gets the search `ending`, which is for the places `to`.
pub data Detour { from: Text, to: List<Text>, ending: Text }

pub fn detours(site: Site, query: Query) -> List<Detour> {
  typed = mentions(site, model.spelled(query.words))
  var wishes = copy typed, found = List<Detour>()
  if query.meant is some(id) {
    wishes = [Mention { marks: List.filled(query.words.size, true), ids: [id] }]
  }

  for route in model.journey(site.sections, query.words).arrived {
    if route.end() == route.texts[0] { continue }
    origins = typed.map(mention => followed(mention, route))
    for wish in wishes {
      ends = reached(site, query, route, followed(wish, route))
      to = ends.filter(end => not was_typed(site, end, origins)).flat_map(end => end.ids)
      for from in wish.ids {
        if to.is_empty() or ends.any(end => has_namesake(site, end, from)) { continue }
        found.push(Detour { from, to, ending: route.end().trim() })
      }
    }
  }

  found
}

fn has_namesake(site: Site, mention: Mention, id: Str) -> Bool {
  mention.ids.any(other => site.are_namesakes(id, other))
}

fn was_typed(site: Site, end: Mention, origins: [Mention]) -> Bool {
  origins.any(origin => origin.touches(end) and end.ids.any(id => has_namesake(site, origin, id)))
}
