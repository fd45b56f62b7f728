// Small generated rule files, and a slow model of what they do. The model works on plain text with
// a space on each side of every word, and calls none of the program's code.
import random
import ./pipeline

// With so few words, rules often meet each other. "ab" is there to be mistaken for "a" or "b".
pub type Word = a | b | c | ab
pub type Words = List<Word> where 1 <= it.size <= 3
pub type Kind = ignore | rewrite | synonyms

// The words around a rule's left side, so that an exception still fits if that side is edited.
pub data Exception { ahead: List<Word>, behind: List<Word> }

// An ignore stage only uses `left`, and only a rewrite stage uses `exceptions`.
pub data Line { number: Int, left: Words, right: Words, exceptions: List<Exception> }
pub data Section { kind: Kind, lines: List<Line> }

pub fn draw_words(edit rng: random.Rng) -> Words {
  size = [1, 1, 1, 2, 2, 3][rng.below(6)]
  List.filled_by(size, _ => Word.all[rng.below(4)])
}

pub fn draw_exceptions(edit rng: random.Rng) -> List<Exception> {
  List.filled_by([0, 0, 0, 0, 1, 2, 3][rng.below(7)], _ => {
    around = draw_words(edit rng)
    at = rng.below(around.size + 1)
    Exception { ahead: around[..at], behind: around[at..] }
  })
}

pub fn draw_sections(edit rng: random.Rng) -> List<Section> {
  var sections = List<Section>(), number = 0
  for _ in 0..=rng.below(4) {
    var lines = List<Line>()
    number += 1  // The heading takes a line.
    for _ in 0..=rng.below(3) {
      left = draw_words(edit rng)
      number += 1
      lines.push(Line {
        number,
        left,
        right: draw_words(edit rng),
        exceptions: draw_exceptions(edit rng),
      })
    }

    sections.push(Section { kind: Kind.all[rng.below(3)], lines })
  }

  sections
}

// A stage to put ahead of others, which "a" only gets past inside one of the exceptions.
pub fn gate(to: Word, exceptions: [Exception]) -> Section {
  Section { kind: :rewrite, lines: [Line { number: 2, left: [:a], right: [to], exceptions }] }
}

pub fn every_query(max_words: Int) -> List<Text> {
  var found: List<Text> = [""]
  if max_words == 0 { return found }
  for rest in every_query(max_words - 1) { found += Word.all.map(word => "{word.name} {rest}") }
  found
}

pub fn spelled(phrase: [Word]) -> Text { phrase.map(word => word.name).join(" ") }

pub fn Line.excepted(self) -> List<List<Word>> {
  @exceptions.map(exception => exception.ahead + @left + exception.behind)
}

fn Line.list_text(self) -> Text {
  if @exceptions.is_empty() { return "" }
  " [except {@excepted().map(phrase => spelled(phrase)).join(", ")}]"
}

pub fn rules_text(sections: [Section]) -> Text {
  var text = ""
  for section in sections {
    text += "[{section.kind.name}]\n"
    for line in section.lines {
      text += match section.kind {
        :ignore => "{spelled(line.left)}\n"
        :rewrite => "{spelled(line.left)} => {spelled(line.right)}{line.list_text()}\n"
        :synonyms => "{spelled(line.left)} <=> {spelled(line.right)}\n"
      }
    }
  }

  text
}

pub const limits = pipeline.Limits { max_growth: 4, max_steps: 12, max_variants: 20 }

// One step, in which a line of the rules file put `to` in place of the text from `start` to `end`.
pub data Swap { line: Int, start: Int, end: Int, to: Text }

// `texts` is the original query, and then what each swap left.
pub data Route { texts: List<Text>, swaps: List<Swap> = [] }

pub fn Route.end(self) -> Str { @texts[@texts.size - 1] }

fn Route.then(self, step: Swap) -> Route {
  text = "{@end()[..step.start]}{step.to}{@end()[step.end..]}"
  Route { texts: @texts + [text], swaps: @swaps + [step] }
}

// If the query has come back after that many swaps, returns the lines that fired since it left.
pub fn Route.round_trip(self, count: Int) -> List<Int>? {
  since = try @texts[..count].find_last_where(text => text == @texts[count])
  Set.of(@swaps[since..count].map(step => step.line)).keys().sorted()
}

pub type Trouble = loops(lines: List<Int>) | runs_away

// `merged` has the routes that were given up on meeting another.
pub data Journey { arrived: List<Route>, merged: List<Route> = [], trouble: Trouble? = none }

pub fn journey(sections: [Section], query: [Word]) -> Journey {
  var tried = List<Route>()
  through(sections, query, edit tried) catch trouble { Journey { arrived: [], trouble } }
}

// The route up to each swap that the query takes, even if it then loops or runs away.
pub fn routes_tried(sections: [Section], query: [Word]) -> List<Route> {
  var tried = List<Route>()
  _ = through(sections, query, edit tried) catch _ {}
  tried
}

// Returns all that the query is searched as, in sorted order, or none if it loops or runs away.
pub fn searched_as(sections: [Section], query: [Word]) -> List<Text>? {
  done = journey(sections, query)
  if done.trouble is not none { return none }
  done.arrived.map(route => "{route.end().trim()}").sorted()
}

fn through(sections: [Section], query: [Word], edit tried: List<Route>) -> Journey {
  max_words = query.size + limits.max_growth
  var arrived: List<Route> = [Route { texts: [padded(query)] }], merged = List<Route>()
  for section in sections {
    if section.kind is :synonyms {
      arrived = expanded(section, arrived, max_words, edit tried)
      continue
    }

    var next = List<Route>()
    for route in arrived.map(before => rewritten(section, before, max_words, edit tried)) {
      if is_unseen(route, next) { next.push(route) } else { merged.push(route) }
    }

    arrived = next
  }

  Journey { arrived, merged }
}

pub fn padded(phrase: [Word]) -> Text { " {spelled(phrase)} " }

fn is_unseen(route: Route, known: [Route]) -> Bool {
  known.all(other => other.end() != route.end())
}

fn positions(text: Str, part: Str) -> List<Int> {
  List.filled_by(text.size, at => Int(at)).filter(at => text[at..].starts_with(part))
}

// Where the text first has the line's left side, other than inside an exception.
fn Line.leftmost(self, kind: Kind, text: Str) -> Int? {
  left = padded(@left)
  var starts = positions(text, left)
  if kind is :rewrite {
    for exception in @excepted().map(phrase => padded(phrase)) {
      for at in positions(text, exception) {
        starts.retain(start => start < at or start + left.size > at + exception.size)
      }
    }
  }

  starts.min()
}

fn rewritten(
  section: Section,
  take route: Route,
  max_words: Int,
  edit tried: List<Route>,
) -> Route {
  var seen = List<Text>()
  while section.lines.first_where(line => line.leftmost(section.kind, route.end()) is not none)
      is some(line) {
    if section.kind is :rewrite and seen.size == limits.max_steps { fail Trouble.runs_away }
    seen.push(route.end())
    start = line.leftmost(section.kind, route.end()) else panic("it matches")
    to: Text = if section.kind is :ignore { " " } else { padded(line.right) }
    route = route.then(Swap { line: line.number, start, end: start + padded(line.left).size, to })
    tried.push(route)
    if seen.has(route.end()) {
      fail Trouble.loops(route.round_trip(route.swaps.size) else panic("it came back"))
    }

    if route.end().words().count() > max_words { fail Trouble.runs_away }
  }

  route
}

fn expanded(
  section: Section,
  take routes: List<Route>,
  max_words: Int,
  edit tried: List<Route>,
) -> List<Route> {
  var newest = copy routes
  while not newest.is_empty() {
    count = routes.size
    for route in newest.flat_map(known => swapped(section, known)) {
      if not is_unseen(route, routes) { continue }
      routes.push(route)
      tried.push(route)
      if routes.size > limits.max_variants or route.end().words().count() > max_words {
        fail Trouble.runs_away
      }
    }

    newest = routes[count..]
  }

  routes
}

fn swapped(section: Section, route: Route) -> List<Route> {
  query = route.end()
  var swaps = List<Swap>()
  for line in section.lines {
    (left, right) = (padded(line.left), padded(line.right))
    for (from, to) in [(left, right), (right, left)] {
      for start in 0..query.size {
        if not query[start..].starts_with(from) { continue }
        swaps.push(Swap { line: line.number, start, end: start + from.size, to })
      }
    }
  }

  swaps
    .filter(inner => not swaps.any(outer => is_inside(inner, outer)))
    .sorted_by(one => one.start)
    .map(one => route.then(one))
}

fn is_inside(inner: Swap, outer: Swap) -> Bool {
  outer.start <= inner.start
    and inner.end <= outer.end
    and inner.end - inner.start < outer.end - outer.start
}
