// Small generated rule files, and a slow model of what they do. The model works on plain text with
// a space on each side of every word, and calls none of the program's code.
import random
import ./pipeline

// With so few words, rules often meet each other. "ab" is there to be mistaken for "a" or "b".
pub type Word = a | b | c | ab
pub type Words = List<Word> where 1 <= it.size <= 3
pub type Kind = ignore | rewrite | synonyms
pub data Line { left: Words, right: Words }  // An ignore stage only uses `left`.
pub data Section { kind: Kind, lines: List<Line> }

pub fn draw_words(edit rng: random.Rng) -> Words {
  size = [1, 1, 1, 2, 2, 3][rng.below(6)]
  List.filled_by(size, _ => Word.all[rng.below(4)])
}

pub fn draw_sections(edit rng: random.Rng) -> List<Section> {
  var sections = List<Section>()
  for _ in 0..=rng.below(4) {
    var lines = List<Line>()
    for _ in 0..=rng.below(3) {
      left = draw_words(edit rng)
      lines.push(Line { left, right: draw_words(edit rng) })
    }

    sections.push(Section { kind: Kind.all[rng.below(3)], lines })
  }

  sections
}

pub fn every_query(max_words: Int) -> List<Text> {
  var found: List<Text> = [""]
  if max_words == 0 { return found }
  for rest in every_query(max_words - 1) { found += Word.all.map(word => "{word.name} {rest}") }
  found
}

pub fn spelled(phrase: [Word]) -> Text { phrase.map(word => word.name).join(" ") }

pub fn rules_text(sections: [Section]) -> Text {
  var text = ""
  for section in sections {
    text += "[{section.kind.name}]\n"
    for line in section.lines {
      text += match section.kind {
        :ignore => "{spelled(line.left)}\n"
        :rewrite => "{spelled(line.left)} => {spelled(line.right)}\n"
        :synonyms => "{spelled(line.left)} <=> {spelled(line.right)}\n"
      }
    }
  }

  text
}

pub const limits = pipeline.Limits { max_growth: 4, max_steps: 12, max_variants: 20 }

// Returns all that the query is searched as, in sorted order, or none if it loops or runs away.
pub fn searched_as(sections: [Section], query: [Word]) -> List<Text>? {
  max_words = query.size + limits.max_growth
  var queries: List<Text> = [padded(query)]
  for section in sections {
    if section.kind is :synonyms {
      queries = try expanded(section, queries, max_words)
      continue
    }

    var next = List<Text>()
    for text in queries { next.push_unique(try rewritten(section, text, max_words)) }
    queries = next
  }

  queries.map(text => "{text.trim()}").sorted()
}

fn padded(phrase: [Word]) -> Text { " {spelled(phrase)} " }

fn rewritten(section: Section, take query: Text, max_words: Int) -> Text? {
  var steps = 0
  while section.lines.first_where(line => query.contains(padded(line.left))) is some(line) {
    (before, after) = query.cut_text(padded(line.left))
    middle: Text = if section.kind is :ignore { " " } else { padded(line.right) }
    query = "{before}{middle}{after else panic("it matched")}"
    if section.kind is :rewrite { steps += 1 }
    if steps > limits.max_steps or query.words().count() > max_words { return none }
  }

  query
}

fn expanded(section: Section, take queries: List<Text>, max_words: Int) -> List<Text>? {
  loop {
    count = queries.size
    for query in queries.flat_map(known => swapped(section, known)) { queries.push_unique(query) }
    if queries.size > limits.max_variants
        or queries.any(query => query.words().count() > max_words) {
      return none
    }

    if queries.size == count { return queries }
  }
}

data Swap { start: Int, end: Int, to: Text }

fn swapped(section: Section, query: Str) -> List<Text> {
  var swaps = List<Swap>()
  for line in section.lines {
    for (from, to) in [(line.left, line.right), (line.right, line.left)] {
      for start in 0..query.size {
        if not query[start..].starts_with(padded(from)) { continue }
        swaps.push(Swap { start, end: start + padded(from).size, to: padded(to) })
      }
    }
  }

  swaps
    .filter(inner => not swaps.any(outer => is_inside(inner, outer)))
    .map(one => "{query[..one.start]}{one.to}{query[one.end..]}")
}

fn is_inside(inner: Swap, outer: Swap) -> Bool {
  outer.start <= inner.start
    and inner.end <= outer.end
    and inner.end - inner.start < outer.end - outer.start
}
