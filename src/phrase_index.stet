// Finds which of many phrases a query contains, without trying each of them.
import ./words { Phrase, Span }

pub type PhraseIndex<T> {
  values: Map<Phrase, List<T>>,
  sizes_by_first_word: Map<Text, List<Size>>,  // Each list has the longest first.
}

pub fn PhraseIndex.new() -> PhraseIndex<T> {
  PhraseIndex { values: Map(), sizes_by_first_word: Map() }
}

pub fn PhraseIndex.add(edit self, phrase: [Text], take value: T) {
  require not phrase.is_empty()

  @values.get_or_insert(phrase, []).push(value)
  edit sizes = @sizes_by_first_word.get_or_insert(phrase[0], [])
  if not sizes.has(phrase.size) {
    sizes.insert(sizes.partition_point(size => size > phrase.size), phrase.size)
  }
}

// The values that were added for just this phrase, oldest first.
pub fn PhraseIndex.get(self, phrase: [Text]) -> [T] {
  values = @values.get(phrase) else return []
  values
}

// Everywhere that the query has one of the phrases, from left to right and then longest first.
pub fn PhraseIndex.matches(self, query: [Text]) -> List<Span> {
  var spans = List<Span>()
  for start, word in query {
    sizes = @sizes_by_first_word.get(word) else continue
    for size in sizes {
      end = start + size
      if end <= query.size and @values.has(query[start..end]) { spans.push(Span { start, end }) }
    }
  }

  spans
}

// The matches that aren't inside a longer one, as "york" is inside "new york".
pub fn PhraseIndex.outermost_matches(self, query: [Text]) -> List<Span> {
  var spans = List<Span>()
  for span in @matches(query) {
    if spans.last() is some(previous) and span.end <= previous.end { continue }
    spans.push(span)
  }

  spans
}
