// Finds which of many phrases a query contains, without trying each of them.
import ./words { Phrase, Span }

pub type PhraseIndex<T> {
  pub readonly values: Map<Phrase, List<T>>,
  sizes_by_first_word: Map<Text, List<Size>>,  // Each list has the longest first.
}
  claim every phrase, added in @values {
    not phrase.is_empty()
      and not added.is_empty()
      and @sizes_by_first_word.get(phrase[0]) is some(sizes)
      and sizes.has(phrase.size)
  }

pub fn PhraseIndex.new() -> PhraseIndex<T> {
  claim every phrase: Phrase { result.get(phrase).is_empty() }

  PhraseIndex { values: Map(), sizes_by_first_word: Map() }
}

pub fn PhraseIndex.add(edit self, phrase: [Text], take value: T) {
  require not phrase.is_empty()
  claim identical(@get(phrase), (old self).get(phrase) + [value])
  claim every other: Phrase {
    other == phrase or identical(@get(other), (old self).get(other))
  }

  @values.get_or_insert(phrase, []).push(value)
  edit sizes = @sizes_by_first_word.get_or_insert(phrase[0], [])
  if not sizes.has(phrase.size) {
    sizes.insert(sizes.partition_point(size => size > phrase.size), phrase.size)
  }
}

// The values that were added for just this phrase, oldest first.
pub fn PhraseIndex.get(self, phrase: [Text]) -> [T] {
  values = @values.get(phrase) else return []
  values
}

pub spec fn PhraseIndex.is_match(self, query: [Text], span: Span) -> Bool {
  span.start < span.end <= query.size and not @get(query[span.start..span.end]).is_empty()
}

pub spec fn PhraseIndex.is_outermost(self, query: [Text], span: Span) -> Bool {
  @is_match(query, span) and every other: Span {
    if @is_match(query, other) { not is_inside(span, other) }
  }
}

spec fn is_inside(inner: Span, outer: Span) -> Bool {
  inner != outer and outer.start <= inner.start and inner.end <= outer.end
}

spec fn run_left_to_right(spans: [Span]) -> Bool {
  every i, span in spans {
    every earlier in spans[..i] { earlier.start <= span.start }
  }
}

// Everywhere that the query has one of the phrases, from left to right and then longest first.
pub fn PhraseIndex.matches(self, query: [Text]) -> List<Span> {
  claim every span in result { @is_match(query, span) }
  claim every span: Span {
    if @is_match(query, span) { result.has(span) }
  }

  claim run_left_to_right(result)

  var spans = List<Span>()
  for start, word in query {
    // Every match that starts further left has been found.
    invariant every span: Span {
      if span.start < start and @is_match(query, span) { spans.has(span) }
    }

    sizes = @sizes_by_first_word.get(word) else continue
    for at, size in sizes {
      invariant every span: Span {
        is_passed =
          span.start < start or (span.start == start and sizes[..at].has(span.end - start))
        if is_passed and @is_match(query, span) { spans.has(span) }
      }

      end = start + size
      if end <= query.size and @values.has(query[start..end]) { spans.push(Span { start, end }) }
    }
  }

  spans
}

pub fn PhraseIndex.outermost_matches(self, query: [Text]) -> List<Span> {
  claim every span in result { @is_match(query, span) }
  claim every span: Span {
    if @is_outermost(query, span) { result.has(span) }
  }

  outermost(@matches(query))
}

// The spans that aren't inside a longer one, as "york" is inside "new york". They have to be in the
// order that `matches` gives.
pub fn outermost(matched: [Span]) -> List<Span> {
  claim every span in result { matched.has(span) }
  claim if run_left_to_right(matched) {
    every span in matched {
      result.has(span) or matched.any(other => is_inside(span, other))
    }
  }

  var spans = List<Span>()
  for span in matched {
    if spans.last() is some(previous) and span.end <= previous.end { continue }
    spans.push(span)
  }

  spans
}
