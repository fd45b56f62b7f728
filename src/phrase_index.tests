fn index_of(phrases: [Str]) -> PhraseIndex<Int> {
  var index = PhraseIndex<Int>.new()
  for number, phrase in phrases { index.add(words.split(phrase), number) }
  index
}

fn bounds(spans: [Span]) -> Text { spans.map(span => "{span.start}..{span.end}").join(" ") }

test "phrases may nest and overlap, and only whole words match" {
  index = index_of(["new", "york", "new york", "york city"])
  query = words.split("new york city yorkshire new")
  expect bounds(index.matches(query)) == "0..2 0..1 1..3 1..2 4..5"
  expect bounds(index.outermost_matches(query)) == "0..2 1..3 4..5"
}

test "a phrase keeps all its values" {
  index = index_of(["paris", "rome", "paris"])
  expect index.get(words.split("paris")) == [0, 2]
  expect index.get(words.split("oslo")).is_empty()
}
