import random
import ./fixture
import ./model
import ./sites

test "case, spacing and punctuation don't count" {
  expect split("  St. LOUIS,\tMissouri ") == ["st", "louis", "missouri"]
  expect split("Stratford-upon-Avon") == ["stratford", "upon", "avon"]
  expect split("İstanbul") == ["istanbul"]
  expect split("?! ' …").is_empty()
}

test "accents count, however they were typed" {
  expect split("SAN JOSE\u{301}") == ["san", "josé"]
  expect split("Gießen") == ["gießen"]
}

test "a word isn't cut at an apostrophe, an ampersand, a mark or a soft hyphen" {
  expect split("'St John’s' B&B") == ["st", "john's", "b&b"]
  expect split("नई दिल्ली") == ["नई", "दिल्ली"]
  expect split("York\u{ad}shire 66") == ["yorkshire", "66"]
}

test "a query that's copied from a report reads as the same words" (text: Text) {
  expect split(quoted(split(text))) == split(text)
}

const marks = "'’‘‛´`′＇՚׳\u{2bc}\u{2bb}".char_list()

test "text has the same words whichever mark is typed for its apostrophes" (parts: List<Text>) {
  for mark in marks { expect split(parts.join("{mark}")) == split(parts.join("'")) }
}

// Spells each "ab" as 'a'b', with any three of the marks.
fn with_marks(text: Str, edit rng: random.Rng) -> Text {
  parts = text.split_text("ab").list()
  var spelled: Text = parts[0]
  for part in parts[1..] {
    drawn = List.filled_by(3, _ => marks[rng.below(marks.size)])
    spelled += "{drawn[0]}a{drawn[1]}b{drawn[2]}{part}"
  }

  spelled
}

test "a site has the same findings however its files mix those marks" (seed: u64) {
  var rng = random.new(~seed)
  site = sites.draw(seed)
  files = [model.rules_text(site.sections), site.listed(), site.samples]
  marked = files.map(text => with_marks(text, edit rng))
  expect fixture.results_of(marked[0], marked[1], marked[2]).findings.cases
      .keys()
      .map(fixture.label)
    == fixture.results_of(files[0], files[1], files[2]).findings.cases.keys().map(fixture.label)
}

test "a name that its own language spells as one word is one word" {
  name =
    each("O‘ahu", "L`Aquila", "Sant′Agata", "COMPOSTEL·LA", "Composteŀla", "ג׳נין", "ת\u{05f4}א")
  expect split(name).size == 1
}

test "a middle dot only joins a Catalan l·l" {
  expect split("Compostel·la") == split("Composteŀla")
  expect split("Paris·France") == ["paris", "france"]
}
