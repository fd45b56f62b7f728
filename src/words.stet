// Queries, place names and rules are all lists of words. Nothing past this module looks inside a
// word, which is why a rule can't match part of one.
import unicode

pub type Phrase = List<Text>

// The words of a query from `start` up to, but not including, `end`.
pub data Span { start: Size, end: Size } where start <= end

pub fn Span.overlaps(self, other: Span) -> Bool { @start < other.end and other.start < @end }

pub spec fn occurs_at(query: [Text], phrase: [Text], start: Int) -> Bool {
  0 <= start and start + phrase.size <= query.size and query[start..start + phrase.size] == phrase
}

pub spec fn occurs(query: [Text], phrase: [Text]) -> Bool {
  any start in 0..=query.size { occurs_at(query, phrase, start) }
}

pub fn contains(query: [Text], phrase: [Text]) -> Bool {
  for end in phrase.size..=query.size {
    if query[end - phrase.size..end] == phrase { return true }
  }

  false
}

// Whether the query has the phrase in a place that takes in all of the span.
pub spec fn occurs_around_spec(query: [Text], phrase: [Text], span: Span) -> Bool {
  any start in 0..=span.start {
    occurs_at(query, phrase, start) and span.end <= start + phrase.size
  }
}

pub fn occurs_around(query: [Text], phrase: [Text], span: Span) -> Bool {
  claim result == occurs_around_spec(query, phrase, span)

  for start in max(span.end - phrase.size, 0)..min(span.start, query.size - phrase.size) + 1 {
    if query[start..start + phrase.size] == phrase { return true }
  }

  false
}

// Splits text into words in lower case. Accents count, and punctuation separates words, except for
// "&", an apostrophe inside a word, and the marks that Catalan and Hebrew spell words with.
pub fn split(text: Str) -> Phrase {
  var visible = ""
  for char in unicode.nfc(text).chars {
    if unicode.is_default_ignorable(char) { continue }
    visible.push_char(plain_form(char))
  }

  // Full folding would turn ß into ss, and make a loop of the rule `straße => strasse`.
  folded = unicode.nfc(unicode.fold_simple(visible))
  joined = folded.replace("l·l", "ŀl")  // Here the dot is part of a letter.
  var phrase = Phrase()
  for part in unicode.split_where(joined, char => not is_in_word(char)) {
    word = part.trim_chars("'")
    if not word.is_empty() { phrase.push(word) }
  }

  phrase
}

// The last two, the Ukrainian apostrophe and the Hawaiian okina, are letters to Unicode.
const apostrophes = "’‘‛´`′＇՚׳\u{2bc}\u{2bb}".char_list()
const gershayim = '\u{5f4}'  // It stands inside a Hebrew abbreviation.

fn plain_form(char: Char) -> Char {
  if char == 'İ' { return 'i' }  // Simple folding leaves this capital alone.
  if apostrophes.has(char) { '\'' } else { char }
}

fn is_in_word(char: Char) -> Bool {
  char is '\'' | '&'
    or char == gershayim
    or unicode.is_letter(char)
    or unicode.category(char) is :decimal_number | :letter_number | :other_number
    or unicode.category(char) is :nonspacing_mark | :spacing_mark
}

pub fn quoted(phrase: [Text]) -> Text { "\"{phrase.join(" ")}\"" }
