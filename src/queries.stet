// The queries that a check runs, and where each came from.
import ./directory { Directory }
import ./input { BadLine }
import ./places { Place }
import ./rulebook { Rulebook }
import ./rules { Rule }
import ./words { Phrase }

pub type Source = destinations | samples | rules

pub data Query {
  text: Text,
  words: Phrase,
  source: Source,
  line: Size,
  meant: Frozen<Place>? = none,  // The place that a sample says the traveler wants.
}

pub spec fn Query.may_ask_for(self, place: Place) -> Bool {
  if @meant is some(meant) { return meant.value == place }
  any name in place.names { words.occurs(@words, name) }
}

// Reads one query from each line, which may end with `=> ID` to say which place is meant.
pub fn parse_samples(text: Str, atlas: Directory) -> List<Query> {
  var samples = List<Query>()
  for (line, content) in input.numbered_lines(text) {
    (typed, after_arrow) = content.cut_text("=>")
    var sample = Query { text: typed.trim(), words: words.split(typed), source: :samples, line }
    if after_arrow?.trim() is some(id) {
      place = atlas.by_id.get(id)
        else fail BadLine { line, message: "no destination has the id \"{id}\"" }
      sample.meant = place
    }

    samples.push(sample)
  }

  samples
}

// A name that several places share is one query.
pub fn of_names(atlas: Directory) -> List<Query> {
  atlas.names.map((name, spelling) => {
    Query { text: spelling.text, words: name, source: :destinations, line: spelling.line }
  })
}

// The phrases on both sides of the rules, and then their exceptions. These show faults that no name
// or sample sets off.
pub fn of_rules(book: Rulebook) -> List<Query> {
  var found = List<Query>(), known = Set<Phrase>()
  for rule in book.rules {
    for phrase in rule.inputs() + rule.outputs() {
      if not phrase.is_empty() and known.add(phrase) { found.push(of_phrase(rule, phrase)) }
    }
  }

  for rule in book.rules {
    for phrase in rule.exceptions() {
      if known.add(phrase) { found.push(of_phrase(rule, phrase)) }
    }
  }

  found
}

pub fn of_phrase(rule: Rule, phrase: [Text]) -> Query {
  Query { text: phrase.join(" "), words: phrase, source: :rules, line: rule.line }
}
