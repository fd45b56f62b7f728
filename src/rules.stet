// The three kinds of rule, and what each one may do to the words that it matches.
import ./order
import ./words { Phrase, Span }

pub type Action =
  | ignore(Phrase)
  | rewrite(from: Phrase, to: Phrase, exceptions: List<Phrase>)
  | synonyms(List<Phrase>)

// `number` counts the rules in the order that they're written, and `stage` counts the stages, both
// from 0. One line may hold several ignored phrases, each of which is a rule.
pub data Rule { number: Size, stage: Size, line: Size, action: Action }

// Whether the rule may put the words `written` in place of the words `found`.
pub spec fn Rule.allows(self, found: [Text], written: [Text]) -> Bool {
  match @action {
    :ignore(phrase) => found == phrase and written.is_empty()
    :rewrite(from, to, _) => found == from and written == to
    :synonyms(phrases) => found != written
      and (any phrase in phrases { phrase == found })
      and (any phrase in phrases { phrase == written })
  }
}

// Returns all that the rule can put in place of the words `found`.
pub fn Rule.replacements(self, found: [Text]) -> List<Phrase> {
  claim every written in result { @allows(found, written) }
  claim every written: Phrase {
    if @allows(found, written) { result.has(written) }
  }

  // A one-way rule does nothing to its right side, nor to anything else but its left.
  claim if @action is :rewrite(from, _, _) and found != from { result.is_empty() }

  match @action {
    :ignore(phrase) if found == phrase => [Phrase()]
    :rewrite(from, to, _) if found == from => [to]
    :synonyms(phrases) if phrases.any(phrase => phrase == found) =>
      phrases.filter(phrase => phrase != found)
    else => []
  }
}

pub spec fn Rule.has_input(self, found: [Text]) -> Bool {
  match @action {
    :ignore(phrase) | :rewrite(phrase, _, _) => phrase == found
    :synonyms(phrases) => any phrase in phrases { phrase == found }
  }
}

pub fn Rule.exceptions(self) -> [Phrase] {
  :rewrite(_, _, exceptions) = @action else return []
  exceptions
}

// Whether these words of the query stand inside one of the rule's exceptions.
pub spec fn Rule.spares_spec(self, query: [Text], span: Span) -> Bool {
  @action is :rewrite(_, _, exceptions)
    and any exception in exceptions { words.occurs_around_spec(query, exception, span) }
}

pub fn Rule.spares(self, query: [Text], span: Span) -> Bool {
  claim result == @spares_spec(query, span)

  @exceptions().any(exception => words.occurs_around(query, exception, span))
}

// Whether the rule matches some words of every query that has the phrase.
pub spec fn Rule.takes_part_of(self, phrase: [Text]) -> Bool {
  match @action {
    :ignore(part) | :rewrite(part, _, []) => words.occurs(phrase, part)
    :rewrite(part, _, _) => words.occurs(phrase, part) and order.is_always_due(self, phrase)
    :synonyms(_) => false
  }
}

// The phrases that set the rule off.
pub fn Rule.inputs(self) -> List<Phrase> {
  claim every phrase: Phrase { result.has(phrase) == @has_input(phrase) }

  match @action {
    :ignore(phrase) | :rewrite(phrase, _, _) => [phrase]
    :synonyms(phrases) => phrases
  }
}

// The phrases that the rule can write. An ignored phrase is replaced by the empty one.
pub fn Rule.outputs(self) -> List<Phrase> {
  match @action {
    :ignore(_) => [Phrase()]
    :rewrite(_, to, _) => [to]
    :synonyms(phrases) => phrases
  }
}
