// Finds the rules of one version that are like a given rule.
import ./rulebook { Rulebook }
import ./rules { Rule }
import ./sameness { Likeness, likeness }

pub type Copies { pub readonly book: Frozen<Rulebook>, alike: Map<Likeness, List<Frozen<Rule>>> }
  // Each rule is listed with just those that are like it.
  claim every rule in @book.rules {
    @alike.get(likeness(rule)) is some(listed) and listed.has(rule)
  }
  claim every key, listed in @alike {
    every rule in listed { @book.rules.has(rule) and likeness(rule) == key }
  }

pub fn Copies.new(book: Frozen<Rulebook>) -> Copies {
  Copies { book, alike: book.rules.group_by(rule => likeness(rule)) }
}

// The rule may be another version's.
pub fn Copies.of(self, rule: Rule) -> [Frozen<Rule>] {
  claim every other in result { @book.rules.has(other) and likeness(other) == likeness(rule) }
  claim every other in @book.rules {
    if likeness(other) == likeness(rule) { result.has(other) }
  }

  listed = @alike.get(likeness(rule)) else return []
  listed
}
