// What rules and findings have in common from one version of the rules to the next.
import ./findings { Culprits, Problem }
import ./rules { Rule }
import ./words { Phrase }

// A rule without its line or its stage. Two rules are alike if these are equal.
pub data Likeness { is_two_way: Bool, phrases: List<Phrase> }

Likeness is Ordered

pub fn likeness(rule: Rule) -> Likeness {
  match rule.action {
    :ignore(phrase) => Likeness { is_two_way: false, phrases: [phrase] }
    :rewrite(from, to, _) => Likeness { is_two_way: false, phrases: [from, to] }
    :synonyms(phrases) => Likeness { is_two_way: true, phrases: phrases.sorted() }
  }
}

// A finding without its lines or its steps. Two findings are the same if these are equal.
pub type Identity =
  | of_places(Problem)  // It names no rule, and both versions use one directory.
  | endless_loop(List<Likeness>)
  | runaway(List<Likeness>)
  | cancellation(List<Likeness>)
  | dead_rule(rule: Likeness, phrase: Phrase)

pub fn identity(problem: Problem) -> Identity {
  match problem {
    :wrong_place(_) | :collapse(_) | :erased(_) | :lost_place(_) => :of_places(problem)
    :endless_loop(culprits) => :endless_loop(blamed(culprits))
    :runaway(culprits) => :runaway(blamed(culprits))
    :cancellation(culprits) => :cancellation(blamed(culprits))
    :dead_rule(dead) => :dead_rule(likeness(dead.rule), dead.phrase)
  }
}

// It doesn't matter in what order the rules are written, or how many of them are alike.
fn blamed(culprits: Culprits) -> List<Likeness> {
  var distinct = culprits.map(rule => likeness(rule)).sorted()
  distinct.dedup()
  distinct
}
