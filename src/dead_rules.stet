// Finds rules whose words never reach them, whatever a traveler types.
//
// An ignore or rewrite stage only ends when none of its rules match, so it removes all of their
// phrases. But a later rule may write a phrase again, or close a gap between its words. So before a
// rule is called dead, a search goes back from it, through all that could have become its words.
import ./findings { DeadRule, Example, Findings }
import ./pipeline { Limits }
import ./queries
import ./rulebook { Rulebook, Stage }
import ./rules { Rule }
import ./words { Phrase, Span }

// The search may find longer and longer phrases without end. Once they add up to this many words,
// it's assumed that the rule can be reached.
const max_words_searched = 500

pub fn find(book: Rulebook, limits: Limits, edit found: Findings) {
  search = Search.new(book)
  for rule in book.rules {
    for phrase in rule.inputs() {
      blocker = search.blocker_in_earlier_stage(rule, phrase)
        else blocker_in_same_stage(book.stages[rule.stage], rule, phrase)
        else continue
      dead = DeadRule { rule, phrase, blocker }
      found.add(:dead_rule(dead), example_of(dead, book, limits))
    }
  }
}

// Shows what happens when a traveler types the rule's own words.
fn example_of(dead: DeadRule, book: Rulebook, limits: Limits) -> Example {
  query = queries.of_phrase(dead.rule, dead.phrase)
  run = pipeline.run_first_stages(book, dead.blocker.stage + 1, dead.phrase, limits)
  halt = run.halt else return Example(query, run.results[0])
  Example(query, halt.trace, halt.reason)
}

data Removal { rule: Frozen<Rule>, part: [Text] }

// The parts of the phrase that no query still has after this stage.
fn removals(stage: Stage, phrase: [Text]) -> List<Removal> {
  if stage.kind is :synonyms { return [] }
  stage.by_input.matches(phrase).map(span => {
    part = phrase[span.start..span.end]
    Removal { rule: stage.by_input.get(part)[0], part }
  })
}

// An earlier rule that matches whenever this one does, and so always goes first.
fn blocker_in_same_stage(stage: Stage, rule: Rule, phrase: [Text]) -> Frozen<Rule>? {
  removals(stage, phrase).first_where(removal => removal.rule.number < rule.number)?.rule
}

// `writers` lists the rules of a stage that write a word, or for none, those that only delete.
type Search { book: read Rulebook, writers: Map<(Size, Text?), List<Frozen<Rule>>> }
  claim every _, listed in @writers {
    every rule in listed { @book.rules.has(rule) }
  }

fn Search.new(book: Rulebook) -> Search {
  var writers = Map<(Size, Text?), List<Frozen<Rule>>>()
  for rule in book.rules {
    written = Set.of(rule.outputs().flat_map(output => output))
    for word in written { writers.get_or_insert((rule.stage, word), []).push(rule) }
    if written.is_empty() { writers.get_or_insert((rule.stage, none), []).push(rule) }
  }

  Search { book, writers }
}

fn Search.blocker_in_earlier_stage(self, rule: Rule, phrase: [Text]) -> Frozen<Rule>? {
  var suspects = List<Removal>()
  for stage in reverse @book.stages[..rule.stage] { suspects += removals(stage, phrase) }
  nearest = try suspects.first()

  // The search for a removed part often ends where one for the whole phrase wouldn't.
  for suspect in suspects {
    if not @may_reach(suspect.part, rule) { return suspect.rule }
  }

  if @may_reach(phrase, rule) { none } else { nearest.rule }
}

// A phrase that some query might contain at some time during a stage.
data Goal { phrase: Phrase, stage: Size }

// Returns false only if no query can contain the phrase in the rule's stage, before that rule has
// fired on it.
fn Search.may_reach(self, phrase: [Text], rule: Rule) -> Bool {
  var pending: List<Goal> = [Goal { phrase, stage: rule.stage }]
  var known = Set.of(pending), words_searched = 0
  while pending.pop() is some(goal) {
    decreases max_words_searched - words_searched + pending.size
    invariant words_searched <= max_words_searched

    spec spent = words_searched - pending.size

    // If no stage before this one removes the phrase, a traveler may simply type it.
    remover = @book.stages[..goal.stage].find_last_where(
      stage => not removals(stage, goal.phrase).is_empty()
    ) else return true
    for stage in remover + 1..=goal.stage {
      invariant spent + pending.size <= words_searched <= max_words_searched

      for writer in @writers_of(goal.phrase, stage) {
        invariant spent + pending.size <= words_searched <= max_words_searched

        if writer.number == rule.number { continue }
        for source in sources(goal.phrase, writer) {
          invariant spent + pending.size <= words_searched <= max_words_searched

          earlier = Goal { phrase: source, stage }
          if not known.add(earlier) { continue }
          words_searched += source.size
          if words_searched > max_words_searched { return true }
          pending.push(earlier)
        }
      }
    }
  }

  false
}

// The rules of a stage that might make the phrase appear. Some may be listed twice.
fn Search.writers_of(self, phrase: [Text], stage: Size) -> List<Frozen<Rule>> {
  claim every rule in result { not rule.has_input([]) }

  keys: List<Text?> = phrase.map(word => some(word)) + [none]
  keys.flat_map(key => @writers.get((stage, key)) else [])
}

// All that one firing of the rule could turn into words that contain the phrase.
fn sources(phrase: [Text], rule: Rule) -> List<Phrase> {
  claim if not rule.has_input([]) {
    every source in result { not source.is_empty() }
  }

  var found = List<Phrase>()
  for output in rule.outputs() {
    for span in overlaps(phrase, output) {
      for input in rule.inputs() {
        if input != output {
          found.push(phrase[..span.start] + input + phrase[span.end..])
        }
      }
    }
  }

  found
}

// The parts of the phrase that `output` could have supplied. It may stick out at either end, and
// if it's empty, it fits between any two words.
fn overlaps(phrase: [Text], output: [Text]) -> List<Span> {
  var spans = List<Span>()
  for offset in 1 - output.size..phrase.size {
    start = max(offset, 0)
    end = min(offset + output.size, phrase.size)
    if phrase[start..end] == output[start - offset..end - offset] {
      spans.push(Span { start, end })
    }
  }

  spans
}
