// Finds rules whose words never reach them, whatever a traveler types.
//
// An ignore or rewrite stage only ends when none of its rules match, so it removes all of their
// phrases, other than inside their exceptions. But a later rule may write a phrase again, or close
// a gap between its words. So before a rule is called dead, a search goes back from it, through all
// that could have become its words. That's only needed if absent_phrases hasn't already shown that
// they can't be back.
part absent_phrases, proofs/dead_rules, proofs/absent_phrases

import ./findings { DeadRule, Example, Findings }
import ./order
import ./pipeline { Limits }
import ./queries
import ./rulebook { Rulebook, Stage }
import ./rules { Rule }
import ./traces { Step, Trace }
import ./words { Phrase, Span, occurs, occurs_at }

// The search may find longer and longer phrases without end. Once they add up to this many words,
// it's assumed that the rule can be reached.
const max_words_searched = 500

// Whatever a traveler types, the query doesn't have the phrase when the rule first fires.
spec fn never_meets(book: Rulebook, rule: Rule, phrase: [Text]) -> Bool {
  every trace: Trace {
    every count, step in trace.steps {
      if order.is_kept(book, trace)
          and step.rule.value == rule
          and not has_fired(rule, trace, count) {
        not occurs(trace.query_after(count), phrase)
      }
    }
  }
}

spec fn has_fired(rule: Rule, trace: Trace, step_count: Int) -> Bool {
  any i, step in trace.steps { i < step_count and step.rule.number == rule.number }
}

pub fn find(book: Rulebook, limits: Limits, edit found: Findings) {
  claim found.keeps_halts_of(old found)
  claim before Findings.add(_, problem, _) {
    problem is :dead_rule(dead) and never_meets(book, dead.rule, dead.phrase)
  }

  search = Search.new(book)
  var absent = Absent { book }
  var blockers = Map<Frozen<Rule>, Frozen<Rule>>()  // For each dead one-way rule, its blocker.
  for rule in book.rules {
    invariant every blocked, blocker in blockers { blocks_all(blocker, blocked) }

    while absent.stage < rule.stage { absent.enter_next_stage() }
    for phrase in rule.inputs() {
      suspect = search.blocker_in_earlier_stage(rule, phrase, absent)
        else blocker_in_same_stage(book, rule, phrase)
        else continue

      // A rule that never fires removes nothing, so it passes the blame on.
      blocker = blockers.get(suspect) else suspect
      proof blame_passes_on(blocker, suspect, rule, phrase)
      if rule.action is not :synonyms(_) { blockers[rule] = blocker }
      dead = DeadRule { rule, phrase, blocker }
      found.add(:dead_rule(dead), example_of(dead, book, limits))
    }
  }
}

// Shows what happens when a traveler types the rule's own words.
fn example_of(dead: DeadRule, book: Rulebook, limits: Limits) -> Example {
  query = queries.of_phrase(dead.rule, dead.phrase)
  run = pipeline.run_first_stages(book, dead.blocker.stage + 1, dead.phrase, limits)
  halt = run.halt else return Example(query, run.results[0])
  Example(query, halt.trace, halt.reason)
}

data Removal { rule: Frozen<Rule>, part: [Text] }

spec fn Removal.is_true_of(self, stage: Stage, phrase: [Text]) -> Bool {
  occurs(phrase, @part)
    and stage.by_input.get(@part).has(@rule)
    and if takes(@rule, @part) { @rule.takes_part_of(phrase) }
}

// The parts that this stage takes from the phrase in any query, earliest rule first.
fn removals(stage: Stage, phrase: [Text]) -> List<Removal> {
  claim every removal in result {
    stage.kind is not :synonyms and removal.is_true_of(stage, phrase)
  }

  if stage.kind is :synonyms { return [] }
  stage.by_input.matches(phrase)
    .filter_map(span => removal_at(stage, phrase, span))
    .sorted_by(removal => removal.rule.number)
}

fn removal_at(stage: Stage, phrase: [Text], span: Span) -> Removal? {
  proved require span.start < span.end <= phrase.size
  claim if result is some(removal) { removal.is_true_of(stage, phrase) }

  part = phrase[span.start..span.end]
  for rule in stage.by_input.get(part) {
    proof always_due(rule, phrase, span)
    if not may_spare(rule, phrase, span) { return Removal { rule, part } }
  }

  none
}

// Whether some query has words around the phrase that put this part of it inside an exception.
fn may_spare(rule: Rule, phrase: [Text], span: Span) -> Bool {
  claim result or never_spares(rule, phrase, span)

  rule.exceptions().any(exception => {
    shared_spans(phrase, exception)
      .any(shared => shared.start <= span.start and span.end <= shared.end)
  })
}

// An earlier rule that matches whenever this one does, and so always goes first.
fn blocker_in_same_stage(book: Rulebook, rule: Rule, phrase: [Text]) -> Frozen<Rule>? {
  claim if result is some(blocker) {
    findings.blocks(blocker, rule, phrase) and never_meets(book, rule, phrase)
  }

  removed = removals(book.stages[rule.stage], phrase)
  above = try removed.first_where(removal => removal.rule.number < rule.number)
  proof never_goes_first(book, rule, phrase, above.rule)
  above.rule
}

// Lists the rules of a stage that write a word, or for none, those that only delete.
type Writers = Map<(Size, Text?), List<Frozen<Rule>>>

type Search { book: read Rulebook, writers: Writers }
  claim every key, listed in @writers {
    every rule in listed { @book.rules.has(rule) and rule.stage == key.0 }
  }

  claim every rule in @book.rules { is_listed(@writers, rule) }

fn Search.new(book: Rulebook) -> Search {
  var writers = Writers()
  for at, rule in book.rules {
    invariant every done in book.rules[..at] { is_listed(writers, done) }

    list_writer(edit writers, rule)
  }

  Search { book, writers }
}

fn list_writer(edit writers: Writers, rule: Frozen<Rule>) {
  proved require not rule.has_input([])
  claim is_listed(writers, rule)
  claim keeps_writers(writers, old writers)

  written = Set.of(rule.outputs().flat_map(output => output))
  prove every word: Text {
    if writes(rule, word) { written.has(word) }
  }

  for word in written {
    invariant keeps_writers(writers, old writers)
    invariant every done in written { _rest.has(done) or lists(writers, (rule.stage, done), rule) }

    writers.get_or_insert((rule.stage, word), []).push(rule)
  }

  if written.is_empty() { writers.get_or_insert((rule.stage, none), []).push(rule) }
}

fn Search.blocker_in_earlier_stage(
  self,
  rule: Rule,
  phrase: [Text],
  absent: Absent,
) -> Frozen<Rule>? {
  require absent.stage == rule.stage
  proved require identical(absent.book, @book)
  claim if result is some(blocker) {
    findings.blocks(blocker, rule, phrase) and never_meets(@book, rule, phrase)
  }

  var suspects = List<Removal>()
  for stage in reverse 0..rule.stage {
    invariant every suspect in suspects {
      occurs(phrase, suspect.part) and findings.blocks(suspect.rule, rule, phrase)
    }

    suspects += removals(@book.stages[stage], phrase)
  }

  nearest = try suspects.first()

  // The search for a removed part often ends where one for the whole phrase wouldn't.
  for suspect in suspects {
    proof nor_the_whole(@book, rule, phrase, suspect.part)
    if absent.phrases.has(suspect.part) or not @may_meet(suspect.part, rule) { return suspect.rule }
  }

  if @may_meet(phrase, rule) { none } else { nearest.rule }
}

// A phrase that some query might contain at some time during a stage.
data Goal { phrase: Phrase, stage: Size }

// The goals that are `known` and no longer `pending` have been searched.
data Goals { known: Set<Goal>, pending: List<Goal>, words_left: Size = max_words_searched }

type GaveUp {}

// Returns false only if no query can contain the phrase in the rule's stage, before that rule has
// fired on it.
fn Search.may_meet(self, phrase: [Text], rule: Rule) -> Bool {
  claim result or never_meets(@book, rule, phrase)

  start = Goal { phrase, stage: rule.stage }
  spec first = start
  var goals = Goals { known: Set.of([start]), pending: [start] }
  while goals.pending.pop() is some(goal) {
    decreases goals.words_left + goals.pending.size
    invariant every other in goals.known {
      goals.pending.has(other) or is_searched(@book, goals.known, other, rule)
    }

    // If no stage before this one removes the phrase, a traveler may simply type it.
    remover = @last_remover(goal) else return true
    spec before = goals
    for stage in remover + 1..goal.stage + 1 {
      invariant goals.extends(before)
      invariant covers_stages(@book, goals.known, goal.phrase, rule, remover + 1, stage)

      @add_sources(edit goals, goal.phrase, stage, rule) catch _ { return true }
    }

    prove is_searched_from(@book, goals.known, goal, rule, remover)
    proof stays_searched(@book, before.known, goals.known, rule)
  }

  proof nothing_is_met(@book, goals.known, first, rule)
  false
}

// The last stage before the goal's own that removes its phrase.
fn Search.last_remover(self, goal: Goal) -> Size? {
  claim if result is some(stage) { stage < goal.stage and removes(@book, stage, goal.phrase) }

  for stage in reverse 0..goal.stage {
    if removals(@book.stages[stage], goal.phrase) is [removal, ..] { return removal.rule.stage }
  }

  none
}

// Adds all that the stage's other rules could turn into the phrase.
fn Search.add_sources(self, edit goals: Goals, phrase: [Text], stage: Size, rule: Rule) {
  claim if succeeds { goals.extends(old goals) }
  claim if succeeds {
    covers_stages(@book, goals.known, phrase, rule, stage, stage + 1)
  }

  writers = @writers_of(phrase, stage)
  for at, writer in writers {
    invariant every done in writers[..at] {
      done.number == rule.number or covers(goals.known, phrase, done)
    }

    if writer.number != rule.number { goals.add_all(sources(phrase, writer), stage) }
  }
}

fn Goals.add_all(edit self, phrases: [Phrase], stage: Size) {
  proved require every phrase in phrases { not phrase.is_empty() }
  claim if succeeds { @extends(old self) }
  claim if succeeds {
    every phrase in phrases { @known.has(Goal { phrase, stage }) }
  }

  for phrase in phrases {
    goal = Goal { phrase, stage }
    if not @known.add(goal) { continue }
    @words_left = Size.of(@words_left - phrase.size) else fail GaveUp {}
    @pending.push(goal)
  }
}

// The rules of a stage that might make the phrase appear. Some may be listed twice.
fn Search.writers_of(self, phrase: [Text], stage: Size) -> List<Frozen<Rule>> {
  claim every rule in result { rule.stage == stage and not rule.has_input([]) }
  claim every rule in @book.rules {
    if rule.stage == stage and may_write(rule, phrase) { result.has(rule) }
  }

  phrase.flat_map(word => @writers.get((stage, word)) else [])
    + (@writers.get((stage, none)) else [])
}

// All that one firing of the rule could turn into words that contain the phrase.
fn sources(phrase: [Text], rule: Rule) -> List<Phrase> {
  claim rule.has_input([]) or every source in result { not source.is_empty() }
  claim lists_all_sources(result, phrase, rule)

  var found = List<Phrase>()
  outputs = rule.outputs()
  for at, output in outputs {
    invariant every done in outputs[..at] { lists_sources_by(found, phrase, rule, done) }

    found += sources_by(phrase, rule, output)
  }

  proof undo_any(found, phrase, rule)
  found
}

fn sources_by(phrase: [Text], rule: Rule, output: [Text]) -> List<Phrase> {
  claim rule.has_input([]) or every source in result { not source.is_empty() }
  claim lists_sources_by(result, phrase, rule, output)

  var found = List<Phrase>()
  spans = shared_spans(phrase, output)
  for at, span in spans {
    invariant every done in spans[..at] {
      every input: Phrase {
        if rule.has_input(input) and input != output { has_source(found, phrase, input, done) }
      }
    }

    inputs = rule.inputs().filter(input => input != output)
    found += inputs.map(input => phrase[..span.start] + input + phrase[span.end..])
  }

  found
}

// The parts of the phrase that `other` can be laid over, word for word. It may stick out at either
// end, and if it's empty, it fits between any two words. So these are the words that a rule's
// output could have supplied, or that an exception could stand around.
fn shared_spans(phrase: [Text], other: [Text]) -> List<Span> {
  claim every offset: Int {
    every span: Span {
      if lies_over(other, phrase, offset, span) { result.has(span) }
    }
  }

  var spans = List<Span>()
  for offset in 1 - other.size..phrase.size {
    invariant every earlier: Int {
      every span: Span {
        if earlier < offset and lies_over(other, phrase, earlier, span) { spans.has(span) }
      }
    }

    start = max(offset, 0)
    end = min(offset + other.size, phrase.size)
    if phrase[start..end] == other[start - offset..end - offset] { spans.push(Span { start, end }) }
  }

  spans
}
