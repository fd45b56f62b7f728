// Why a rule is really dead if the search back from it runs out of goals.
part of dead_rules

// The query lacks the phrase, and this step puts it there.
spec fn brings(step: Step, query: [Text], phrase: [Text]) -> Bool {
  step.follows(query) and occurs(step.query, phrase) and not occurs(query, phrase)
}

spec fn can_bring(rule: Rule, query: [Text], phrase: [Text]) -> Bool {
  opaque
  any step: Step { step.rule.value == rule and brings(step, query, phrase) }
}

// Placed `offset` words into the phrase, `other` has the same words as it in `span`.
spec fn lies_over(other: [Text], phrase: [Text], offset: Int, span: Span) -> Bool {
  0 - other.size < offset < phrase.size
    and span.start == max(offset, 0)
    and span.end == min(offset + other.size, phrase.size)
    and phrase[span.start..span.end] == other[span.start - offset..span.end - offset]
}

spec fn lists_sources(found: [Phrase], phrase: [Text], input: [Text], output: [Text]) -> Bool {
  every offset: Int {
    every span: Span {
      if lies_over(output, phrase, offset, span) { has_source(found, phrase, input, span) }
    }
  }
}

spec fn has_source(found: [Phrase], phrase: [Text], input: [Text], span: Span) -> Bool {
  span.end <= phrase.size
    and any source in found { source == phrase[..span.start] + input + phrase[span.end..] }
}

// A new phrase has to overlap what the step wrote, and the rest of it was there before.
proof fn undo_at(step: Step, query: [Text], phrase: [Text], start: Int, span: Span) {
  require brings(step, query, phrase) and occurs_at(step.query, phrase, start)
  require span.start == max(step.span.start - start, 0)
  require span.end == min(step.span.start - start + step.written.size, phrase.size)
  claim lies_over(step.written, phrase, step.span.start - start, span)
  claim occurs(
    query,
    phrase[..span.start] + query[step.span.start..step.span.end] + phrase[span.end..],
  )
}

proof fn new_phrase_overlaps(step: Step, query: [Text], phrase: [Text], start: Int) {
  require brings(step, query, phrase) and occurs_at(step.query, phrase, start)
  claim 0 - step.written.size < step.span.start - start < phrase.size

  prove not occurs_at(query, phrase, start - step.written.size + step.span.end - step.span.start)
}

proof fn undo(step: Step, query: [Text], phrase: [Text], found: [Phrase]) {
  require brings(step, query, phrase)
  claim step.written.is_empty() or any word in phrase { step.written.has(word) }
  claim if lists_sources(found, phrase, query[step.span.start..step.span.end], step.written) {
    any source in found { occurs(query, source) }
  }

  prove every start in 0..=step.query.size {
    if occurs_at(step.query, phrase, start) {
      (step.written.is_empty() or any word in phrase { step.written.has(word) })
        and if lists_sources(found, phrase, query[step.span.start..step.span.end], step.written) {
          any source in found { occurs(query, source) }
        }
    }
  } by {
    new_phrase_overlaps(step, query, phrase, start)
    offset = step.span.start - start
    span = Span { start: max(offset, 0), end: min(offset + step.written.size, phrase.size) }
    undo_at(step, query, phrase, start, span)
    prove step.written.is_empty() or phrase[span.start] == step.written[span.start - offset]
  }
}

spec fn lists_sources_by(found: [Phrase], phrase: [Text], rule: Rule, output: [Text]) -> Bool {
  every input: Phrase {
    if rule.has_input(input) and input != output { lists_sources(found, phrase, input, output) }
  }
}

spec fn lists_all_sources(found: [Phrase], phrase: [Text], rule: Rule) -> Bool {
  every query: Phrase {
    if can_bring(rule, query, phrase) {
      any source in found { occurs(query, source) }
    }
  }
}

proof fn undo_any(found: [Phrase], phrase: [Text], rule: Rule) {
  require every output: Phrase {
    if has_output(rule, output) { lists_sources_by(found, phrase, rule, output) }
  }

  claim lists_all_sources(found, phrase, rule)

  prove every query: Phrase {
    every step: Step {
      if step.rule.value == rule and brings(step, query, phrase) {
        any source in found { occurs(query, source) }
      }
    }
  } by {
    undo(step, query, phrase, found)
  }
}

spec fn has_output(rule: Rule, output: [Text]) -> Bool {
  match rule.action {
    :ignore(_) => output.is_empty()
    :rewrite(_, to, _) => to == output
    :synonyms(phrases) => any phrase in phrases { phrase == output }
  }
}

spec fn writes(rule: Rule, word: Text) -> Bool {
  any output: Phrase { has_output(rule, output) and output.has(word) }
}

spec fn may_write(rule: Rule, phrase: [Text]) -> Bool {
  has_output(rule, []) or any word in phrase { writes(rule, word) }
}

proof fn only_writers_bring(rule: Rule, query: [Text], phrase: [Text]) {
  about can_bring(rule, query, phrase)
  claim if can_bring(rule, query, phrase) { may_write(rule, phrase) }

  prove every step: Step {
    if step.rule.value == rule and brings(step, query, phrase) { may_write(rule, phrase) }
  } by {
    undo(step, query, phrase, [])
  }
}

spec fn lists(writers: Writers, key: (Size, Text?), rule: Frozen<Rule>) -> Bool {
  writers.get(key) is some(listed) and listed.has(rule)
}

spec fn is_listed(writers: Writers, rule: Frozen<Rule>) -> Bool {
  (if has_output(rule, []) { lists(writers, (rule.stage, none), rule) }) and every word: Text {
    if writes(rule, word) { lists(writers, (rule.stage, word), rule) }
  }
}

spec fn keeps_writers(after: Writers, before: Writers) -> Bool {
  every key, listed in before {
    every rule in listed { lists(after, key, rule) }
  }
}

// Goals were only added, and each is pending and has been paid for in words.
spec fn Goals.extends(self, before: Goals) -> Bool {
  includes(@known, before.known)
    and (every goal in before.pending { @pending.has(goal) })
    and (every goal in @known { before.known.has(goal) or @pending.has(goal) })
    and @words_left + @pending.size <= before.words_left + before.pending.size
}

spec fn includes(more: Set<Goal>, known: Set<Goal>) -> Bool {
  every goal in known { more.has(goal) }
}

// The writer only brings the phrase to a query that has met a known goal.
spec fn covers(known: Set<Goal>, phrase: [Text], writer: Rule) -> Bool {
  every query: Phrase {
    if can_bring(writer, query, phrase) {
      any goal in known { goal.stage == writer.stage and occurs(query, goal.phrase) }
    }
  }
}

spec fn covers_stages(
  book: Rulebook,
  known: Set<Goal>,
  phrase: [Text],
  rule: Rule,
  from: Int,
  to: Int,
) -> Bool {
  every writer in book.rules {
    if from <= writer.stage < to and writer.number != rule.number { covers(known, phrase, writer) }
  }
}

spec fn removes(book: Rulebook, stage: Int, phrase: [Text]) -> Bool {
  any rule in book.rules { rule.stage == stage and rule.takes_part_of(phrase) }
}

spec fn is_searched_from(
  book: Rulebook,
  known: Set<Goal>,
  goal: Goal,
  rule: Rule,
  remover: Int,
) -> Bool {
  removes(book, remover, goal.phrase)
    and covers_stages(book, known, goal.phrase, rule, remover + 1, goal.stage + 1)
}

// Some stage removes the goal's phrase, and every way to bring it back starts from a known goal.
spec fn is_searched(book: Rulebook, known: Set<Goal>, goal: Goal, rule: Rule) -> Bool {
  any remover in 0..goal.stage { is_searched_from(book, known, goal, rule, remover) }
}

proof fn stays_searched(book: Rulebook, known: Set<Goal>, more: Set<Goal>, rule: Rule) {
  require includes(more, known)
  claim every goal in known {
    if is_searched(book, known, goal, rule) { is_searched(book, more, goal, rule) }
  }

  prove every goal in known {
    every remover in 0..goal.stage {
      if is_searched_from(book, known, goal, rule, remover) {
        is_searched_from(book, more, goal, rule, remover)
      }
    }
  }
}

proof fn part_occurs(query: [Text], phrase: [Text], part: [Text]) {
  claim if occurs(query, phrase) and occurs(phrase, part) { occurs(query, part) }

  prove every start in 0..=query.size {
    every offset in 0..=phrase.size {
      if occurs_at(query, phrase, start) and occurs_at(phrase, part, offset) {
        occurs_at(query, part, start + offset)
      }
    }
  }
}

spec fn takes(rule: Rule, part: [Text]) -> Bool {
  rule.action is not :synonyms(_) and rule.has_input(part)
}

// However an exception is laid over this part of the phrase, it disagrees with some word.
spec fn never_spares(rule: Rule, phrase: [Text], span: Span) -> Bool {
  every exception in rule.exceptions() {
    every offset: Int {
      every shared: Span {
        not (lies_over(exception, phrase, offset, shared)
          and shared.start <= span.start
          and span.end <= shared.end)
      }
    }
  }
}

proof fn not_spared_at(
  rule: Rule,
  phrase: [Text],
  span: Span,
  query: Phrase,
  start: Int,
  moved: Span,
) {
  require span.start < span.end <= phrase.size and never_spares(rule, phrase, span)
  require occurs_at(query, phrase, start)
  require moved.start == start + span.start and moved.end == start + span.end
  claim not rule.spares_spec(query, moved)
  claim query[moved.start..moved.end] == phrase[span.start..span.end]

  prove every exception in rule.exceptions() {
    every at in 0..=moved.start {
      if occurs_at(query, exception, at) and moved.end <= at + exception.size {
        lies_over(exception, phrase, at - start, Span {
          start: max(at - start, 0),
          end: min(at - start + exception.size, phrase.size),
        })
      }
    }
  }
}

proof fn always_due(rule: Rule, phrase: [Text], span: Span) {
  require span.start < span.end <= phrase.size
  claim if never_spares(rule, phrase, span) and takes(rule, phrase[span.start..span.end]) {
    rule.takes_part_of(phrase)
  }

  prove every query: Phrase {
    every start in 0..=query.size {
      if never_spares(rule, phrase, span)
          and takes(rule, phrase[span.start..span.end])
          and occurs_at(query, phrase, start) {
        order.is_due(rule, query, Span { start: start + span.start, end: start + span.end })
      }
    }
  } by {
    moved = Span { start: start + span.start, end: start + span.end }
    not_spared_at(rule, phrase, span, query, start, moved)
  }
}

proof fn due_in_the_whole(rule: Rule, query: Phrase, phrase: [Text]) {
  require rule.takes_part_of(phrase) and query.size <= 1 << 48
  claim if occurs(query, phrase) { order.is_due_in(rule, query) }

  if rule.action is :ignore(part) | :rewrite(part, _, []) {
    part_occurs(query, phrase, part)
    prove every start in 0..=query.size {
      if occurs_at(query, part, start) {
        order.is_due(rule, query, Span { start, end: start + part.size })
      }
    }
  }
}

// A query that meets a goal met one a step earlier too, so none can be the first.
proof fn is_not_met(
  book: Rulebook,
  known: Set<Goal>,
  goal: Goal,
  rule: Rule,
  remover: Int,
  trace: Trace,
  count: Int,
  stage: Int,
) {
  require every other in known { is_searched(book, known, other, rule) }
  require is_searched_from(book, known, goal, rule, remover) and 0 <= remover < stage <= goal.stage
  require order.is_kept(book, trace) and order.may_reach(book, trace, count, stage)
  require not has_fired(rule, trace, count)
  claim not occurs(trace.query_after(count), goal.phrase)
  decreases count

  if count == 0 or trace.steps[count - 1].rule.stage <= remover {
    prove every other in book.rules {
      if other.stage == remover and other.takes_part_of(goal.phrase) {
        not occurs(trace.query_after(count), goal.phrase)
      }
    } by {
      due_in_the_whole(other, trace.query_after(count), goal.phrase)
    }

    return
  }

  step = trace.steps[count - 1]
  query = trace.query_after(count - 1)
  is_not_met(book, known, goal, rule, remover, trace, count - 1, step.rule.stage)
  prove every other in known {
    every earlier in 0..other.stage {
      if other.stage == step.rule.stage and is_searched_from(book, known, other, rule, earlier) {
        not occurs(query, other.phrase)
      }
    }
  } by {
    is_not_met(book, known, other, rule, earlier, trace, count - 1, other.stage)
  }

  prove not can_bring(step.rule, query, goal.phrase)
}

proof fn nothing_is_met(book: Rulebook, known: Set<Goal>, goal: Goal, rule: Rule) {
  require every other in known { is_searched(book, known, other, rule) }
  require known.has(goal) and goal.stage == rule.stage
  claim never_meets(book, rule, goal.phrase)

  prove every remover in 0..goal.stage {
    every trace: Trace {
      every count, step in trace.steps {
        if is_searched_from(book, known, goal, rule, remover)
            and order.is_kept(book, trace)
            and step.rule.value == rule
            and not has_fired(rule, trace, count) {
          not occurs(trace.query_after(count), goal.phrase)
        }
      }
    }
  } by {
    is_not_met(book, known, goal, rule, remover, trace, count, goal.stage)
  }
}

proof fn nor_the_whole(book: Rulebook, rule: Rule, phrase: [Text], part: [Text]) {
  require occurs(phrase, part)
  claim if never_meets(book, rule, part) { never_meets(book, rule, phrase) }

  prove every query: Phrase {
    if occurs(query, phrase) { occurs(query, part) }
  } by {
    part_occurs(query, phrase, part)
  }
}

proof fn never_goes_first(book: Rulebook, rule: Rule, phrase: [Text], above: Frozen<Rule>) {
  require book.rules.has(above) and above.stage == rule.stage and above.number < rule.number
  require above.takes_part_of(phrase)
  claim never_meets(book, rule, phrase)

  prove every query: Phrase {
    if occurs(query, phrase) { order.is_due_in(above, query) }
  } by {
    due_in_the_whole(above, query, phrase)
  }
}

spec fn blocks_all(blocker: Rule, rule: Rule) -> Bool {
  every phrase: Phrase {
    if rule.has_input(phrase) { findings.blocks(blocker, rule, phrase) }
  }
}

proof fn blame_passes_on(blocker: Rule, suspect: Rule, rule: Rule, phrase: [Text]) {
  require findings.blocks(suspect, rule, phrase)
  claim if blocks_all(blocker, suspect) { findings.blocks(blocker, rule, phrase) }

  if suspect.action is :ignore(part) | :rewrite(part, _, _)
      and blocker.action is :ignore(inner) | :rewrite(inner, _, _) {
    part_occurs(phrase, part, inner)
  }
}
