// Why a phrase that's absent in one stage is still absent in the next.
part of dead_rules

spec fn may_make(output: [Text], phrase: [Text]) -> Bool {
  if output.is_empty() { phrase.size > 1 } else { phrase.any(word => output.has(word)) }
}

spec fn needs_any(rule: Rule, phrases: Set<Phrase>) -> Bool {
  every input: Phrase {
    if rule.has_input(input) { has_any(input, phrases) }
  }
}

spec fn lists_outputs(outputs: [Phrase], rule: Rule) -> Bool {
  every output: Phrase {
    if has_output(rule, output) { outputs.has(output) }
  }
}

// The rule can't make any of the phrases, unless it has found one.
spec fn keeps_out(rule: Rule, phrases: Set<Phrase>) -> Bool {
  needs_any(rule, phrases) or every output: Phrase {
    every phrase in phrases { not (has_output(rule, output) and may_make(output, phrase)) }
  }
}

proof fn brings_what_it_makes(step: Step, query: [Text], phrase: [Text]) {
  require brings(step, query, phrase)
  claim may_make(step.written, phrase)

  undo(step, query, phrase, [])
}

proof fn step_keeps_out(step: Step, query: [Text], phrases: Set<Phrase>) {
  require step.follows(query) and keeps_out(step.rule, phrases) and not has_any(query, phrases)
  claim not has_any(step.query, phrases)

  found = query[step.span.start..step.span.end]
  prove every phrase in phrases { not occurs(found, phrase) } by {
    part_occurs(query, found, phrase)
  }

  prove every phrase in phrases {
    if brings(step, query, phrase) { may_make(step.written, phrase) }
  } by {
    brings_what_it_makes(step, query, phrase)
  }
}

// Each of `after` is gone when the stage ends, and the next stage keeps it out.
spec fn carries_over(book: Rulebook, stage: Int, before: Set<Phrase>, after: Set<Phrase>) -> Bool {
  are_absent(book, stage, before)
    and (every phrase in after { before.has(phrase) or removes(book, stage, phrase) })
    and every rule in book.rules {
      if rule.stage == stage + 1 { keeps_out(rule, after) }
    }
}

proof fn stays_absent_after(
  book: Rulebook,
  stage: Int,
  before: Set<Phrase>,
  after: Set<Phrase>,
  trace: Trace,
  count: Int,
) {
  require carries_over(book, stage, before, after) and stage >= 0
  require order.is_kept(book, trace) and order.may_reach(book, trace, count, stage + 1)
  claim not has_any(trace.query_after(count), after)
  decreases count

  if count > 0 and trace.steps[count - 1].rule.stage == stage + 1 {
    stays_absent_after(book, stage, before, after, trace, count - 1)
    step_keeps_out(trace.steps[count - 1], trace.query_after(count - 1), after)
    return
  }

  prove every phrase in after {
    every rule in book.rules {
      if rule.stage == stage and rule.takes_part_of(phrase) {
        not occurs(trace.query_after(count), phrase)
      }
    }
  } by {
    due_in_the_whole(rule, trace.query_after(count), phrase)
  }
}

proof fn stay_absent(book: Rulebook, stage: Int, before: Set<Phrase>, after: Set<Phrase>) {
  require carries_over(book, stage, before, after) and stage >= 0
  claim are_absent(book, stage + 1, after)

  prove every trace: Trace {
    every count in 0..=trace.steps.size {
      if order.is_kept(book, trace) and order.may_reach(book, trace, count, stage + 1) {
        not has_any(trace.query_after(count), after)
      }
    }
  } by {
    stays_absent_after(book, stage, before, after, trace, count)
  }
}
