// What it means for a trace to take the stages in order. The pipeline claims this of every trace.
// It's worded in terms of the list of rules, and not the indexes that the code searches.
import ./rulebook { Rulebook }
import ./rules { Rule }
import ./traces { Step, Trace }
import ./words { Phrase, Span }

// Whether an ignore or rewrite rule matches these words of the query.
pub spec fn is_due(rule: Rule, query: [Text], span: Span) -> Bool {
  rule.action is not :synonyms(_)
    and span.end <= query.size
    and rule.has_input(query[span.start..span.end])
    and not rule.spares_spec(query, span)
}

pub spec fn is_due_in(rule: Rule, query: [Text]) -> Bool {
  any span: Span { is_due(rule, query, span) }
}

pub spec fn is_always_due(rule: Rule, phrase: [Text]) -> Bool {
  every query: Phrase {
    if words.occurs(query, phrase) { is_due_in(rule, query) }
  }
}

// A query only gets from one stage to a later one unchanged if no ignore or rewrite rule on the way
// matches it.
pub spec fn may_pass(book: Rulebook, query: [Text], from: Int, to: Int) -> Bool {
  from <= to and every rule in book.rules {
    every span: Span { not (from <= rule.stage < to and is_due(rule, query, span)) }
  }
}

// No rule above the step's own in its stage matches, and its own doesn't match further left.
pub spec fn goes_first(book: Rulebook, rule: Rule, span: Span, query: [Text]) -> Bool {
  every other in book.rules {
    every other_span: Span {
      if other.stage == rule.stage and is_due(other, query, other_span) {
        (rule.number, span.start) <= (other.number, other_span.start)
      }
    }
  }
}

// Whether the query, as it stood after that many steps, may go on unchanged to this stage.
pub spec fn may_reach(book: Rulebook, trace: Trace, step_count: Int, stage: Int) -> Bool {
  if step_count < 0 or step_count > trace.steps.size { return false }
  from = if step_count == 0 { 0 } else { trace.steps[step_count - 1].rule.stage }
  may_pass(book, trace.query_after(step_count), from, stage)
}

// Each step fires one of the book's rules, when it's that rule's turn.
pub spec fn is_kept(book: Rulebook, trace: Trace) -> Bool {
  every count, step in trace.steps {
    book.rules.has(step.rule)
      and may_reach(book, trace, count, step.rule.stage)
      and goes_first(book, step.rule, step.span, trace.query_after(count))
  }
}

// The trace has finished every stage before this one, and has begun none after it.
pub spec fn is_at(book: Rulebook, trace: Trace, stage: Int) -> Bool {
  is_kept(book, trace) and may_reach(book, trace, trace.steps.size, stage)
}
