// The record of what happened to a query. A query can only be changed through its Trace, so the
// claims here hold for every step that the checker takes or shows.
import ./rules { Rule }
import ./words { Phrase, Span }

// One firing of a rule: it put `written` in place of the words in `span`, which left `query`.
pub data Step { rule: Frozen<Rule>, span: Span, written: Phrase, query: Phrase }

// A step replaces a run of whole words, in a way that its rule allows, and changes nothing else.
pub spec fn Step.follows(self, before: [Text]) -> Bool {
  @span.end <= before.size
    and @rule.allows(before[@span.start..@span.end], @written)
    and @query == before[..@span.start] + @written + before[@span.end..]
}

// The steps are shared, because synonyms make many traces that begin alike.
pub type Trace { pub readonly original: Phrase, pub readonly steps: List<Frozen<Step>> }
  // Each step starts from just what the one before it left, and the first from the original query.
  claim every i, step in @steps {
    step.follows(if i == 0 { @original } else { @steps[i - 1].query })
  }

  // A rule never fires inside one of its exceptions.
  claim every i, step in @steps {
    not step.rule.spares_spec(if i == 0 { @original } else { @steps[i - 1].query }, step.span)
  }

pub fn Trace.new(original: [Text]) -> Trace {
  claim result.original == original and result.steps.is_empty()

  Trace { original, steps: [] }
}

// The query as it stood after that many steps.
pub fn Trace.query_after(self, step_count: Size) -> [Text] {
  require step_count <= @steps.size

  if step_count == 0 { @original } else { @steps[step_count - 1].query }
}

pub fn Trace.query(self) -> [Text] { @query_after(@steps.size) }

pub fn Trace.fire(edit self, rule: Frozen<Rule>, span: Span, written: [Text]) {
  require span.end <= @query().size
  proved require rule.allows(@query()[span.start..span.end], written)
  proved require not rule.spares_spec(@query(), span)
  claim @original == old @original and @steps.size == (old @steps).size + 1
  claim every i, step in old @steps { @steps[i] == step }

  var query = copy @query()[..span.start]
  query.extend(written)
  query.extend(@query()[span.end..])
  @steps.push(Frozen.of(Step { rule, span, written, query }))
}

// Returns where the final query has what became of these words of the original, or none if they
// were all removed.
pub fn Trace.follow(self, original_span: Span) -> Span? {
  var span = original_span
  for step in @steps {
    growth = step.written.size - (step.span.end - step.span.start)
    if step.span.overlaps(span) {
      span = Span {
        start: min(span.start, step.span.start),
        end: max(span.end, step.span.end) + growth,
      }

      if span.start == span.end { return none }
    } else if step.span.end <= span.start {
      span = Span { start: span.start + growth, end: span.end + growth }
    }
  }

  span
}
