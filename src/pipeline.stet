// Runs a query through the stages, as the site's search would.
import ./order
import ./rulebook { Rulebook }
import ./rules { Rule }
import ./traces { Trace }
import ./words { Phrase, Span }

// Whether a set of rewrites ever ends can't be decided in general, so these define a runaway.
pub data Limits {
  max_growth: Int,    // words added to the original query
  max_steps: Int,     // rewrites of one query in one stage
  max_variants: Int,  // queries that synonyms make of one
}

pub type Reason =
  | repeats(since: Size)  // The query is again what it was after that many steps.
  | too_long
  | too_many_steps
  | too_many_variants

// Why a query never got through the stages, with the steps up to that point.
pub data Halt { reason: Reason, trace: Trace }

pub data Run {
  results: List<Trace>,       // The distinct queries that are searched for. A halt leaves none.
  dropped: List<Trace> = [],  // Variants that became the same as another, or that a halt cut off.
  halt: Halt? = none,
}

pub fn Run.traces(self) -> List<Trace> {
  var every_trace = @results + @dropped
  if @halt is some(halt) { every_trace.push(halt.trace) }
  every_trace
}

pub spec fn Run.starts_from(self, query: [Text]) -> Bool {
  all_start_from(@results, query)
    and all_start_from(@dropped, query)
    and if @halt is some(halt) { halt.is_true_of(query) }
}

// Every trace takes the stages in order, and each result has been through that many of them.
pub spec fn Run.is_in_order(self, book: Rulebook, stage_count: Int) -> Bool {
  all_at(book, @results, stage_count)
    and (every trace in @dropped { order.is_kept(book, trace) })
    and if @halt is some(halt) { order.is_kept(book, halt.trace) }
}

// A query either gets through within the limits, or is halted at one that it really meets.
pub spec fn Run.keeps_to(self, book: Rulebook, limits: Limits) -> Bool {
  if @halt is some(halt) {
    return @results.is_empty() and halt.meets(book, limits, @dropped.size)
  }

  1 <= @results.size <= max(limits.max_variants, 1) and all_fit(@results, limits)
}

pub fn run(book: Rulebook, query: [Text], limits: Limits) -> Run {
  claim result.starts_from(query) and result.is_in_order(book, book.stages.size)
  claim result.keeps_to(book, limits)

  run_first_stages(book, book.stages.size, query, limits)
}

pub fn run_first_stages(book: Rulebook, stage_count: Size, query: [Text], limits: Limits) -> Run {
  require stage_count <= book.stages.size
  claim result.starts_from(query)
  claim result.is_in_order(book, stage_count)
  claim result.keeps_to(book, limits)
  claim terminates

  var variants: List<Trace> = [Trace.new(query)], dropped = List<Trace>()
  for stage in 0..stage_count {
    // Every variant has finished the stages before this one.
    invariant all_at(book, variants, stage)
    invariant all_start_from(variants, query) and all_start_from(dropped, query)

    // No stage loses them all, or lets them past a limit.
    invariant 1 <= variants.size <= max(limits.max_variants, 1) and all_fit(variants, limits)

    run_stage(book, stage, edit variants, limits) catch halt {
      return Run { results: [], dropped: dropped + variants, halt }
    }

    if variants.size > 1 { variants = without_repeats(variants, edit dropped) }
  }

  Run { results: variants, dropped }
}

spec fn all_start_from(variants: [Trace], query: [Text]) -> Bool {
  every trace in variants { trace.original == query }
}

spec fn all_at(book: Rulebook, variants: [Trace], stage: Int) -> Bool {
  every trace in variants { order.is_at(book, trace, stage) }
}

spec fn Halt.is_true_of(self, query: [Text]) -> Bool {
  @trace.original == query
    and if @reason is :repeats(since) {
      since < @trace.steps.size and @trace.query_after(since) == @trace.query()
    }
}

spec fn all_differ(variants: [Trace]) -> Bool {
  every i, trace in variants {
    every earlier in variants[..i] { earlier.query() != trace.query() }
  }
}

spec fn all_fit(variants: [Trace], limits: Limits) -> Bool {
  every trace in variants { growth(trace) <= max(limits.max_growth, 0) }
}

spec fn growth(trace: Trace) -> Int { trace.query().size - trace.original.size }

spec fn Halt.meets(self, book: Rulebook, limits: Limits, other_variants: Int) -> Bool {
  match @reason {
    :repeats(_) => true
    :too_long => growth(@trace) > limits.max_growth
    :too_many_steps => any stage in 0..book.stages.size {
      book.stages[stage].kind is :rewrite
        and steps_in(@trace, stage) >= limits.max_steps
        and not order.may_pass(book, @trace.query(), stage, stage + 1)
    }
    :too_many_variants => other_variants >= limits.max_variants
  }
}

spec fn steps_in(trace: Trace, stage: Int) -> Int {
  trace.steps.count(step => step.rule.stage == stage)
}

fn run_stage(book: Rulebook, stage: Size, edit variants: List<Trace>, limits: Limits) {
  proved require all_at(book, variants, stage) and all_differ(variants)
  claim every query: Phrase {
    if all_start_from(old variants, query) { all_start_from(variants, query) }
  }

  claim every trace in variants { order.is_kept(book, trace) }
  claim if fails Halt(halt) {
    order.is_at(book, halt.trace, stage)
  } else {
    all_at(book, variants, stage + 1)
  }

  claim if fails Halt(halt) { halt.meets(book, limits, variants.size) }
  claim old variants.size <= variants.size <= max(limits.max_variants, old variants.size)
  claim if succeeds and all_fit(old variants, limits) { all_fit(variants, limits) }

  match book.stages[stage].kind {
    :ignore | :rewrite => for edit trace in variants { rewrite(book, stage, edit trace, limits) }
    :synonyms => expand(book, stage, edit variants, limits)
  }
}

// Fires the first rule that matches, over and over, until none does.
fn rewrite(book: Rulebook, stage: Size, edit trace: Trace, limits: Limits) {
  proved require book.stages.get(stage)?.kind != :synonyms and order.is_at(book, trace, stage)
  claim order.is_kept(book, trace)
  claim if fails Halt(halt) {
    order.is_at(book, halt.trace, stage)
  } else {
    order.is_at(book, trace, stage + 1)
  }

  claim trace.original == old trace.original
  claim if fails Halt(halt) {
    halt.reason is not :too_many_variants and halt.meets(book, limits, 0)
  }

  claim if succeeds { growth(trace) <= max(limits.max_growth, growth(old trace)) }
  claim if fails Halt(halt) { halt.is_true_of(old trace.original) }

  var seen_after = Map<Phrase, Size>()
  while first_match(book, stage, trace.query()) is some((rule, span)) {
    decreases if book.stages[stage].kind is :rewrite {
      max(limits.max_steps - seen_after.size, 0)
    } else {
      trace.query().size
    }

    invariant not seen_after.has(trace.query()) and seen_after.size <= steps_in(trace, stage)
    invariant order.is_at(book, trace, stage)
    invariant every query, count in seen_after {
      count < trace.steps.size and trace.query_after(count) == query
    }

    // Ignoring always ends, since each step removes a word.
    if book.stages[stage].kind is :rewrite and seen_after.size >= limits.max_steps {
      fail Halt { reason: :too_many_steps, trace }
    }

    seen_after[trace.query()] = trace.steps.size
    [written] = rule.replacements(trace.query()[span.start..span.end])
      else panic("a one-way rule has one replacement for the words that it matches")
    trace.fire(rule, span, written)
    if seen_after.get(trace.query()) is some(since) { fail Halt { reason: :repeats(since), trace } }
    check_growth(trace, limits)
  }
}

// The earliest rule in the stage that matches, and its leftmost match outside its exceptions.
fn first_match(book: Rulebook, stage: Size, query: [Text]) -> (Frozen<Rule>, Span)? {
  claim if result is some((rule, span)) {
    book.rules.has(rule)
      and rule.stage == stage
      and order.goes_first(book, rule, span, query)
      and span.start < span.end <= query.size
      and rule.has_input(query[span.start..span.end])
      and not rule.spares_spec(query, span)
  } else {
    order.may_pass(book, query, stage, stage + 1)
  }

  by_input = book.stages[stage].by_input
  candidates = by_input.matches(query).filter_map(span => {
    listed = by_input.get(query[span.start..span.end])
    (listed[try listed.find_where(rule => not rule.spares(query, span))], span)
  })

  candidates.min_by(((rule, span)) => (rule.number, span.start))
}

// Adds every query that swapping synonyms leads to. The search is breadth first, so each one is
// reached by as few swaps as it can be.
fn expand(book: Rulebook, stage: Size, edit variants: List<Trace>, limits: Limits) {
  proved require book.stages.get(stage)?.kind == :synonyms and all_at(book, variants, stage)
  proved require all_differ(variants)
  claim every query: Phrase {
    if all_start_from(old variants, query) { all_start_from(variants, query) }
  }

  claim old variants.size <= variants.size <= max(limits.max_variants, old variants.size)
  claim if fails Halt(halt) { halt.meets(book, limits, variants.size) }
  claim if succeeds and all_fit(old variants, limits) { all_fit(variants, limits) }
  claim all_at(book, variants, stage + 1)
  claim if fails Halt(halt) { order.is_at(book, halt.trace, stage) }

  by_input = book.stages[stage].by_input
  var known = Set<Phrase>(), next = 0
  for at, trace in variants {
    invariant known.size == at
      and every query in known { variants[..at].any(earlier => earlier.query() == query) }

    known.add(trace.query())
  }

  while next < variants.size {
    decreases max(limits.max_variants - known.size, 0) + variants.size - next
    invariant known.size == variants.size
    invariant all_at(book, variants, stage)

    parent = variants[next]
    next += 1
    for span in by_input.outermost_matches(parent.query()) {
      found = parent.query()[span.start..span.end]
      for rule in by_input.get(found) {
        for written in rule.replacements(found) {
          var trace = parent
          trace.fire(rule, span, written)
          if not known.add(trace.query()) { continue }
          check_growth(trace, limits)
          if known.size > limits.max_variants { fail Halt { reason: :too_many_variants, trace } }
          variants.push(trace)
        }
      }
    }
  }
}

fn check_growth(trace: Trace, limits: Limits) {
  if trace.query().size - trace.original.size > limits.max_growth {
    fail Halt { reason: :too_long, trace }
  }
}

fn without_repeats(variants: [Trace], edit dropped: List<Trace>) -> List<Trace> {
  claim min(variants.size, 1) <= result.size <= variants.size and all_differ(result)

  var known = Set<Phrase>(), kept = List<Trace>()
  for trace in variants {
    invariant all_differ(kept) and every earlier in kept { known.has(earlier.query()) }

    if known.add(trace.query()) { kept.push(trace) } else { dropped.push(trace) }
  }

  kept
}
