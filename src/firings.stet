// Which phrases have been seen to set off which rules.
import ./pipeline { Run }
import ./traces { Trace }
import ./words { Phrase }

// The first time that the rule fires in the trace, it replaces the phrase.
spec fn starts_from(trace: Trace, number: Size, phrase: [Text]) -> Bool {
  any count, step in trace.steps {
    step.rule.number == number
      and trace.query_after(count)[step.span.start..step.span.end] == phrase
      and every earlier in trace.steps[..count] { earlier.rule.number != number }
  }
}

// A run that's halted has still fired its rules.
pub spec fn sets_off(run: Run, number: Size, phrase: [Text]) -> Bool {
  (any trace in run.results { starts_from(trace, number, phrase) })
    or (any trace in run.dropped { starts_from(trace, number, phrase) })
    or (run.halt is some(halt) and starts_from(halt.trace, number, phrase))
}

// The phrases are listed under each rule's number.
pub type Firings { phrases: Map<Size, Set<Phrase>> }

pub fn Firings.new() -> Firings { Firings { phrases: Map() } }

pub fn Firings.has(self, number: Size, phrase: [Text]) -> Bool {
  @phrases.get(number) is some(seen) and seen.has(phrase)
}

pub fn Firings.add(edit self, run: Run) {
  claim every number: Size {
    every phrase: Phrase {
      if @has(number, phrase) {
        (old self).has(number, phrase) or sets_off(run, number, phrase)
      }
    }
  }

  for trace in run.results { @add_trace(trace) }
  for trace in run.dropped { @add_trace(trace) }
  if run.halt is some(halt) { @add_trace(halt.trace) }
}

fn Firings.add_trace(edit self, trace: Trace) {
  claim every number: Size {
    every phrase: Phrase {
      if @has(number, phrase) {
        (old self).has(number, phrase) or starts_from(trace, number, phrase)
      }
    }
  }

  for count, step in trace.steps {
    number = step.rule.number
    phrase = trace.query_after(count)[step.span.start..step.span.end]
    if @has(number, phrase) or trace.steps[..count].any(earlier => earlier.rule.number == number) {
      continue
    }

    @phrases.get_or_insert(number, Set()).add(phrase)
  }
}
