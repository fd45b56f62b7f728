// Which phrases have been seen to set off which rules.
import ./pipeline { Run }
import ./traces { Trace }

// The first time that the rule fires in the trace, it replaces the phrase.
spec fn starts_from(trace: Trace, number: Size, phrase: [Text]) -> Bool {
  any count, step in trace.steps {
    step.rule.number == number
      and trace.query_after(count)[step.span.start..step.span.end] == phrase
      and every earlier in trace.steps[..count] { earlier.rule.number != number }
  }
}

// A run that's halted has still fired its rules.
pub spec fn sets_off(run: Run, number: Size, phrase: [Text]) -> Bool {
  (any trace in run.results { starts_from(trace, number, phrase) })
    or (any trace in run.dropped { starts_from(trace, number, phrase) })
    or (run.halt is some(halt) and starts_from(halt.trace, number, phrase))
}
