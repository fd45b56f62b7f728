// Words the results for a terminal.
import unicode
import ./pipeline { Halt, Run }
import ./rules { Rule }
import ./traces { Trace }
import ./words { quoted }

// Shows every variant of one query, and what is searched for in the end.
pub fn of_run(run: Run) -> Text {
  if run.halt is some(halt) {
    return steps(halt.trace, indent: "") + "{why_halted(halt)}\n"
  }

  var text = ""
  for trace in run.traces() { text += steps(trace, indent: "") + "\n" }
  text + "Searched as {run.results.map(trace => quoted(trace.query())).join(" or ")}.\n"
}

// One line for the original query, and one for each step.
fn steps(trace: Trace, indent: Str) -> Text {
  var rows: List<List<Text>> = [["{indent}0.", quoted(trace.original)]]
  for index, step in trace.steps {
    found = trace.query_after(index)[step.span.start..step.span.end]
    cause = "line {step.rule.line}: {as_fired(step.rule, found, step.written)}"
    rows.push(["{indent}{index + 1}.", quoted(step.query), "word {step.span.start + 1}, {cause}"])
  }

  unicode.format_table(rows, [:right])
}

// Of a list of synonyms, this shows just the two that were swapped.
fn as_fired(rule: Rule, found: [Text], written: [Text]) -> Text {
  match rule.action {
    :ignore(_) => "ignore {found.join(" ")}"
    :rewrite(_, _) => "{found.join(" ")} => {written.join(" ")}"
    :synonyms(_) => "{found.join(" ")} <=> {written.join(" ")}"
  }
}

fn why_halted(halt: Halt) -> Text {
  match halt.reason {
    :repeats(since) => "Step {halt.trace.steps.size} is back at step {since}, so this never ends."
    :too_long => "Stopped: the query has gained more words than --max-growth allows."
    :too_many_steps => "Stopped: this stage needs more rewrites than --max-steps allows."
    :too_many_variants => "Stopped: this is one more variant than --max-variants allows."
  }
}
