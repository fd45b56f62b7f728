// Words the results for a terminal.
import printf
import unicode
import ./checker { Results }
import ./findings { Culprits, DeadRule, Example, Problem }
import ./pipeline { Reason, Run }
import ./places { Place }
import ./rulebook { Rulebook }
import ./rules { Rule }
import ./traces { Trace }
import ./words { quoted }

// The report lists its findings in this order.
table Kind     | heading: Str   | one: Str       | many: Str {
  wrong_place  | "WRONG PLACE"  | "wrong place"  | "wrong places"
  collapse     | "COLLAPSE"     | "collapse"     | "collapses"
  erased       | "ERASED"       | "erased place" | "erased places"
  lost_place   | "LOST PLACE"   | "lost place"   | "lost places"
  endless_loop | "LOOP"         | "loop"         | "loops"
  runaway      | "RUNAWAY"      | "runaway"      | "runaways"
  cancellation | "CANCELLATION" | "cancellation" | "cancellations"
  dead_rule    | "DEAD RULE"    | "dead rule"    | "dead rules"
}

table kind_of(problem: Problem) -> Kind {
  :wrong_place(_)  => :wrong_place
  :collapse(_)     => :collapse
  :erased(_)       => :erased
  :lost_place(_)   => :lost_place
  :endless_loop(_) => :endless_loop
  :runaway(_)      => :runaway
  :cancellation(_) => :cancellation
  :dead_rule(_)    => :dead_rule
}

// A brief report shows only the first example of each finding, or the first pair of a collapse.
pub fn of_findings(results: Results, is_brief: Bool) -> Text {
  var text = ""
  for kind in Kind.all {
    for problem, examples in results.findings.examples {
      if kind_of(problem) != kind { continue }
      text += "{kind.heading}: {printf.replace_control_chars(headline(problem))}\n"
      fewest = if problem is :collapse(_) { 2 } else { 1 }
      shown = if is_brief { examples[..fewest] } else { examples[..] }
      for example in shown { text += of_example(example) }
      if shown.size < examples.size { text += "  and {examples.size - shown.size} more\n" }
      text += "\n"
    }
  }

  text
}

fn headline(problem: Problem) -> Text {
  match problem {
    :wrong_place(pair) => "asking for {label(pair.first)} leads to {label(pair.second)}"
    :collapse(pair) => "{label(pair.first)} and {label(pair.second)} become the same query"
    :erased(place) => "nothing is left of a name of {label(place)}"
    :lost_place(place) => "asking for {label(place)} no longer finds it"
    :endless_loop(culprits) => "a query goes around {lines_of(culprits)} forever"
    :runaway(culprits) => "a query is expanded past the limit by {lines_of(culprits)}"
    :cancellation(culprits) => "{lines_of(culprits)} change a query and then change it back"
    :dead_rule(dead) => why_dead(dead)
  }
}

fn why_dead(dead: DeadRule) -> Text {
  // One line may ignore a phrase twice, and then its first copy does fire.
  is_repeat = dead.blocker.line == dead.rule.line and dead.blocker.action == dead.rule.action
  var effect: Text = if is_repeat { "a repeat on " } else { "" }
  effect += "line {dead.rule.line} ({as_written(dead.rule)}) never "
  effect += if dead.rule.action is :synonyms(_) {
    "starts from {quoted(dead.phrase)} unless it has already changed the query"
  } else {
    "fires"
  }

  when = if dead.blocker.stage < dead.rule.stage { "in an earlier stage" } else { "first" }
  "{effect}, as line {dead.blocker.line} always removes {quoted(dead.blocker.inputs()[0])} {when}"
}

fn label(place: Place) -> Text { "{place.title} [{place.id}]" }

fn lines_of(culprits: Culprits) -> Text {
  var lines = culprits.map(rule => "{rule.line}")
  lines.dedup()
  last = lines.pop() else panic("some rule is to blame")
  if lines.is_empty() { "line {last}" } else { "lines {lines.join(", ")} and {last}" }
}

fn of_example(example: Example) -> Text {
  query = example.query
  var text =
    "  {printf.replace_control_chars(query.text)} ({query.source.name}, line {query.line})\n"
  text += steps(example.trace, indent: "    ")
  if example.halted is some(reason) { text += "    {why_halted(reason, example.trace)}\n" }
  text
}

pub fn of_firings(book: Rulebook, results: Results) -> Text {
  var rows: List<List<Text>> = [["Line", "Queries", "Rule"]]
  for rule in book.rules {
    rows.push(["{rule.line}", "{results.fired_on[rule.number]}", as_written(rule)])
  }

  unicode.format_table(rows, [:right, :right]) + "\n"
}

pub fn summary(results: Results) -> Text {
  names = results.name_count.with_noun("place name", "place names")
  samples = results.sample_count.with_noun("sample query", "sample queries")
  fired = results.fired_on.count(count => count > 0).with_commas()
  all_rules = results.fired_on.size.with_noun("rule", "rules")
  var totals = List<Text>()
  for kind in Kind.all {
    count = results.findings.examples.count((problem, _) => kind_of(problem) == kind)
    if count > 0 { totals.push(count.with_noun(kind.one, kind.many)) }
  }

  if totals.is_empty() { totals.push("no problems") }
  "Ran {names} and {samples}, which fired {fired} of {all_rules}.\nFound {totals.join(", ")}.\n"
}

// Shows every variant of one query, and what is searched for in the end.
pub fn of_run(run: Run) -> Text {
  if run.halt is some(halt) {
    return steps(halt.trace, indent: "") + "{why_halted(halt.reason, halt.trace)}\n"
  }

  var text = ""
  for trace in run.traces() { text += steps(trace, indent: "") + "\n" }
  text + "Searched as {run.results.map(trace => quoted(trace.query())).join(" or ")}.\n"
}

// One line for the original query, and one for each step.
fn steps(trace: Trace, indent: Str) -> Text {
  var rows: List<List<Text>> = [["{indent}0.", quoted(trace.original)]]
  for index, step in trace.steps {
    found = trace.query_after(index)[step.span.start..step.span.end]
    cause = "line {step.rule.line}: {as_fired(step.rule, found, step.written)}"
    rows.push(["{indent}{index + 1}.", quoted(step.query), "word {step.span.start + 1}, {cause}"])
  }

  unicode.format_table(rows, [:right])
}

fn as_written(rule: Rule) -> Text {
  match rule.action {
    :ignore(phrase) => "ignore {phrase.join(" ")}"
    :rewrite(from, to) => "{from.join(" ")} => {to.join(" ")}"
    :synonyms(phrases) => phrases.map(phrase => phrase.join(" ")).join(" <=> ")
  }
}

// Of a list of synonyms, this shows just the two that were swapped.
fn as_fired(rule: Rule, found: [Text], written: [Text]) -> Text {
  if rule.action is :synonyms(_) { return "{found.join(" ")} <=> {written.join(" ")}" }
  as_written(rule)
}

fn why_halted(reason: Reason, trace: Trace) -> Text {
  match reason {
    :repeats(since) => "Step {trace.steps.size} is back at step {since}, so this never ends."
    :too_long => "Stopped: the query has gained more words than --max-growth allows."
    :too_many_steps => "Stopped: this stage needs more rewrites than --max-steps allows."
    :too_many_variants => "Stopped: this is one more variant than --max-variants allows."
  }
}
