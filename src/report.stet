// Words the results for a terminal.
import printf
import unicode
import ./checker { Results }
import ./comparison { Comparison }
import ./findings { Case, Culprits, DeadRule, Example, Problem }
import ./pipeline { Reason, Run }
import ./places { Place }
import ./rulebook { Rulebook }
import ./rules { Rule }
import ./runs { Fate }
import ./traces { Trace }
import ./words { quoted }

// The report lists its findings in this order.
table Kind     | heading: Str   | one: Str       | many: Str {
  wrong_place  | "WRONG PLACE"  | "wrong place"  | "wrong places"
  collapse     | "COLLAPSE"     | "collapse"     | "collapses"
  erased       | "ERASED"       | "erased place" | "erased places"
  lost_place   | "LOST PLACE"   | "lost place"   | "lost places"
  endless_loop | "LOOP"         | "loop"         | "loops"
  runaway      | "RUNAWAY"      | "runaway"      | "runaways"
  cancellation | "CANCELLATION" | "cancellation" | "cancellations"
  dead_rule    | "DEAD RULE"    | "dead rule"    | "dead rules"
}

table kind_of(problem: Problem) -> Kind {
  :wrong_place(_)  => :wrong_place
  :collapse(_)     => :collapse
  :erased(_)       => :erased
  :lost_place(_)   => :lost_place
  :endless_loop(_) => :endless_loop
  :runaway(_)      => :runaway
  :cancellation(_) => :cancellation
  :dead_rule(_)    => :dead_rule
}

pub fn of_findings(results: Results, is_brief: Bool) -> Text {
  var text = ""
  for kind in Kind.all {
    for problem, cases in results.findings.cases {
      if kind_of(problem) == kind { text += of_finding(problem, cases, is_brief, of_example) }
    }
  }

  text
}

fn of_finding(problem: Problem, cases: [Case], is_brief: Bool, show: fn(Example) -> Text) -> Text {
  var text = title(problem)
  shown = if is_brief { cases[..1] } else { cases }
  for case in shown {
    for example in case.examples() { text += show(example) }
  }

  left_out = cases[shown.size..].sum(case => case.size())
  if left_out > 0 { text += "  and {left_out} more\n" }
  text + "\n"
}

fn title(problem: Problem) -> Text {
  "{kind_of(problem).heading}: {printf.replace_control_chars(headline(problem))}\n"
}

fn headline(problem: Problem) -> Text {
  match problem {
    :wrong_place(pair) => "asking for {label(pair.first)} leads to {label(pair.second)}"
    :collapse(pair) => "{label(pair.first)} and {label(pair.second)} become the same query"
    :erased(place) => "nothing is left of a name of {label(place)}"
    :lost_place(place) => "asking for {label(place)} no longer finds it"
    :endless_loop(culprits) => "a query goes around {lines_of(culprits)} forever"
    :runaway(culprits) => "a query is expanded past the limit by {lines_of(culprits)}"
    :cancellation(culprits) => "{lines_of(culprits)} change a query and then change it back"
    :dead_rule(dead) => why_dead(dead)
  }
}

fn why_dead(dead: DeadRule) -> Text {
  // One line may ignore a phrase twice, and then its first copy does fire.
  is_repeat = dead.blocker.line == dead.rule.line and dead.blocker.action == dead.rule.action
  var effect: Text = if is_repeat { "a repeat on " } else { "" }
  effect += "line {dead.rule.line} ({as_written(dead.rule)}) never "
  effect += if dead.rule.action is :synonyms(_) {
    "starts from {quoted(dead.phrase)} unless it has already changed the query"
  } else {
    "fires"
  }

  // A blocker with exceptions lets its own words past, though never in this phrase.
  removed = if dead.blocker.exceptions().is_empty() {
    dead.blocker.inputs()[0]
  } else {
    dead.phrase
  }

  when = if dead.blocker.stage < dead.rule.stage { "in an earlier stage" } else { "first" }
  "{effect}, as line {dead.blocker.line} always removes {quoted(removed)} {when}"
}

fn label(place: Place) -> Text { "{place.title} [{place.id}]" }

fn lines_of(culprits: Culprits) -> Text {
  var lines = culprits.map(rule => "{rule.line}")
  lines.dedup()
  last = lines.pop() else panic("some rule is to blame")
  if lines.is_empty() { "line {last}" } else { "lines {lines.join(", ")} and {last}" }
}

fn of_example(example: Example) -> Text {
  query = example.query
  var text =
    "  {printf.replace_control_chars(query.text)} ({query.source.name}, line {query.line})\n"
  text += steps(example.trace, indent: "    ")
  if example.halted is some(reason) { text += "    {why_halted(reason, example.trace)}\n" }
  text
}

pub fn of_firings(book: Rulebook, results: Results) -> Text {
  var rows: List<List<Text>> = [["Line", "Queries", "Rule"]]
  for rule in book.rules {
    rows.push(["{rule.line}", "{results.fired_on[rule.number]}", as_written(rule)])
  }

  unicode.format_table(rows, [:right, :right]) + "\n"
}

pub fn summary(results: Results) -> Text {
  fired = results.fired_on.count(count => count > 0).with_commas()
  all_rules = results.fired_on.size.with_noun("rule", "rules")
  found = totals(results.findings.cases.map((problem, _) => kind_of(problem))) else "no problems"
  ran = queries_run(results.name_count, results.sample_count)
  "Ran {ran}, which fired {fired} of {all_rules}.\nFound {found}.\n"
}

fn queries_run(name_count: Size, sample_count: Size) -> Text {
  names = name_count.with_noun("place name", "place names")
  "{names} and {sample_count.with_noun("sample query", "sample queries")}"
}

// Says how many there are of each kind, unless there are none at all.
fn totals(kinds: [Kind]) -> Text? {
  var parts = List<Text>()
  for kind in Kind.all {
    count = kinds.count(other => other == kind)
    if count > 0 { parts.push(count.with_noun(kind.one, kind.many)) }
  }

  if parts.is_empty() { none } else { parts.join(", ") }
}

pub fn of_comparison(change: Comparison, is_brief: Bool) -> Text {
  var text = ""
  for harm in change.harms.sorted_by(harm => Int(kind_of(harm.problem))) {
    text += if harm.is_new { "NEW " } else { "WORSE " }
    text += of_finding(harm.problem, harm.cases, is_brief, example => {
      before = change.earlier.runs.fate(example.query.words)
      "{of_example(example)}    Before: {of_fate(before)}.\n"
    })
  }

  for suspect in change.suspects {
    text += "Line {suspect.rule.line} ({as_written(suspect.rule)}) is new, "
    text += "and fires in {suspect.count.with_noun("finding", "findings")} above.\n"
  }

  if not change.suspects.is_empty() { text += "\n" }
  if not change.fixed.is_empty() {
    text += "Fixed, with the old line numbers:\n"
    for problem in change.fixed.sorted_by(problem => Int(kind_of(problem))) {
      text += "  {title(problem)}"
    }

    text += "\n"
  }

  changed = change.changed_count.with_commas()
  ran = queries_run(change.name_count, change.sample_count)
  text += "Ran {ran}, and the searches changed for {changed}.\n"
  text += "New or worse: {totals(change.harms.map(harm => kind_of(harm.problem))) else "nothing"}.\n"
  text += "Fixed: {totals(change.fixed.map(kind_of)) else "nothing"}.\n"
  text + "Not fixed: {totals(change.not_fixed.map(kind_of)) else "nothing"}.\n"
}

fn of_fate(fate: Fate) -> Text {
  match fate.halted {
    none => "searched as {fate.searches.map(search => quoted(search)).join(" or ")}"
    some(:repeats(_)) => "looped"
    some(:too_long | :too_many_steps | :too_many_variants) => "ran away"
  }
}

// Shows every variant of one query, and what is searched for in the end.
pub fn of_run(run: Run) -> Text {
  if run.halt is some(halt) {
    return steps(halt.trace, indent: "") + "{why_halted(halt.reason, halt.trace)}\n"
  }

  var text = ""
  for trace in run.traces() { text += steps(trace, indent: "") + "\n" }
  text + "Searched as {run.results.map(trace => quoted(trace.query())).join(" or ")}.\n"
}

// One line for the original query, and one for each step.
fn steps(trace: Trace, indent: Str) -> Text {
  var rows: List<List<Text>> = [["{indent}0.", quoted(trace.original)]]
  for index, step in trace.steps {
    found = trace.query_after(index)[step.span.start..step.span.end]
    cause = "line {step.rule.line}: {as_fired(step.rule, found, step.written)}"
    rows.push(["{indent}{index + 1}.", quoted(step.query), "word {step.span.start + 1}, {cause}"])
  }

  unicode.format_table(rows, [:right])
}

fn as_written(rule: Rule) -> Text {
  match rule.action {
    :ignore(phrase) => "ignore {phrase.join(" ")}"
    :rewrite(from, to, _) => "{from.join(" ")} => {to.join(" ")}"
    :synonyms(phrases) => phrases.map(phrase => phrase.join(" ")).join(" <=> ")
  }
}

// Of a list of synonyms, this shows just the two that were swapped.
fn as_fired(rule: Rule, found: [Text], written: [Text]) -> Text {
  if rule.action is :synonyms(_) { return "{found.join(" ")} <=> {written.join(" ")}" }
  as_written(rule)
}

fn why_halted(reason: Reason, trace: Trace) -> Text {
  match reason {
    :repeats(since) => "Step {trace.steps.size} is back at step {since}, so this never ends."
    :too_long => "Stopped: the query has gained more words than --max-growth allows."
    :too_many_steps => "Stopped: this stage needs more rewrites than --max-steps allows."
    :too_many_variants => "Stopped: this is one more variant than --max-variants allows."
  }
}
