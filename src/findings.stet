// What a check can find, and the steps that show it.
import ./pipeline
import ./places { Place, Strangers }
import ./queries { Query }
import ./rules { Rule }
import ./traces { Step, Trace }
import ./words { Phrase }

// Distinct rules, in the order that they're written.
pub type Culprits = List<Frozen<Rule>>

pub type Problem =
  | wrong_place(Strangers)  // A traveler who asks for the first is sent to the second.
  | collapse(Strangers)
  | erased(Frozen<Place>)
  | lost_place(Frozen<Place>)  // A sample names it, and is searched for without it.
  | endless_loop(Culprits)
  | runaway(Culprits)
  | cancellation(Culprits)  // A later stage undoes an earlier one.
  | dead_rule(DeadRule)

// Because of `blocker`, `phrase` never sets off `rule` unless that has already changed the query.
// Only a synonym can have done so, by another of its phrases.
pub data DeadRule { rule: Frozen<Rule>, phrase: Phrase, blocker: Frozen<Rule> }

pub type Example {
  pub readonly query: Query,
  pub readonly trace: Trace,
  pub readonly halted: pipeline.Reason?,
}
  // The steps start from the query that they're shown under.
  claim @trace.original == @query.words

pub fn Example.new(
  take query: Query,
  take trace: Trace,
  halted: pipeline.Reason? = none,
) -> Example {
  proved require trace.original == query.words

  Example { query, trace, halted }
}

// One query that suffers from a problem, or for a collapse, a name of each of its two places. The
// pair is boxed so that a single case, of which there may be millions, takes no extra room.
pub type Case = single(Example) | pair(Frozen<Example>, Frozen<Example>)

pub fn Case.examples(self) -> List<read Example> {
  claim every query: Query { @has(query) == result.any(example => example.query == query) }

  match self {
    :single(example) => [example]
    :pair(first, second) => [first.value, second.value]
  }
}

pub fn Case.size(self) -> Size {
  if self is :pair(_, _) { 2 } else { 1 }
}

pub spec fn Case.has(self, query: Query) -> Bool {
  match self {
    :single(example) => example.query == query
    :pair(first, second) => first.query == query or second.query == query
  }
}

// Whether the case's own steps do the harm that the problem names.
pub spec fn Case.shows(self, problem: Problem) -> Bool {
  match problem {
    // Where it ends up depends on other names' runs too, so wrong_places.find claims that.
    :wrong_place(pair) => self is :single(example)
      and example.query.may_ask_for(pair.first)
      and example.trace.query() != example.trace.original
    :collapse(pair) => self is :pair(first, second) and show_collapse(first, second, pair)
    :erased(place) => self is :single(example)
      and place.names.has(example.trace.original)
      and example.trace.query().is_empty()
    // That no search keeps it depends on those runs too, so lost_places.find claims that.
    :lost_place(place) => self is :single(example) and example.query.may_ask_for(place)
    :endless_loop(culprits) => self is :single(example)
      and example.halted is some(:repeats(since))
      and comes_back(example.trace, since, example.trace.steps.size, culprits)
    :runaway(culprits) => self is :single(example)
      and example.halted is some(:too_long | :too_many_steps | :too_many_variants)
      and not culprits.is_empty()
      and all_fired(culprits, example.trace.steps)
    :cancellation(culprits) => self is :single(example) and cancels(example.trace, culprits)
    :dead_rule(dead) => self is :single(example)
      and example.trace.original == dead.phrase
      and dead.rule.has_input(dead.phrase)
      and blocks(dead.blocker, dead.rule, dead.phrase)
  }
}

pub spec fn all_fired(culprits: Culprits, steps: [Frozen<Step>]) -> Bool {
  every rule in culprits {
    any step in steps { step.rule == rule }
  }
}

pub spec fn are_rules_of(culprits: Culprits, steps: [Frozen<Step>]) -> Bool {
  all_fired(culprits, steps) and every step in steps { culprits.has(step.rule) }
}

// After `count` steps the query is again what it was after `since`, by the work of just these
// rules.
pub spec fn comes_back(trace: Trace, since: Int, count: Int, culprits: Culprits) -> Bool {
  0 <= since < count <= trace.steps.size
    and trace.query_after(since) == trace.query_after(count)
    and are_rules_of(culprits, trace.steps[since..count])
}

pub spec fn cancels(trace: Trace, culprits: Culprits) -> Bool {
  any count in 0..=trace.steps.size {
    any since in 0..count { comes_back(trace, since, count, culprits) }
  }
}

// The blocker takes some of the phrase's words, and has its turn before the rule does.
pub spec fn blocks(blocker: Rule, rule: Rule, phrase: [Text]) -> Bool {
  blocker.takes_part_of(phrase) and (blocker.stage, blocker.number) < (rule.stage, rule.number)
}

// A name of each place ends as one query, which still has words.
pub spec fn show_collapse(first: Example, second: Example, pair: Strangers) -> Bool {
  pair.first.names.has(first.trace.original)
    and pair.second.names.has(second.trace.original)
    and first.trace.query() == second.trace.query()
    and not first.trace.query().is_empty()
}

// Many queries may suffer from one problem.
pub type Findings { pub readonly cases: Map<Problem, List<Case>> }
  // No problem is reported without its steps.
  claim every _, shown in @cases { not shown.is_empty() }

  // Those steps show the harm that it names.
  claim every problem, shown in @cases {
    every case in shown { case.shows(problem) }
  }

pub spec fn Findings.lists(self, problem: Problem, query: Query) -> Bool {
  @cases.get(problem) is some(shown) and any case in shown { case.has(query) }
}

// The query is shown under a loop or a runaway.
pub spec fn Findings.has_halted(self, query: Query) -> Bool {
  any problem, shown in @cases {
    problem is :endless_loop(_) | :runaway(_) and any case in shown { case.has(query) }
  }
}

pub spec fn Findings.keeps_halts_of(self, earlier: Findings) -> Bool {
  every query: Query {
    if earlier.has_halted(query) { @has_halted(query) }
  }
}

pub fn Findings.new() -> Findings { Findings { cases: Map() } }

// A phrase from a rule is only shown for a problem that has no example yet.
pub fn Findings.add(edit self, problem: Problem, take example: Example) {
  proved require Case.single(example).shows(problem)
  claim @keeps_halts_of(old self)
  claim if problem is :endless_loop(_) | :runaway(_) and (old example).query.source is not :rules {
    @has_halted((old example).query)
  }

  claim (old example).query.source is :rules or @lists(problem, (old example).query)
  claim every other: Problem {
    every query: Query {
      if (old self).lists(other, query) { @lists(other, query) }
    }
  }

  if example.query.source is :rules and @cases.has(problem) { return }
  @cases.get_or_insert(problem, []).push(:single(example))
}

pub fn Findings.add_collapse(
  edit self,
  pair: Strangers,
  take first: Example,
  take second: Example,
) {
  proved require show_collapse(first, second, pair)
  claim @keeps_halts_of(old self)

  @cases.get_or_insert(:collapse(pair), []).push(:pair(Frozen.of(first), Frozen.of(second)))
}
