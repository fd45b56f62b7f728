// Works forward through the stages, to find phrases that have been removed and can't be back yet.
// This settles what a search back from one rule can't, where many rules both need a phrase and
// write it, as `hotel ritz => ritz hotel` does.
part of dead_rules

// No query has any of the phrases at any time during the stage.
type Absent { book: read Rulebook, stage: Size = 0, phrases: Set<Phrase> = Set() }
  claim are_absent(@book, @stage, @phrases)

spec fn are_absent(book: Rulebook, stage: Int, phrases: Set<Phrase>) -> Bool {
  every trace: Trace {
    every count in 0..=trace.steps.size {
      if order.is_kept(book, trace) and order.may_reach(book, trace, count, stage) {
        not has_any(trace.query_after(count), phrases)
      }
    }
  }
}

spec fn has_any(query: [Text], phrases: Set<Phrase>) -> Bool {
  any phrase in phrases { occurs(query, phrase) }
}

fn contains_any(query: [Text], phrases: Set<Phrase>) -> Bool {
  claim if result { has_any(query, phrases) }

  for start in 0..query.size {
    for end in start + 1..=query.size {
      if phrases.has(query[start..end]) { return true }
    }
  }

  false
}

fn Absent.enter_next_stage(edit self) {
  claim @stage == old @stage + 1 and identical(@book, old @book)

  var phrases = copy @phrases
  for rule in @book.rules {
    invariant every phrase in phrases { @phrases.has(phrase) or removes(@book, @stage, phrase) }

    // A rewrite with exceptions lets its left side through inside them, so that isn't absent.
    if rule.stage == @stage and rule.action is :ignore(input) | :rewrite(input, _, []) {
      phrases.add(input)
    }
  }

  still_absent = never_written(phrases, @book.rules.filter(rule => rule.stage == @stage + 1))
  proof stay_absent(@book, @stage, @phrases, still_absent)
  @phrases = still_absent
  @stage += 1
}

// Drops the phrases that the rules may write. That can wake more rules, so it's repeated.
fn never_written(take phrases: Set<Phrase>, stage_rules: [Frozen<Rule>]) -> Set<Phrase> {
  claim every phrase in result { (old phrases).has(phrase) }
  claim every rule in stage_rules { keeps_out(rule, result) }

  loop {
    decreases phrases.size

    outputs = possible_outputs(stage_rules, phrases)
    written = Set.of(outputs.flat_map(output => output))
    closes_gaps = outputs.any(output => output.is_empty())
    count = phrases.size
    phrases.retain(phrase => {
      not (closes_gaps and phrase.size > 1) and not phrase.any(word => written.has(word))
    })

    prove every output in outputs {
      every phrase in phrases { not may_make(output, phrase) }
    }

    if phrases.size == count { return phrases }
  }
}

// What the rules can write while no query has any of the phrases.
fn possible_outputs(stage_rules: [Frozen<Rule>], absent: Set<Phrase>) -> List<Phrase> {
  claim every rule in stage_rules { needs_any(rule, absent) or lists_outputs(result, rule) }

  var outputs = List<Phrase>()
  for rule in stage_rules {
    if not rule.inputs().all(input => contains_any(input, absent)) { outputs += rule.outputs() }
  }

  outputs
}
