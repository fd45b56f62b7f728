// These tests read the printed report of a generated site, and judge it by the input files alone.
import random
import ./fixture
import ./model
import ./printed
import ./sites { Site }

test "every printed step can be replayed by hand, from the original query" (seed: u64) {
  site = sites.draw(seed)
  rules_text = model.rules_text(site.sections)
  for example in site.report.flat_map(finding => finding.examples) {
    var query = model.spelled(example.title.words)
    for number, step in example.steps {
      if number > 0 {
        query = replayed(query, step.cause else panic("the step cites a rule"), rules_text)
      }

      expect step.number == number and step.query == query
    }
  }
}

// Does what a printed step says, having checked that the line which it cites allows that.
fn replayed(query: Str, cause: printed.Cause, rules_text: Str) -> Text {
  (cited, list) = rules_text.lines()[cause.line - 1].cut_text(" [except ")
  action = cause.action.trim_prefix("ignore ")
  (from, after_arrow) = action.cut_text(if cited.contains("<=>") { " <=> " } else { " => " })
  to = after_arrow else ""
  expect cited == action or cited == "{to} <=> {from}"

  before = query.words().list()
  start = cause.word - 1
  end = start + from.words().count()
  expect before[start..end].join(" ") == from
  if list is some(exceptions) {
    for first in 0..=start {
      for last in end..=before.size {
        expect not exceptions.trim_suffix("]").split_text(", ").has(before[first..last].join(" "))
      }
    }
  }

  (before[..start] + to.words().list() + before[end..]).join(" ")
}

// The ids in each headline of one kind.
fn Site.blamed(self, heading: Str) -> List<List<Text>> {
  @findings(heading).map(finding => finding.ids)
}

test "no finding is about two places that share a name" (seed: u64) {
  site = sites.draw(seed)
  for ids in site.blamed("COLLAPSE") + site.blamed("WRONG PLACE") {
    expect not site.are_namesakes(ids[0], ids[1])
  }
}

test "the places that collapse or are erased are just those that the model finds" (seed: u64) {
  site = sites.draw(seed)
  var pairs = List<List<Text>>()
  for row in site.rows {
    for other in site.rows {
      do_meet =
        site.searches(row.name).any(query => query != "" and site.searches(other.name).has(query))
      if do_meet and not site.are_namesakes(row.id, other.id) { pairs.push([row.id, other.id]) }
    }
  }

  reported = site.blamed("COLLAPSE")
  expect reported.all(pair => pairs.has(pair))
  expect Set.of(reported.flat_map(ids => ids)) == Set.of(pairs.flat_map(ids => ids))
  expect Set.of(site.blamed("ERASED").map(ids => ids[0]))
    == Set.of(site.rows.filter(row => site.searches(row.name).has("")).map(row => row.id))
}

test "a name that becomes one which only strangers have is sent to the wrong place" (seed: u64) {
  site = sites.draw(seed)
  for row in site.rows {
    for query in site.searches(row.name) {
      owners = site.rows.filter(other => model.spelled(other.name) == query).map(other => other.id)
      if owners.is_empty() or owners.any(id => site.are_namesakes(row.id, id)) { continue }
      expect site.blamed("WRONG PLACE").any(ids => ids[0] == row.id and owners.has(ids[1]))
    }
  }
}

fn is_name(title: printed.Title, row: sites.Row) -> Bool {
  title.source is :destinations and title.words == row.name
}

test "every name that the model can't finish is shown in a loop or a runaway" (seed: u64) {
  site = sites.draw(seed)
  halted = (site.findings("LOOP") + site.findings("RUNAWAY")).flat_map(finding => finding.examples)
  for row in site.rows {
    expect halted.any(example => is_name(example.title, row))
      == (model.searched_as(site.sections, row.name) is none)
  }
}

fn Site.is_search_for(self, id: Str, example: printed.Example) -> Bool {
  @rows.any(row => {
    row.id == id and is_name(example.title, row) and @searches(row.name).has(example.ending())
  })
}

test "the printed steps of a collapse meet, and those of an erased name leave nothing" (seed: u64) {
  site = sites.draw(seed)
  for finding in site.findings("COLLAPSE") {
    for pair in finding.examples.chunks(2) {
      expect pair[0].ending() == pair[1].ending() and pair[0].ending() != ""
      expect site.is_search_for(finding.ids[0], pair[0])
      expect site.is_search_for(finding.ids[1], pair[1])
    }
  }

  for finding in site.findings("ERASED") {
    for example in finding.examples {
      expect example.ending() == "" and site.is_search_for(finding.ids[0], example)
    }
  }
}

// Takes each DEAD RULE headline at its word, and looks for steps that say otherwise.
fn expect_true_headlines(rules_text: Str) {
  headlines = printed.findings(of_findings(fixture.results_of(rules_text), is_brief: false))
    .filter(finding => finding.heading == "DEAD RULE")
    .map(finding => finding.dead_rule())
  if headlines.is_empty() { return }

  book = rulebook.parse(rules_text)
  for query in model.every_query(max_words: 3) {
    for trace in printed.traces(of_run(pipeline.run(book, words.split(query), model.limits))) {
      for dead in headlines {
        expect not does_the_impossible(trace, dead, rules_text)
        expect not keeps_what_is_removed(trace, dead)
      }
    }
  }
}

fn does_the_impossible(trace: [printed.Step], dead: printed.DeadRule, rules_text: Str) -> Bool {
  var firings = trace.filter_map(step => step.cause).filter(cause => cause.line == dead.line)
  if dead.phrase is some(phrase) {
    if dead.is_at_first { firings.truncate(1) }
    return firings.any(firing => firing.action.starts_with("{phrase} <=> "))
  }

  if not dead.is_repeat { return firings.any(firing => firing.action == dead.rule) }

  // The steps of a repeat would look like those of its first copy, if it really has one.
  phrases = rules_text.lines()[dead.line - 1].split(',').list()
  phrases.count(phrase => "ignore {phrase.trim()}" == dead.rule) < 2
}

// Whether the query still has the words when the first rule below their remover fires.
fn keeps_what_is_removed(trace: [printed.Step], dead: printed.DeadRule) -> Bool {
  next = trace.find_where(step => step.cause is some(cause) and cause.line > dead.remover)
    else return false
  " {trace[next - 1].query} ".contains(" {dead.removed} ")
}

test "no query of up to three words contradicts a DEAD RULE headline" (seed: u64) {
  var rng = random.new(seed)
  expect_true_headlines(model.rules_text(model.draw_sections(edit rng)))
}

// Few rules that are drawn at random are dead, and here many are.
test "DEAD RULE headlines are true where the rules of one stage need an ignored word" (seed: u64) {
  var rng = random.new(seed)
  lines = model.draw_sections(edit rng).flat_map(section => section.lines)
  stage = model.Section { kind: each(model.Kind.all), lines: lines.first_items(3) }
  expect_true_headlines("[ignore]\na\n{model.rules_text([stage])}")
}

test "DEAD RULE headlines are true below a rewrite that has exceptions" (seed: u64) {
  var rng = random.new(seed)
  gate = model.gate(to: :c, exceptions: model.draw_exceptions(edit rng))
  lines = model.draw_sections(edit rng).flat_map(section => section.lines)
  stage = model.Section { kind: each(model.Kind.all), lines: lines.first_items(3) }
  expect_true_headlines(model.rules_text([gate, stage]))
}

test "DEAD RULE headlines are true where several ignored phrases share a line" (seed: u64) {
  var rng = random.new(seed), rules_text = ""
  for _ in 0..=rng.below(2) {
    phrases = List.filled_by(4, _ => model.spelled(model.draw_words(edit rng)))
    rules_text += "[ignore]\n{phrases.join(", ")}\n"
  }

  expect_true_headlines(rules_text)
}
