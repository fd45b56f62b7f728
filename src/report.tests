// These tests read the printed report of a generated site, and judge it by the input files alone.
import random
import ./fixture
import ./model
import ./sites { Site, between }

fn number_in(text: Str) -> Int { text.trim().to_int() else panic("that's a number") }

test "every printed step can be replayed by hand, from the original query" (seed: u64) {
  site = sites.draw(seed)
  rules_text = model.rules_text(site.sections)
  var query = "", next_step = 0
  for line in site.report.lines() {
    if line.starts_with("  ") and line.ends_with(")") {
      query = between(line, "  ", " (")
      next_step = 0
    } else if line.contains(".  \"") {
      expect number_in(line.cut('.').0) == next_step
      if next_step > 0 { query = replayed(query, line, rules_text) }
      expect between(line, "\"", "\"") == query
      next_step += 1
    }
  }
}

// Does what a printed step says, having checked that the line which it cites allows that.
fn replayed(query: Str, step: Str, rules_text: Str) -> Text {
  (cited, list) =
    rules_text.lines()[number_in(between(step, "line ", ":")) - 1].cut_text(" [except ")
  action = between(step, ": ", "\n").trim_prefix("ignore ")
  (from, after_arrow) = action.cut_text(if cited.contains("<=>") { " <=> " } else { " => " })
  to = after_arrow else ""
  expect cited == action or cited == "{to} <=> {from}"

  before = query.words().list()
  start = number_in(between(step, "word ", ",")) - 1
  end = start + from.words().count()
  expect before[start..end].join(" ") == from
  if list is some(exceptions) {
    for first in 0..=start {
      for last in end..=before.size {
        expect not exceptions.trim_suffix("]").split_text(", ").has(before[first..last].join(" "))
      }
    }
  }

  (before[..start] + to.words().list() + before[end..]).join(" ")
}

// The ids in each headline of one kind.
fn Site.blamed(self, heading: Str) -> List<List<Text>> {
  @findings(heading).map(finding => finding.ids)
}

test "no finding is about two places that share a name" (seed: u64) {
  site = sites.draw(seed)
  for ids in site.blamed("COLLAPSE") + site.blamed("WRONG PLACE") {
    expect not site.are_namesakes(ids[0], ids[1])
  }
}

test "the places that collapse or are erased are just those that the model finds" (seed: u64) {
  site = sites.draw(seed)
  var pairs = List<List<Text>>()
  for row in site.rows {
    for other in site.rows {
      do_meet =
        site.searches(row.name).any(query => query != "" and site.searches(other.name).has(query))
      if do_meet and not site.are_namesakes(row.id, other.id) { pairs.push([row.id, other.id]) }
    }
  }

  reported = site.blamed("COLLAPSE")
  expect reported.all(pair => pairs.has(pair))
  expect Set.of(reported.flat_map(ids => ids)) == Set.of(pairs.flat_map(ids => ids))
  expect Set.of(site.blamed("ERASED").map(ids => ids[0]))
    == Set.of(site.rows.filter(row => site.searches(row.name).has("")).map(row => row.id))
}

test "a name that becomes one which only strangers have is sent to the wrong place" (seed: u64) {
  site = sites.draw(seed)
  for row in site.rows {
    for query in site.searches(row.name) {
      owners = site.rows.filter(other => model.spelled(other.name) == query).map(other => other.id)
      if owners.is_empty() or owners.any(id => site.are_namesakes(row.id, id)) { continue }
      expect site.blamed("WRONG PLACE").any(ids => ids[0] == row.id and owners.has(ids[1]))
    }
  }
}

test "every name that the model can't finish is shown in a loop or a runaway" (seed: u64) {
  site = sites.draw(seed)
  halts = site.report.split_text("\n\n")
    .filter(part => part.starts_with("LOOP") or part.starts_with("RUNAWAY"))
  for row in site.rows {
    expect halts.any(part => part.contains("\n  {model.spelled(row.name)} (destinations"))
      == (model.searched_as(site.sections, row.name) is none)
  }
}

fn Site.is_search_for(self, id: Str, example: sites.Example) -> Bool {
  @rows.any(row => {
    row.id == id
      and example.title.starts_with("{model.spelled(row.name)} (destinations")
      and @searches(row.name).has(example.ending)
  })
}

test "the printed steps of a collapse meet, and those of an erased name leave nothing" (seed: u64) {
  site = sites.draw(seed)
  for finding in site.findings("COLLAPSE") {
    for pair in finding.examples.chunks(2) {
      expect pair[0].ending == pair[1].ending and pair[0].ending != ""
      expect site.is_search_for(finding.ids[0], pair[0])
      expect site.is_search_for(finding.ids[1], pair[1])
    }
  }

  for finding in site.findings("ERASED") {
    for example in finding.examples {
      expect example.ending == "" and site.is_search_for(finding.ids[0], example)
    }
  }
}

// Takes each DEAD RULE headline at its word, and looks for steps that say otherwise.
fn expect_true_headlines(rules_text: Str) {
  headlines = of_findings(fixture.results_of(rules_text), is_brief: true)
    .lines()
    .filter(line => line.starts_with("DEAD RULE"))
    .map(line => Text(line))
  if headlines.is_empty() { return }

  book = rulebook.parse(rules_text)
  for query in model.every_query(max_words: 3) {
    for part in of_run(pipeline.run(book, words.split(query), model.limits)).split_text("\n\n") {
      printed = part.lines().filter(line => line.contains(".  \""))
      for headline in headlines {
        expect not does_the_impossible(printed, headline, rules_text)
        expect not keeps_what_is_removed(printed, headline)
      }
    }
  }
}

fn does_the_impossible(printed: [Str], headline: Str, rules_text: Str) -> Bool {
  line = number_in(between(headline, "line ", " "))
  var firings = printed.filter_map(step => step.cut_text("line {line}: ").1)
  if headline.contains("never fires") {
    // The steps of a repeat would look like those of its first copy, if it really has one.
    rule = between(headline, "(", ")")
    copies = rules_text.lines()[line - 1].split(',').filter(part => "ignore {part.trim()}" == rule)
    return if headline.contains("a repeat") { copies.size < 2 } else { firings.has(rule) }
  }

  if headline.contains("unless it has already changed the query") { firings.truncate(1) }
  firings.any(firing => firing.starts_with("{between(headline, "\"", "\"")} <=> "))
}

// Whether the query still has the words when the first rule below their remover fires.
fn keeps_what_is_removed(printed: [Str], headline: Str) -> Bool {
  remover = number_in(between(headline, "as line ", " "))
  removed = between(headline, "always removes \"", "\"")
  next = printed.find_where(
    step => step.contains("line") and number_in(between(step, "line ", ":")) > remover
  ) else return false
  " {between(printed[next - 1], "\"", "\"")} ".contains(" {removed} ")
}

test "no query of up to three words contradicts a DEAD RULE headline" (seed: u64) {
  var rng = random.new(seed)
  expect_true_headlines(model.rules_text(model.draw_sections(edit rng)))
}

// Few of those rules are dead, and here many are.
test "nor does one where the rules of a single stage need an ignored word" (seed: u64) {
  var rng = random.new(seed)
  lines = model.draw_sections(edit rng).flat_map(section => section.lines)
  stage = model.Section { kind: each(model.Kind.all), lines: lines.first_items(3) }
  expect_true_headlines("[ignore]\na\n{model.rules_text([stage])}")
}

test "nor does one where they need a word that's rewritten, with exceptions" (seed: u64) {
  var rng = random.new(seed)
  above = model.Line {
    number: 2,
    left: [:a],
    right: [:c],
    exceptions: model.draw_exceptions(edit rng),
  }

  lines = model.draw_sections(edit rng).flat_map(section => section.lines)
  stage = model.Section { kind: each(model.Kind.all), lines: lines.first_items(3) }
  expect_true_headlines(model.rules_text([model.Section { kind: :rewrite, lines: [above] }, stage]))
}

test "nor does one where several ignored phrases share a line" (seed: u64) {
  var rng = random.new(seed), rules_text = ""
  for _ in 0..=rng.below(2) {
    phrases = List.filled_by(4, _ => model.spelled(model.draw_words(edit rng)))
    rules_text += "[ignore]\n{phrases.join(", ")}\n"
  }

  expect_true_headlines(rules_text)
}
