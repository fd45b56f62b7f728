// These tests read the printed report of a generated site, and judge it by the input files alone.
import random
import ./fixture
import ./model

data Row { id: Text, name: model.Words }
data Site { sections: List<model.Section>, rows: List<Row>, report: Text }

fn draw_site(seed: u64) -> Site {
  var rng = random.new(seed), rows = List<Row>(), samples = ""
  sections = model.draw_sections(edit rng)
  for _ in 0..6 {
    id = "p{rng.below(5)}"
    rows.push(Row { id, name: model.draw_words(edit rng) })
    samples += model.spelled(model.draw_words(edit rng))
    samples += if rng.below(3) == 0 { " => {id}\n" } else { "\n" }
  }

  listed = rows.map(row => "{row.id},{model.spelled(row.name)}").join("\n")
  results = fixture.results_of(model.rules_text(sections), listed, samples)
  Site { sections, rows, report: of_findings(results, is_brief: false) }
}

fn between(text: Str, opening: Str, closing: Str) -> Text {
  rest = text.cut_text(opening).1 else panic("the line has that part")
  rest.cut_text(closing).0
}

fn number_in(text: Str) -> Int { text.trim().to_int() else panic("that's a number") }

test "every printed step can be replayed by hand, from the original query" (seed: u64) {
  site = draw_site(seed)
  rules_text = model.rules_text(site.sections)
  var query = "", next_step = 0
  for line in site.report.lines() {
    if line.starts_with("  ") and line.ends_with(")") {
      query = between(line, "  ", " (")
      next_step = 0
    } else if line.contains(".  \"") {
      expect number_in(line.cut('.').0) == next_step
      if next_step > 0 { query = replayed(query, line, rules_text) }
      expect between(line, "\"", "\"") == query
      next_step += 1
    }
  }
}

// Does what a printed step says, having checked that the line which it cites allows that.
fn replayed(query: Str, step: Str, rules_text: Str) -> Text {
  cited = rules_text.lines()[number_in(between(step, "line ", ":")) - 1]
  action = between(step, ": ", "\n").trim_prefix("ignore ")
  (from, after_arrow) = action.cut_text(if cited.contains("<=>") { " <=> " } else { " => " })
  to = after_arrow else ""
  expect cited == action or cited == "{to} <=> {from}"

  before = query.words().list()
  start = number_in(between(step, "word ", ",")) - 1
  end = start + from.words().count()
  expect before[start..end].join(" ") == from
  (before[..start] + to.words().list() + before[end..]).join(" ")
}

// The ids in each headline of one kind.
fn Site.blamed(self, heading: Str) -> List<List<Text>> {
  @report.lines()
    .filter(line => line.starts_with(heading))
    .map(
      line => line.words()
        .filter(word => word.starts_with("["))
        .map(word => between(word, "[", "]"))
    )
}

fn Site.are_namesakes(self, id: Str, other_id: Str) -> Bool {
  @rows.any(
    row => row.id == id and @rows.any(other => other.id == other_id and other.name == row.name)
  )
}

fn Site.searches(self, row: Row) -> List<Text> { model.searched_as(@sections, row.name) else [] }

test "no finding is about two places that share a name" (seed: u64) {
  site = draw_site(seed)
  for ids in site.blamed("COLLAPSE") + site.blamed("WRONG PLACE") {
    expect not site.are_namesakes(ids[0], ids[1])
  }
}

test "the places that collapse or are erased are just those that the model finds" (seed: u64) {
  site = draw_site(seed)
  var pairs = List<List<Text>>()
  for row in site.rows {
    for other in site.rows {
      do_meet = site.searches(row).any(query => query != "" and site.searches(other).has(query))
      if do_meet and not site.are_namesakes(row.id, other.id) { pairs.push([row.id, other.id]) }
    }
  }

  reported = site.blamed("COLLAPSE")
  expect reported.all(pair => pairs.has(pair))
  expect Set.of(reported.flat_map(ids => ids)) == Set.of(pairs.flat_map(ids => ids))
  expect Set.of(site.blamed("ERASED").map(ids => ids[0]))
    == Set.of(site.rows.filter(row => site.searches(row).has("")).map(row => row.id))
}

test "a name that becomes one which only strangers have is sent to the wrong place" (seed: u64) {
  site = draw_site(seed)
  for row in site.rows {
    for query in site.searches(row) {
      owners = site.rows.filter(other => model.spelled(other.name) == query).map(other => other.id)
      if owners.is_empty() or owners.any(id => site.are_namesakes(row.id, id)) { continue }
      expect site.blamed("WRONG PLACE").any(ids => ids[0] == row.id and owners.has(ids[1]))
    }
  }
}

test "every name that the model can't finish is shown in a loop or a runaway" (seed: u64) {
  site = draw_site(seed)
  halts = site.report.split_text("\n\n")
    .filter(part => part.starts_with("LOOP") or part.starts_with("RUNAWAY"))
  for row in site.rows {
    expect halts.any(part => part.contains("\n  {model.spelled(row.name)} (destinations"))
      == (model.searched_as(site.sections, row.name) is none)
  }
}
