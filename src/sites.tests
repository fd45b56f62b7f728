// A generated site, and its printed report read back as data.
import random
import ./fixture
import ./model
import ./printed { Finding, Title }
import ./report

pub data Row { id: Text, name: model.Words }

// A place name, a sample or a phrase of the rules.
pub data Query { words: List<model.Word>, source: printed.Source, line: Int, meant: Text? = none }

pub fn Query.title(self) -> Title { Title { words: @words, source: @source, line: @line } }

// `samples` is the text of that file.
pub data Site {
  sections: List<model.Section>,
  rows: List<Row>,
  samples: Text,
  queries: List<Query>,
  report: List<Finding> = [],
}

pub fn draw(seed: u64) -> Site {
  var rng = random.new(seed), rows = List<Row>(), queries = List<Query>(), samples = ""
  sections = model.draw_sections(edit rng)
  for line in 2..=7 {
    name = model.draw_words(edit rng)
    if not rows.any(row => row.name == name) {
      queries.push(Query { words: name, source: :destinations, line })
    }

    rows.push(Row { id: "p{rng.below(5)}", name })
  }

  for line in 1..=12 {
    var words: List<model.Word> = model.draw_words(edit rng)
    if line > 6 { words += model.draw_words(edit rng) }  // These often name two places.
    meant: Text? = if rng.below(3) == 0 { rows[rng.below(rows.size)].id } else { none }
    queries.push(Query { words, source: :samples, line, meant })
    samples += model.spelled(words)
    samples += if meant is some(id) { " => {id}\n" } else { "\n" }
  }

  Site { sections, rows, samples, queries }.checked()
}

// The directory without its header.
pub fn Site.listed(self) -> Text {
  @rows.map(row => "{row.id},{model.spelled(row.name)}").join("\n")
}

fn Site.checked(self) -> Site {
  results = fixture.results_of(model.rules_text(@sections), @listed(), @samples)
  Site { ..self, report: printed.findings(report.of_findings(results, is_brief: false)) }
}

// The same site after a few edits to its rules.
pub fn Site.edited(self, edit rng: random.Rng) -> Site {
  var sections = @sections
  for _ in 0..=rng.below(3) { edit_once(edit sections, edit rng) }
  @with_rules(sections)
}

// The same site with one line of each stage written again.
pub fn Site.with_repeats(self, edit rng: random.Rng) -> Site {
  var sections = @sections
  for edit section in sections {
    section.lines.push(copy section.lines[rng.below(section.lines.size)])
  }

  @with_rules(sections)
}

// Numbers the lines afresh.
pub fn Site.with_rules(self, take sections: List<model.Section>) -> Site {
  var number = 0
  for edit section in sections {
    number += 1
    for edit line in section.lines {
      number += 1
      line.number = number
    }
  }

  Site { ..self, sections }.checked()
}

fn edit_once(edit sections: List<model.Section>, edit rng: random.Rng) {
  (at, other) = (rng.below(sections.size), rng.below(sections.size))
  drawn = model.draw_sections(edit rng)[0]
  match rng.below(8) {
    0 => sections.insert(at, drawn)
    1 => sections.push(copy sections[at])
    2 => sections.swap(at, other)
    3 => sections[at].lines.reverse()
    4 => _ = sections[at].lines.pop()
    5 => for edit line in sections[at].lines { swap(edit line.left, edit line.right) }
    6 => for edit line in sections[at].lines { line.exceptions = model.draw_exceptions(edit rng) }
    else => sections[at].lines.insert(0, drawn.lines[0])
  }
}

// Every phrase in the rules file, with the exceptions last.
pub fn Site.phrases(self) -> List<Query> {
  var sides = List<(Int, List<model.Word>)>(), exceptions = List<(Int, List<model.Word>)>()
  for section in @sections {
    for line in section.lines {
      sides.push((line.number, line.left))
      if section.kind is not :ignore { sides.push((line.number, line.right)) }
      if section.kind is :rewrite {
        exceptions += line.excepted().map(words => (line.number, words))
      }
    }
  }

  (sides + exceptions).map(((line, words)) => Query { words, source: :rules, line })
}

pub fn Site.are_namesakes(self, id: Str, other_id: Str) -> Bool {
  @rows.any(
    row => row.id == id and @rows.any(other => other.id == other_id and other.name == row.name)
  )
}

pub fn Site.searches(self, query: [model.Word]) -> List<Text> {
  model.searched_as(@sections, query) else []
}

pub fn Site.findings(self, heading: Str) -> List<Finding> {
  @report.filter(finding => finding.heading == heading)
}
