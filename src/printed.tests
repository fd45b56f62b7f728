// Reads what `check` and `trace` print for a generated site back as data. It calls none of the
// program's code.
import ./model

pub type Source = destinations | samples | rules

// The line that a query's steps are printed under.
pub data Title { words: List<model.Word>, source: Source, line: Int }

// `word` counts from 1, and `action` is the rule as it fired.
pub data Cause { word: Int, line: Int, action: Text }

// Step 0 is the original query, and has no cause.
pub data Step { number: Int, query: Text, cause: Cause? }

// One query under a headline. `text` is all of its lines, just as they're printed.
pub data Example { title: Title, steps: List<Step>, text: Text }

pub fn Example.ending(self) -> Str { @steps[@steps.size - 1].query }

// `ids` and `lines` are the places and the rules that the headline names.
pub data Finding {
  headline: Text,
  heading: Text,
  ids: List<Text>,
  lines: List<Int>,
  examples: List<Example>,
}

pub fn Finding.lists(self, title: Title) -> Bool {
  @examples.any(example => example.title == title)
}

// Each query's title, with what its last step left.
pub fn Finding.endings(self) -> List<(Title, Text)> {
  @examples.map(example => (example.title, Text(example.ending())))
}

// The findings of a report that isn't brief, and has no totals.
pub fn findings(report: Str) -> List<Finding> {
  report.split_text("\n\n").filter(part => part != "").map(read_finding)
}

// The steps of each variant that `trace` shows.
pub fn traces(output: Str) -> List<List<Step>> { output.split_text("\n\n").map(read_steps) }

fn read_finding(text: Str) -> Finding {
  var parts = List<Text>()
  for line in text.lines()[1..] {
    if line.ends_with(")") { parts.push("") }
    parts[parts.size - 1] += "{line}\n"
  }

  headline = text.lines()[0]
  words = headline.words().list()
  Finding {
    headline,
    heading: headline.cut(':').0,
    ids: words.filter(word => word.starts_with("[")).map(word => between(word, "[", "]")),
    lines: words.filter_map(word => word.trim_suffix(",").to_int()),
    examples: parts.map(part => Example {
      title: read_title(part.lines()[0]),
      steps: read_steps(part),
      text: part,
    }),
  }
}

fn read_title(line: Str) -> Title {
  title = Title {
    words: between(line, "  ", " (")
      .words()
      .map(word => model.Word.from_name(word) else panic("it's a word of the model")),
    source: Source.from_name(between(line, "(", ",")) else panic("it's a file's name"),
    line: number_in(between(line, "line ", ")")),
  }

  expect line == "  {model.spelled(title.words)} ({title.source.name}, line {title.line})"
  title
}

fn read_steps(text: Str) -> List<Step> {
  text.lines().filter(line => line.contains(".  \"")).map(line => Step {
    number: number_in(line.cut('.').0),
    query: between(line, "\"", "\""),
    cause: line.cut_text(": ").1.map(action => Cause {
      word: number_in(between(line, "word ", ",")),
      line: number_in(between(line, "line ", ":")),
      action,
    }),
  })
}

// What a DEAD RULE headline says.
pub data DeadRule {
  line: Int,
  rule: Text,
  is_repeat: Bool,
  phrase: Text?,      // It never starts from this. If there's none, it never fires.
  is_at_first: Bool,  // That only holds until it has changed the query.
  remover: Int,       // This line always removes the words in `removed`.
  removed: Text,
}

pub fn Finding.dead_rule(self) -> DeadRule {
  DeadRule {
    line: @lines[0],
    rule: between(@headline, "(", ")"),
    is_repeat: @headline.contains("a repeat"),
    phrase: if @headline.contains("never fires") { none } else { between(@headline, "\"", "\"") },
    is_at_first: @headline.contains("unless it has already changed the query"),
    remover: @lines[1],
    removed: between(@headline, "always removes \"", "\""),
  }
}

fn number_in(text: Str) -> Int { text.trim().to_int() else panic("that's a number") }

fn between(text: Str, opening: Str, closing: Str) -> Text {
  rest = text.cut_text(opening).1 else panic("the line has that part")
  rest.cut_text(closing).0
}
