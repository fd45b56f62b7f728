// The rules file: a list of stages, each of which has rules of one kind.
import unicode
import ./input { BadLine }
import ./phrase_index { PhraseIndex }
import ./rules { Action, Rule }
import ./words { Phrase, quoted }

pub type StageKind = ignore | rewrite | synonyms

pub type Stage { pub readonly kind: StageKind, pub readonly by_input: PhraseIndex<Frozen<Rule>> }

pub type Rulebook { pub readonly stages: List<Stage>, pub readonly rules: List<Frozen<Rule>> }
  claim every number, rule in @rules {
    rule.number == number
      and rule.stage < @stages.size
      and @stages[rule.stage].kind == kind_of(rule.action)
  }

  // Under each phrase, a stage lists just those of its own rules that the phrase sets off, in the
  // order that they're written.
  claim every number, stage in @stages {
    every phrase: Phrase {
      listed = stage.by_input.get(phrase)
      every at, rule in listed {
        @rules.has(rule)
          and rule.stage == number
          and rule.has_input(phrase)
          and every above in 0..at { listed[above].number <= rule.number }
      }
    }
  }

  claim every rule in @rules {
    every phrase: Phrase {
      if rule.has_input(phrase) { @stages[rule.stage].by_input.get(phrase).has(rule) }
    }
  }

spec fn kind_of(action: Action) -> StageKind {
  match action {
    :ignore(_) => :ignore
    :rewrite(_, _, _) => :rewrite
    :synonyms(_) => :synonyms
  }
}

pub fn parse(text: Str) -> Rulebook {
  var book = Rulebook { stages: [], rules: [] }
  for (line, whole_line) in input.numbered_lines(text) {
    content = whole_line.cut('#').0.trim()
    if content.starts_with("[") {
      book.stages.push(Stage { kind: parse_heading(content, line), by_input: PhraseIndex.new() })
      continue
    }

    kind = book.stages.last()?.kind else fail BadLine { line, message: expected_heading }
    for action in parse_actions(kind, content, line) { book.add_to_last_stage(action, line) }
  }

  book
}

fn Rulebook.add_to_last_stage(edit self, take action: Action, line: Size) {
  proved require @stages.last()?.kind == kind_of(action)
  claim @stages.last()?.kind == (old @stages).last()?.kind

  rule = Frozen.of(Rule { number: @rules.size, stage: @stages.size - 1, line, action })
  inputs = rule.inputs()
  for at, phrase in inputs {
    invariant every added in inputs[..at] { @stages[rule.stage].by_input.get(added).has(rule) }

    @stages[rule.stage].by_input.add(phrase, rule)
  }

  @rules.push(rule)
}

const expected_heading = "expected [ignore], [rewrite] or [synonyms]"

fn parse_heading(content: Str, line: Size) -> StageKind {
  StageKind.all.first_where(kind => content == "[{kind.name}]")
    else fail BadLine { line, message: expected_heading }
}

fn parse_actions(kind: StageKind, content: Str, line: Size) -> List<Action> {
  claim if succeeds {
    every action in result { kind_of(action) == kind }
  }

  match kind {
    :ignore => parse_phrases(content, ",", line).map(phrase => Action.ignore(phrase))
    :rewrite => {
      if content.count("=>") != 1 or content.contains("<=>") {
        fail BadLine { line, message: "a rule under [rewrite] looks like: nyc => new york" }
      }

      [parse_rewrite(content, line)]
    }
    :synonyms => {
      if not content.contains("<=>") {
        fail BadLine { line, message: "a rule under [synonyms] looks like: rome <=> roma" }
      }

      [:synonyms(Set.of(parse_phrases(content, "<=>", line)).keys())]
    }
  }
}

fn parse_rewrite(content: Str, line: Size) -> Action {
  claim if succeeds { kind_of(result) == :rewrite }

  (rule, exceptions) = cut_exceptions(content, line)
  sides = parse_phrases(rule, "=>", line)
  for exception in exceptions {
    if exception.size <= sides[0].size or not words.contains(exception, sides[0]) {
      message = "the exception {quoted(exception)} has to contain {quoted(sides[0])} and be longer"
      fail BadLine { line, message }
    }
  }

  :rewrite(sides[0], sides[1], exceptions)
}

const expected_list = "exceptions end the line, and look like: [except la paz, la rochelle]"

// Returns the rule without its list, and the phrases of that list. Any other bracket is left in the
// rule, as a stray mark.
fn cut_exceptions(content: Str, line: Size) -> (Str, List<Phrase>) {
  (rule, some(opened)) = content.cut('[') else return (content, [])
  (list, rest) = unicode.trim(opened).cut(']')
  if not list.lower_ascii().starts_with("except") { return (content, []) }

  if rest == ""
      and list.strip_prefix("except") is some(listed)
      and listed.char_list() is [gap, ..]
      and gap.is_space() {
    return (rule, parse_phrases(listed, ",", line))
  }

  fail BadLine { line, message: expected_list }
}

const syntax_marks = ascii_set(",<=>[]")

// A stray mark is refused. If it were dropped like other punctuation, `a, b => c` would silently
// mean `a b => c`.
fn parse_phrases(content: Str, separator: Str, line: Size) -> List<Phrase> {
  var phrases = List<Phrase>()
  for part in content.split_text(separator) {
    if part.find_in(syntax_marks) is some(at) {
      fail BadLine { line, message: "unexpected \"{Char(part[at])}\" in \"{part.trim()}\"" }
    }

    phrases.push(input.phrase(part, line))
  }

  phrases
}
