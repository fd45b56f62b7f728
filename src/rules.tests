fn rule_with(take action: Action) -> Rule { Rule { number: 0, stage: 0, line: 1, action } }

test "a rewrite goes one way" {
  rule = rule_with(:rewrite(["nyc"], ["new", "york"], []))
  expect rule.replacements(words.split("nyc")) == [words.split("new york")]
  expect rule.replacements(words.split("new york")).is_empty()
}

test "each synonym leads to all the others" {
  rule = rule_with(:synonyms([["rome"], ["roma"], ["rom"]]))
  expect rule.replacements(words.split("roma")) == [words.split("rome"), words.split("rom")]
  expect rule.replacements(words.split("romania")).is_empty()
}

test "an ignored phrase is replaced by nothing" {
  rule = rule_with(:ignore(["the"]))
  expect rule.replacements(words.split("the")) == [Phrase()]
  expect rule.replacements(words.split("thebes")).is_empty()
}
