test "stages and rules keep their order and their lines" {
  book = parse("""
    # Cleanup
    [ignore]
    The, hotels in

    [rewrite]  # Abbreviations
      St. => Saint  # ticket 12, => kept
    [synonyms]
    rome <=> roma <=> Rome <=> rom
    """)
  expect book.stages.map(stage => stage.kind) == [:ignore, :rewrite, :synonyms]
  expect book.rules.map(rule => rule.value) == [
    Rule { number: 0, stage: 0, line: 3, action: :ignore(["the"]) },
    Rule { number: 1, stage: 0, line: 3, action: :ignore(["hotels", "in"]) },
    Rule { number: 2, stage: 1, line: 6, action: :rewrite(["st"], ["saint"], []) },
    Rule { number: 3, stage: 2, line: 8, action: :synonyms([["rome"], ["roma"], ["rom"]]) },
  ]
}

test "a file may be empty, or come from Windows" {
  expect parse("").rules.is_empty()
  expect parse("\u{feff}[ignore]\r\nthe\r\n").rules.size == 1
}

fn refusal(text: Str) -> Text {
  _ = parse(text) catch e { return "{e.line}: {e.message}" }
  "accepted"
}

test "a mistake is refused with its line" {
  expect refusal("a => b") == "1: expected [ignore], [rewrite] or [synonyms]"
  expect refusal("\n[stop]") == "2: expected [ignore], [rewrite] or [synonyms]"
  expect refusal("[rewrite]\na =>") == `2: there are no words in ""`
  expect refusal("[rewrite]\n?! => a") == `2: there are no words in "?!"`
  expect refusal("[rewrite]\na, b => c") == `2: unexpected "," in "a, b"`
}

test "a rule of one kind isn't read as another" {
  for rule in ["a <=> b", "a => b => c", "a -> b"] {
    expect refusal("[rewrite]\n{rule}") == "2: a rule under [rewrite] looks like: nyc => new york"
  }

  expect refusal("[synonyms]\na => b") == "2: a rule under [synonyms] looks like: rome <=> roma"
  expect refusal("[synonyms]\na <=> b => c") == `2: unexpected "=" in "b => c"`
  expect refusal("[ignore]\na => b") == `2: unexpected "=" in "a => b"`
}

test "a rewrite may end with exceptions, which are split like any phrase" {
  list = each(
    " [except la paz, de la rue]",
    "[except\tLa-Paz,de LA rue]  # Bolivia [and France]",
    " [ except\u{a0}la paz , de la rue ]\u{a0}# Pasted",
  )
  expect parse("[rewrite]\nla => los angeles{list}").rules[0].action
    == :rewrite(["la"], ["los", "angeles"], [["la", "paz"], ["de", "la", "rue"]])
}

test "an exception has to contain the left side, as whole words, and be longer" {
  exception = each("new york", "york", "new yorker hotel", "york new city", "new old york")
  expect refusal("[rewrite]\nNew York => nyc [except new york city, {exception}!]")
    == "2: the exception \"{exception}\" has to contain \"new york\" and be longer"
}

test "a list that's empty, unclosed, misspelled or not last is refused" {
  rule = each(
    "a => b [except]",
    "a => b [except a c",
    "a => b [except a c # d]",
    "a => b [except a c] d",
    "a => b [except a c].",
    "a => b [except a c]]",
    "a => b [except a c] [except a d]",
    "a => b [Except a c]",
    "a => b [excepta c]",
    "a => b [exceptions a c]",
    "a [except a c] => b",
  )
  expect refusal("[rewrite]\n{rule}")
    == "2: exceptions end the line, and look like: [except la paz, la rochelle]"
}

test "a missing phrase or a stray mark is refused in a rule with a list too" {
  for rule in ["a => b [except ]", "a => b [except a c,]", "a => [except a c]"] {
    expect refusal("[rewrite]\n{rule}") == `2: there are no words in ""`
  }

  expect refusal("[rewrite]\na => b [except [a c]") == `2: unexpected "[" in "[a c"`
  expect refusal("[rewrite]\na [except a c => b]") == `2: unexpected "=" in "a c => b"`
}

test "no other brackets are allowed in a rule" {
  expect refusal("[rewrite]\na => b [a c]") == `2: unexpected "[" in "b [a c]"`
  expect refusal("[ignore]\na [except a c]") == `2: unexpected "[" in "a [except a c]"`
  expect refusal("[synonyms]\nb <=> a [except a c]") == `2: unexpected "[" in "a [except a c]"`
}

test "a damaged file is read or refused" (position: u8, new_byte: u8) {
  var text = copy "[ignore]\na, b # c\n[rewrite]\nd e => f\ni => j [except i k, l i]\n[synonyms]\ng <=> h\n".bytes
  text[Int(position) % text.size] = new_byte
  _ = refusal(text.utf8_lossy())
}
