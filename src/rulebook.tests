test "stages and rules keep their order and their lines" {
  book = parse("""
    # Cleanup
    [ignore]
    The, hotels in

    [rewrite]  # Abbreviations
      St. => Saint  # ticket 12, => kept
    [synonyms]
    rome <=> roma <=> Rome <=> rom
    """)
  expect book.stages.map(stage => stage.kind) == [:ignore, :rewrite, :synonyms]
  expect book.rules.map(rule => rule.value) == [
    Rule { number: 0, stage: 0, line: 3, action: :ignore(["the"]) },
    Rule { number: 1, stage: 0, line: 3, action: :ignore(["hotels", "in"]) },
    Rule { number: 2, stage: 1, line: 6, action: :rewrite(["st"], ["saint"]) },
    Rule { number: 3, stage: 2, line: 8, action: :synonyms([["rome"], ["roma"], ["rom"]]) },
  ]
}

test "a file may be empty, or come from Windows" {
  expect parse("").rules.is_empty()
  expect parse("\u{feff}[ignore]\r\nthe\r\n").rules.size == 1
}

fn refusal(text: Str) -> Text {
  _ = parse(text) catch e { return "{e.line}: {e.message}" }
  "accepted"
}

test "a mistake is refused with its line" {
  expect refusal("a => b") == "1: expected [ignore], [rewrite] or [synonyms]"
  expect refusal("\n[stop]") == "2: expected [ignore], [rewrite] or [synonyms]"
  expect refusal("[rewrite]\na =>") == `2: there are no words in ""`
  expect refusal("[rewrite]\n?! => a") == `2: there are no words in "?!"`
  expect refusal("[rewrite]\na, b => c") == `2: unexpected "," in "a, b"`
}

test "a rule of one kind isn't read as another" {
  for rule in ["a <=> b", "a => b => c", "a -> b"] {
    expect refusal("[rewrite]\n{rule}") == "2: a rule under [rewrite] looks like: nyc => new york"
  }

  expect refusal("[synonyms]\na => b") == "2: a rule under [synonyms] looks like: rome <=> roma"
  expect refusal("[synonyms]\na <=> b => c") == `2: unexpected "=" in "b => c"`
  expect refusal("[ignore]\na => b") == `2: unexpected "=" in "a => b"`
}

test "a damaged file is read or refused" (position: u8, new_byte: u8) {
  var text = copy "[ignore]\na, b # c\n[rewrite]\nd e => f\n[synonyms]\ng <=> h\n".bytes
  text[Int(position) % text.size] = new_byte
  _ = refusal(text.utf8_lossy())
}
