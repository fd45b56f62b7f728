test "case, spacing and punctuation don't count" {
  expect split("  St. LOUIS,\tMissouri ") == ["st", "louis", "missouri"]
  expect split("Stratford-upon-Avon") == ["stratford", "upon", "avon"]
  expect split("İstanbul") == ["istanbul"]
  expect split("?! ' …").is_empty()
}

test "accents count, however they were typed" {
  expect split("SAN JOSE\u{301}") == ["san", "josé"]
  expect split("Gießen") == ["gießen"]
}

test "a word isn't cut at an apostrophe, an ampersand, a mark or a soft hyphen" {
  expect split("'St John’s' B&B") == ["st", "john's", "b&b"]
  expect split("नई दिल्ली") == ["नई", "दिल्ली"]
  expect split("York\u{ad}shire 66") == ["yorkshire", "66"]
}

test "a query that's copied from a report reads as the same words" (text: Text) {
  expect split(quoted(split(text))) == split(text)
}

test "text has the same words whichever mark is typed for its apostrophes" (parts: List<Text>) {
  for mark in "’‘‛´`′＇՚׳".chars { expect split(parts.join("{mark}")) == split(parts.join("'")) }
}

test "a name that its own language spells as one word is one word" {
  name =
    each("O‘ahu", "L`Aquila", "Sant′Agata", "COMPOSTEL·LA", "Composteŀla", "ג׳נין", "ת\u{05f4}א")
  expect split(name).size == 1
}

test "a middle dot only joins a Catalan l·l" {
  expect split("Compostel·la") == split("Composteŀla")
  expect split("Paris·France") == ["paris", "france"]
}
