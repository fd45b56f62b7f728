test "case, spacing and punctuation don't count" {
  expect split("  St. LOUIS,\tMissouri ") == ["st", "louis", "missouri"]
  expect split("Stratford-upon-Avon") == ["stratford", "upon", "avon"]
  expect split("İstanbul") == ["istanbul"]
  expect split("?! ' …").is_empty()
}

test "accents count, however they were typed" {
  expect split("SAN JOSE\u{301}") == ["san", "josé"]
  expect split("Gießen") == ["gießen"]
}

test "a word isn't cut at an apostrophe, an ampersand, a mark or a soft hyphen" {
  expect split("'St John’s' B&B") == ["st", "john's", "b&b"]
  expect split("नई दिल्ली") == ["नई", "दिल्ली"]
  expect split("York\u{ad}shire 66") == ["yorkshire", "66"]
}

test "a query that's copied from a report reads as the same words" (text: Text) {
  expect split(quoted(split(text))) == split(text)
}
