const new_york = "id,name\nnyc,New York\nny,NEW YORK"

test "a sample may say which place it means" {
  samples = parse_samples(
    "# From the logs\nYork hotels\n\nBig Apple => nyc\n???",
    directory.parse(new_york),
  )
  expect samples.map(sample => "{sample.line} {sample.text}")
    == ["2 York hotels", "4 Big Apple", "5 ???"]
  expect samples[0].meant is none
  expect samples[1].words == ["big", "apple"] and samples[1].meant?.id == "nyc"
}

test "a sample can't mean a place that isn't listed" {
  expect parse_samples("a\nb => rom", directory.parse(new_york)) fails BadLine {
    line: 2,
    message: `no destination has the id "rom"`,
  }
}

test "each name, and each phrase of a rule, is a query once" {
  expect of_names(directory.parse(new_york)).map(query => query.text) == ["New York"]
  book = rulebook.parse("[ignore]\na\n[rewrite]\na => b\n[synonyms]\nb <=> c d")
  expect of_rules(book).map(query => "{query.line} {query.text}") == ["2 a", "4 b", "6 c d"]
}

test "exceptions come after all the other phrases, in the order written" {
  book = rulebook.parse("[rewrite]\na => b [except z a, a c, a d]\nc => a d [except a c, c c]")
  expect of_rules(book).map(query => "{query.line} {query.text}")
    == ["2 a", "2 b", "3 c", "3 a d", "2 z a", "2 a c", "3 c c"]
}
