import random
import ./model

const small_limits = Limits { max_growth: 3, max_steps: 5, max_variants: 8 }

// Lists what the query is searched as, or says why and where it was halted.
fn outcome(rules_text: Str, query: Str) -> Text {
  done = run(rulebook.parse(rules_text), words.split(query), small_limits)
  if done.halt is some(halt) { return "{halt.reason} at {halt.trace.query().join(" ")}" }
  done.results.map(trace => trace.query().join(" ")).join(", ")
}

test "rules match whole words only" {
  rules_text = each("[rewrite]\nyork => x", "[ignore]\nyork", "[synonyms]\nyork <=> x")
  expect outcome(rules_text, "yorkshire newyork york's") == "yorkshire newyork york's"
}

test "a one-way rule isn't followed backward, even after a synonym" {
  expect outcome("[rewrite]\nbombay => mumbai", "mumbai") == "mumbai"
  expect outcome("[synonyms]\nbom <=> mumbai\n[rewrite]\nbombay => mumbai", "bom") == "bom, mumbai"
}

test "the earliest rewrite goes first, at its leftmost match" {
  expect outcome("[rewrite]\nb c => x\na b => y", "a b c") == "a x"
  expect outcome("[rewrite]\na a => x", "a a a") == "x a"
}

test "a stage repeats, but an earlier stage doesn't run again" {
  expect outcome("[rewrite]\nb => c\na => b", "a") == "c"
  expect outcome("[rewrite]\nb => c\n[rewrite]\na => b", "a") == "b"
}

test "any number of words can be ignored" {
  expect outcome("[ignore]\nthe", "the ".repeat(20) + "hague") == "hague"
}

test "synonyms keep the query, go both ways, chain and combine" {
  expect outcome("[synonyms]\na <=> b\nb <=> c\nc <=> a", "c") == "c, b, a"
  expect outcome("[synonyms]\na <=> b\nb <=> c", "a") == "a, b, c"
  expect outcome("[synonyms]\na <=> b\nx <=> y", "a y") == "a y, b y, a x, b x"
}

test "a synonym doesn't match inside a longer one" {
  expect outcome("[synonyms]\nnyc <=> new york <=> new york city", "nyc")
    == "nyc, new york, new york city"
}

test "variants that become the same are searched once" {
  expect outcome("[synonyms]\na <=> b\n[rewrite]\nb => a", "a") == "a"
}

test "a loop is halted when a query comes back" {
  expect outcome("[rewrite]\nx => a\na => b\nb => a", "x") == "repeats(1) at a"
  expect outcome("[rewrite]\nSt. => st", "st") == "repeats(0) at st"
}

test "a query may reach each limit, and is halted past it" {
  expect outcome("[rewrite]\na => b b b b", "a") == "b b b b"
  expect outcome("[rewrite]\na => a b", "a") == "too_long at a b b b b"
  expect outcome("[synonyms]\na <=> b b b b b", "a") == "too_long at b b b b b"
  expect outcome("[rewrite]\na => b", "a a a a a") == "b b b b b"
  expect outcome("[rewrite]\na => b", "a a a a a a") == "too_many_steps at b b b b b a"
  expect outcome("[synonyms]\na <=> b", "a a a").ends_with(", b b b")
  expect outcome("[synonyms]\na <=> b <=> c", "a a") == "too_many_variants at c c"
}

test "an exception holds back just the matches that stand inside it" {
  rules_text = "[rewrite]\na => x [except a b, c a, d a e]"
  expect outcome(rules_text, "a b a c a") == "a b x c a"
  expect outcome(rules_text, "d a e d a") == "d a e d x"
  expect outcome(rules_text, "a e a bb") == "x e x bb"
  expect outcome("[rewrite]\na => x [except a b a]", "a b a a") == "a b a x"

  // The second match only overlaps the exception.
  expect outcome("[rewrite]\na a => x [except b a a]", "b a a a") == "b a x"
}

test "an exception holds back only its own rule" {
  expect outcome("[rewrite]\na => x [except a b]\na => y", "a b a") == "y b x"
  expect outcome("[rewrite]\na => x [except a b]\na b => z\na => y", "a b") == "z"
}

test "an exception is looked for in the query as it is at each step" {
  expect outcome("[rewrite]\nc => b\na => x [except a b]", "a c") == "a b"
  expect outcome("[rewrite]\na => x [except a b]\nb => c", "a b") == "x c"
  expect outcome("[rewrite]\na => a b [except a b]", "a a") == "a b a b"
}

test "a match that's passed over doesn't count toward the limit" {
  rules_text = "[rewrite]\na => x [except a b]"
  expect outcome(rules_text, "a b a a a a a") == "a b x x x x x"
  expect outcome(rules_text, "a b a a a a a a") == "too_many_steps at a b x x x x x a"
}

test "the stages agree with a model that works on plain text" (seed: u64) {
  var rng = random.new(seed)
  sections = model.draw_sections(edit rng)
  book = rulebook.parse(model.rules_text(sections))
  for _ in 0..10 {
    query = model.draw_words(edit rng)
    done = run(book, words.split(model.spelled(query)), model.limits)
    expected = model.searched_as(sections, query)
    expect (done.halt is none) == (expected is not none)
    expect done.results.map(trace => trace.query().join(" ")).sorted() == (expected else [])
  }
}

test "no rule matches what follows an apostrophe, or the dot of a Catalan l·l" {
  expect outcome("[ignore]\ni, an", "Hawai‘i Xi´an") == "hawai'i xi'an"
  expect not outcome("[rewrite]\nla => los angeles", "Compostel·la").contains("angeles")
}
