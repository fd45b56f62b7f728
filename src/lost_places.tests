import ./fixture
import ./model
import ./model_places
import ./printed
import ./sites

const atlas = """
  nce,Nice
  par,Paris
  fr,France
  nyc,New York
  yrk,York
  hag,The Hague
  mo,Springfield
  il,Springfield
  il,Lincoln's Home
  ky,Lincoln's Home
  ky,Hodgenville
  """

fn lost(rules: Str, samples: Str) -> List<Text> {
  fixture.problems(rules, atlas, samples).filter(line => line.starts_with("lost"))
}

test "a sample loses a place whose name is ignored or rewritten" {
  rules = each("[ignore]\nnice hotels", "[rewrite]\nnice hotels => nicer hotels")
  expect lost(rules, "nice hotels" + each("", " => nce")) == ["lost nce: nice hotels"]
}

test "any place will do for a sample without an id, and only its own for one with" {
  rules = "[rewrite]\nparis france => paris"
  expect lost(rules, "paris france\nparis france => par").is_empty()
  expect lost(rules, "paris france => fr") == ["lost fr: paris france"]
}

test "a sample can only lose a place that it names" {
  expect lost("[ignore]\nbig apple", "big apple\nbig apple => nyc").is_empty()
  expect lost("[ignore]\nhodgenville inn", "hodgenville inn => il").is_empty()
  expect lost("[ignore]\nnew york inn", "new york inn\nnew york inn => yrk")
    == ["lost nyc: new york inn"]
}

test "a name inside a longer one keeps its place" {
  expect lost("[ignore]\nyork inn", "york inn or new york => yrk").is_empty()
}

test "a place is kept by what the rules make of its name, but not if that's nothing" {
  id = each("", " => hag")
  expect lost("[ignore]\nthe", "the hague zoo{id}").is_empty()
  expect lost(
    "[rewrite]\nthe hague zoo => haag zoo\n[synonyms]\nthe hague <=> haag",
    "the hague zoo{id}",
  ).is_empty()
  expect lost("[ignore]\nthe hague", "the hague{id}") == ["lost hag: the hague"]
}

test "a namesake keeps a place under any name, and a namesake's namesake doesn't" {
  rules = "[ignore]\nspringfield to\n[rewrite]\nlincoln's => abe's"
  expect lost(rules, "springfield to lincoln's home => mo").is_empty()
  expect lost(rules, "springfield to hodgenville => il").is_empty()
  expect lost(rules, "springfield to hodgenville => mo") == ["lost mo: springfield to hodgenville"]
}

test "one search that keeps the place is enough, even if it isn't the first" {
  rules = "[synonyms]\ninn <=> hotel\n[ignore]\nparis inn"
  expect lost(rules, each("paris inn", "paris hotel") + each("", " => par")).is_empty()
}

test "a wrong place, a loop or a runaway isn't also a lost place" {
  rules = "[ignore]\nnice hotels\n[rewrite]\nparis inn => york inn\nx => x\ny => y y"
  samples = "nice hotels x\nnice hotels y\nparis inn => par"
  expect fixture.problems(rules, atlas, samples)
    == ["loop 5: nice hotels x", "runaway 6: nice hotels y", "sent par to yrk: paris inn"]
}

test "a cancellation may be a lost place too" {
  rules = "[rewrite]\na => b\n[rewrite]\nb => a\n[ignore]\nnice hotels"
  expect lost(rules, "a nice hotels") == ["lost nce: a nice hotels"]
}

test "a place name is erased or passes, and is never lost" {
  expect fixture.problems("[ignore]\nnice", atlas) == ["erased nce: Nice"]
}

test "lost places are in the order of their samples, their words and the directory" {
  samples = "york\nparis springfield nice paris\nyork"
  expect lost("[ignore]\nyork, paris, springfield, nice", samples) == [
    "lost yrk: york, york",
    "lost par: paris springfield nice paris",
    "lost mo: paris springfield nice paris",
    "lost il: paris springfield nice paris",
    "lost nce: paris springfield nice paris",
  ]
}

test "the lost places are just those that the model finds, in its order" (seed: u64) {
  site = sites.draw(seed)
  var expected = Map<List<Text>, List<(printed.Title, Text)>>()
  for sample in site.queries.filter(query => query.source is :samples) {
    for id in model_places.lost(site, sample) {
      first = model.journey(site.sections, sample.words).arrived[0]
      expected.get_or_insert([id], []).push((sample.title(), first.end().trim()))
    }
  }

  reported = site.findings("LOST PLACE")
  expect reported.all(finding => finding.lines.is_empty())
  expect reported.map(finding => (finding.ids, finding.endings()))
    == expected.map((ids, endings) => (ids, endings))
}
