import random
import ./fixture
import ./model
import ./model_places
import ./printed
import ./sites { Site }

const atlas = """
  lpb,La Paz
  lax,Los Angeles
  nyc,New York
  yrk,York
  nce,Nice
  par,Paris
  fr,France
  hag,The Hague
  rtm,Rotterdam
  il,Springfield
  il,Lincoln's Home
  mo,Springfield
  """

fn wrong(rules: Str, samples: Str = "") -> List<Text> {
  fixture.problems(rules, atlas, samples).filter(line => line.starts_with("sent"))
}

test "a chain of rules of every kind can lead to another place" {
  rules = "[rewrite]\nparis => gay paree\n[ignore]\ngay\n[synonyms]\nparee <=> x\nx <=> nice"
  expect wrong(rules, "paris hotels") == ["sent par to nce: Paris, paris hotels"]
}

test "a one-way rule sends nobody the other way" {
  expect wrong("[rewrite]\nparis => nice") == ["sent par to nce: Paris"]
  expect wrong("[synonyms]\nparis <=> nice") == ["sent nce to par: Nice", "sent par to nce: Paris"]
}

test "the other place may be part of the name, or contain it" {
  expect wrong("[rewrite]\nla => los angeles") == ["sent lpb to lax: La Paz"]
  expect wrong("[ignore]\nnew") == ["sent nyc to yrk: New York"]
  expect wrong("[ignore]\nhotels in", "new hotels in york")
    == ["sent yrk to nyc: new hotels in york"]
}

test "adding or dropping a region sends nobody astray" {
  expect wrong("[synonyms]\nparis <=> paris france", "paris\nparis france").is_empty()
}

test "in a query with two places, each is followed by itself" {
  expect wrong("[ignore]\nnice\n[rewrite]\nla => los angeles", "nice to la paz")
    == ["sent lpb to lax: La Paz, nice to la paz"]
  expect wrong("[rewrite]\nto paris => to york", "york to paris")
    == ["sent par to yrk: york to paris"]
}

test "a sample can reach a place by what the rules make of its name" {
  expect wrong("[rewrite]\nrotterdam beach => the hague\n[ignore]\nthe", "rotterdam beach bars")
    == ["sent rtm to hag: rotterdam beach bars"]
}

test "a respelled place is reached whatever else the sample has, with an id or without" {
  rules = "[rewrite]\nrotterdam beach => the hague\nrotterdam zoo => the hague zoo\n[ignore]\nthe"
  sample = each("rotterdam beach bars => rtm", "rotterdam zoo", "the hague to rotterdam beach")
  expect wrong(rules, sample) == ["sent rtm to hag: {sample.trim_suffix(" => rtm")}"]
}

test "a name may end with another inside it, as the rules spell that one" {
  expect wrong("[rewrite]\nla => los angeles\n[rewrite]\nlos angeles => lax")
    == ["sent lpb to lax: La Paz"]
}

test "a name that ends just as another does is only a collapse" {
  expect fixture.problems("[rewrite]\nrotterdam => the hague\n[ignore]\nthe", atlas)
    == ["collapse hag rtm: The Hague, Rotterdam"]
}

test "a sample may mean a place that it doesn't name" {
  samples = "big apple => nyc\nparis to big apple => nyc"
  expect wrong("[rewrite]\nbig apple => new york", samples).is_empty()
  expect wrong("[rewrite]\nbig apple => york", samples)
    == ["sent nyc to yrk: big apple, paris to big apple"]
}

test "no rule is blamed for a place that the traveler typed" {
  expect wrong("[ignore]\nthe, hotels", "york hotels => nyc\nhague hotels => rtm").is_empty()
}

test "no rule is blamed for a name that a namesake of the typed place has" {
  rows = "a,X\na,Y\nb,Y\nb,Z\nc,Z\nd,W"
  expect fixture.problems("[rewrite]\nx inn => z inn", rows, "x inn => d").is_empty()
}

test "a query that ends as it was typed has a cancellation, and isn't sent anywhere" {
  rules = "[ignore]\nnice\n[synonyms]\nhotel <=> hotel nice"
  expect fixture.problems(rules, atlas, "hotel nice => par")
      .filter(line => line.ends_with(": hotel nice"))
    == ["cancel 2 4: hotel nice", "dead 4 by 2: hotel nice"]
}

test "a namesake isn't the wrong place, but each namesake can be sent to one" {
  expect wrong("[synonyms]\nspringfield <=> lincoln's home", "springfield => mo").is_empty()
  expect wrong("[rewrite]\nspringfield => york")
    == ["sent il to yrk: Springfield", "sent mo to yrk: Springfield"]
}

test "the wrong places are just those that the model finds, in its order" (seed: u64) {
  site = sites.draw(seed)
  var expected = Map<List<Text>, List<(printed.Title, Text)>>()
  for query in site.queries {
    for detour in model_places.detours(site, query) {
      edit shown = expected.get_or_insert([detour.from, detour.to], [])
      if shown.any(((title, _)) => title == query.title()) { continue }
      shown.push((query.title(), detour.ending))
    }
  }

  expect site.findings("WRONG PLACE").map(finding => (finding.ids, finding.endings()))
    == expected.map((ids, endings) => (ids, endings))
}

// The answer is planted. Each town is listed by its word, or with an ignored word before that, and
// no two share a name.
test "one wrong place never hides another, however many there are" (seed: u64) {
  var rng = random.new(seed), rows = "par,Paris"
  towns = Set.of(List.filled_by(6, _ => (rng.below(3), rng.below(4))))
  for (prefix, word) in towns {
    rows += "\n{prefix}{word},{["", "The", "Old"][prefix]} W{word}"
  }

  written = List.filled_by(1 + rng.below(4), _ => rng.below(4))
  rules = "[ignore]\nthe, old\n[rewrite]\nparis tour => {written.map(word => "w{word}").join(" ")}"
  reached = Set.of(written).keys().flat_map(word => towns.keys().filter(town => town.1 == word))
  expect fixture.problems(rules, rows, "paris tour" + each("", " => par"))
      .filter(line => line.starts_with("sent par"))
    == reached
      .sorted_by(((prefix, _)) => prefix != 0)
      .map(((prefix, word)) => "sent par to {prefix}{word}: paris tour")
}

fn Site.is_named(self, id: Str, query: Str) -> Bool {
  @rows.any(row => @are_namesakes(id, row.id) and " {query} ".contains(model.padded(row.name)))
}

// The next two tests are worded from the traveler's side, and follow no words through the steps.
test "nobody whose search is just what they typed is said to be sent astray" (seed: u64) {
  for finding in sites.draw(seed).findings("WRONG PLACE") {
    for example in finding.examples {
      expect example.ending() != model.spelled(example.title.words)
    }
  }
}

test "a sample that loses the place it means and gains another is reported" (seed: u64) {
  site = sites.draw(seed)
  reported = site.findings("WRONG PLACE")
  for query in site.queries {
    meant = query.meant else continue
    typed = model.spelled(query.words)
    for search in site.searches(query.words) {
      named = site.rows.filter(row => site.is_named(row.id, search)).map(row => row.id)
      if named.is_empty() or named.has(meant) or named.any(id => site.is_named(id, typed)) {
        continue
      }

      expect reported.any(finding => finding.ids[0] == meant and finding.lists(query.title()))
    }
  }
}

// Harmless stages that change how The Hague is spelled, and in some cases Rotterdam too.
const respellings: List<Text> = [
  "",
  "[ignore]\nthe",
  "[rewrite]\nhague => haag",
  "[rewrite]\nthe hague => s graven hage",
  "[rewrite]\nthe hague => hag\nrotterdam => rtm",
  "[ignore]\nthe\n[synonyms]\nhague <=> den haag",
]

// These two plant the answer, and need no model.
test "however the rules spell a place, a sample is reported just if it's sent there" {
  is_harmful = each(true, false)
  place = if is_harmful { "the hague" } else { "rotterdam" }
  written = each("", "old ") + place + each("", " zoo")
  rules = "[rewrite]\nrotterdam beach => {written}\n{each(respellings)}"
  typed = each("", "paris to ", "the hague to ") + "rotterdam beach" + each("", " bars")
  expected: List<Text> = if is_harmful { ["sent rtm to hag: {typed}"] } else { [] }
  expect wrong(rules, typed + each("", " => rtm")) == expected
}

test "however the rules spell a place, a name is reported just if it gains that one" {
  written = each("old the hague", "the hague zoo")
  rows = "hag,The Hague\nrtm,Rotterdam\nrth,The Hague Airport"
  respelling = each(respellings)
  var expected: List<Text> = ["sent rtm to hag: Rotterdam"]
  if respelling.contains("rotterdam") { expected.push("dead 5 by 2: rotterdam") }
  expect fixture.problems("[rewrite]\nrotterdam => {written}\n{respelling}", rows) == expected
}

test "a namesake's namesake is a stranger" {
  rows = "fr,Paris\ntx,Paris\ntx,Lamar\nco,Lamar\nco,Prowers"
  expect fixture.problems("[rewrite]\nparis inn => prowers inn", rows, "paris inn")
    == ["sent fr to co: paris inn"]

  // `stet test --for` found this one.
  expect fixture.problems("[ignore]\nc\n[rewrite]\nab => c", "p0,a\np4,a\np4,c\np2,ab\np0,ab")
    .has("sent p2 to p4: ab")
}

// Each place has two of a few names, so there are many chains of namesakes.
test "only a place's own names excuse sending it to another" (seed: u64) {
  var rng = random.new(seed), rows = ""
  names = List.filled_by(4, _ => [rng.below(6), rng.below(6)])
  for id, own in names { rows += "{id},n{own[0]}\n{id},n{own[1]}\n" }

  (from, to) = (names[0][0], names[1][0])
  sample = "n{from} inn" + each("", " => 0")
  found = fixture.problems("[rewrite]\nn{from} inn => n{to} hotel", rows, sample)
  is_excused = names.any(other => other.has(to) and other.any(name => names[0].has(name)))
  expect found.any(line => line.starts_with("sent 0 ")) != is_excused
}

test "a typed place is still excused if the place that's meant collapses with it" {
  rules = "[ignore]\nnew\n[rewrite]\nyork inn => jorvik inn"
  expect fixture.problems(rules, "nyc,New York\nyrk,York\nyrk,Jorvik", "york inn => nyc")
    == ["sent nyc to yrk: New York", "collapse nyc yrk: New York, York"]
}

test "a name that ends as another of its own isn't sent to a place inside that one" {
  expect fixture.problems("[rewrite]\nnyc => new york", "nyc,New York\nnyc,NYC\nyrk,York")
    .is_empty()

  rules = each("[rewrite]\nnyc => new york city", "[synonyms]\nnyc <=> new york city")
  inner = each("New", "York", "City", "New York", "York City")
  expect fixture.problems(rules, "nyc,New York City\nnyc,NYC\nother,{inner}").is_empty()
}

test "a wrong place whose name is shared is shown as the first place that has it" {
  rules = "[rewrite]\nparis inn => springfield inn" + each("", "\n[rewrite]\nspringfield => spfld")
  ids = each("il mo", "mo il", "mo or il").words().list()
  rows = "par,Paris\n" + ids.map(id => "{id},Springfield").join("\n")
  expect fixture.problems(rules, rows, "Paris inn" + each("", " => par"))
    == ["sent par to {ids[0]}: Paris inn"]
}
