import random
import ./fixture { version_of }
import ./model
import ./model_comparison
import ./sites

fn harms_of(earlier: Str, later: Str, rows: Str = "", samples: Str = "") -> List<Text> {
  harms(version_of(earlier, rows, samples), version_of(later, rows, samples)).map(found => {
    "{if found.is_new { "new" } else { "worse" }} {fixture.summary(found.problem, found.cases)}"
  })
}

const st_loop = "[rewrite]\nst => saint\nsaint => st"

test "a new finding has all its examples, even a rule's own phrase" {
  expect harms_of("", st_loop, "stl,St Louis", "st malo") == ["new loop 2 3: St Louis, st malo"]
  expect harms_of("", st_loop) == ["new loop 2 3: st"]
}

test "a worse finding has just the names and samples that it didn't harm" {
  expect harms_of(st_loop, "{st_loop}\nste => st", "stl,St Louis\nfoy,Ste Foy", "ste anne\nst malo")
    == ["worse loop 2 3: Ste Foy, ste anne"]
}

test "a rule's own phrase makes nothing worse, and nor does a second copy of a dead rule" {
  expect harms_of(st_loop, "[rewrite]\nsaint => st\nst => saint").is_empty()
  expect harms_of("[ignore]\nthe, the", "[ignore]\nthe, the\nthe").is_empty()
}

test "a collapse is worse by the pairs of names that didn't meet" {
  rows = "a,N Bay\na,E Cove\nb,S Bay\nb,W Cove"
  expect harms_of("[ignore]\nn, s", "[ignore]\nn, s, e, w", rows)
    == ["worse collapse a b: E Cove, W Cove"]

  // The same names meet, though as another query.
  expect harms_of("[ignore]\nn, s", "[ignore]\nn, s\n[rewrite]\nbay => gulf", rows).is_empty()
}

test "a collapse is worse if two names meet that each met another before" {
  rows = "a,N Bay\na,E Cove\nb,S Bay\nb,W Cove"
  expect harms_of("[ignore]\nn, s, e, w", "[ignore]\nn, s, e, w\n[rewrite]\ncove => bay", rows)
    == ["worse collapse a b: E Cove, S Bay, N Bay, W Cove"]
}

fn fixed_by(earlier: Str, later: Str, rows: Str = "", samples: Str = "") -> List<Text> {
  fixed(version_of(earlier, rows, samples), version_of(later, rows, samples)).map(fixture.label)
}

test "a finding is fixed once the new rules don't have it" {
  expect fixed_by(st_loop, "[rewrite]\nst => saint", "stl,St Louis") == ["loop 2 3"]
  expect fixed_by(st_loop, "# Moved\n{st_loop}", "stl,St Louis").is_empty()
}

test "a collapse isn't fixed by listing its places with another partner" {
  rows = "a,Port Royal\nb,Fort Royal\nc,Mount Royal"
  expect fixed_by("[ignore]\nfort, mount", "[ignore]\nport, fort, mount", rows).is_empty()
}

test "a finding isn't fixed if any of its queries now loops or runs away" {
  halt = each("[rewrite]\nb => b", "[rewrite]\nb => b b")
  expect fixed_by("[ignore]\na, b", halt, "x,A\nx,B").is_empty()
  expect fixed_by("[ignore]\na, b", halt, "x,A\ny,B") == ["erased x"]
  expect fixed_by("[rewrite]\nb => a", halt, "x,A\ny,B").is_empty()
  expect fixed_by("[ignore]\na b", halt, "x,A", "a b").is_empty()
  expect fixed_by("[rewrite]\nb => c\n[rewrite]\nc => b", halt).is_empty()
  expect fixed_by("[rewrite]\nb => c\nc => b", halt).is_empty()
  expect fixed_by("[rewrite]\nb => b c", halt).is_empty()
}

test "a dead rule is fixed even if its phrase now loops" {
  expect fixed_by("[ignore]\nb\n[rewrite]\nb => b", "[rewrite]\nb => b") == ["dead 4 by 2"]
}

test "an exception only fixes the dead rules that it lets words through to" {
  below = "la paz => lpb\nla jolla => san"
  expect fixed_by("[rewrite]\nla => lax\n{below}", "[rewrite]\nla => lax [except la paz]\n{below}")
    == ["dead 3 by 2"]
}

// Below this, `check` is silent about any rule whose phrase ends with "hotel".
const leaky = "[rewrite]\nhotel => inn [except hotel california]"

test "a dead rule is fixed by a name, a sample or a phrase of the new rules that fires it" {
  below = "[rewrite]\nold hotel => manor"
  earlier = "[rewrite]\nhotel => inn\n{below}"
  later = "{leaky}\n{below}"
  expect fixture.problems(later).is_empty() and fixed_by(earlier, later).is_empty()

  query = "old hotel california"
  expect fixed_by(earlier, later, rows: "x,{query}") == ["dead 4 by 2"]
  expect fixed_by(earlier, later, samples: query) == ["dead 4 by 2"]
  rule = each("{query} => x", "x => {query}", "old => x [except {query}]")
  expect fixed_by(earlier, "{later}\n[rewrite]\n{rule}") == ["dead 4 by 2"]
}

test "a dead rule is fixed by deleting or rewording it" {
  later = each("", "[rewrite]\nbig apple => nyc")
  expect fixed_by("[ignore]\nthe\n[rewrite]\nthe big apple => nyc", "[ignore]\nthe\n{later}")
    == ["dead 4 by 2"]
}

test "a synonym's dead phrase isn't fixed by a swap that the synonym led up to" {
  below = "[synonyms]\nold hotel <=> manor <=> villa\nhotel x <=> hotel y\n"
  earlier = "[rewrite]\nhotel => inn\n{below}"
  expect not fixed_by(earlier, "{leaky}\n{below}", samples: "manor x").has("dead 4 by 2")
  expect fixed_by(earlier, "{leaky}\n{below}", samples: "old hotel california").has("dead 4 by 2")
}

test "a dead copy of a rule isn't fixed because another copy fires" {
  (plain, excepted) = ("\nla => lax", "\nla => lax [except la paz]")
  earlier = "[rewrite]{plain}{plain}"
  expect fixed_by(earlier, "[rewrite]{excepted}{excepted}").is_empty()
  expect fixed_by(earlier, "[rewrite]{excepted}{plain}") == ["dead 3 by 2"]
  expect fixed_by(earlier, "[rewrite]{plain}") == ["dead 3 by 2"]
}

test "copies of a synonym in one stage are fixed together" {
  twice = "[synonyms]\nthe uk <=> the isles\nthe uk <=> the isles"
  expect fixed_by("[ignore]\nthe\n{twice}", twice).size == 4
}

test "only a lost place is hidden by a wrong place" {
  rows = "bth,Bath\nyrk,York\nely,Ely"
  to_york = "[rewrite]\nbath inn => york inn"
  expect fixed_by("[ignore]\nbath inn, bath spa", to_york, rows, "bath spa\nbath inn").is_empty()
  expect fixed_by("[ignore]\nbath spa", to_york, rows, "bath spa\nbath inn") == ["lost bth"]
  expect fixed_by("[rewrite]\nbath inn => ely inn", to_york, rows, "bath inn")
    == ["sent bth to ely"]
}

test "a wrong place isn't fixed by sending its words to a second one as well" {
  rows = "lgc,La Grange GA\nlax,Los Angeles\ngab,Gabon"
  earlier = "[rewrite]\nga => gabon"
  expect fixed_by(earlier, "{earlier}\nla => los angeles", rows).is_empty()
}

test "a cancellation isn't fixed by deleting the rule whose phrase showed it" {
  rules = "[rewrite]\na => b\n[rewrite]\nb x => c x\n[rewrite]\ny c => y a"
  shown = "{rules}\n[rewrite]\nz => y a x"
  expect fixture.problems(rules).is_empty()
  expect fixed_by(shown, rules).is_empty()
  expect fixed_by(shown, "[rewrite]\na => b") == ["cancel 2 4 6"]
}

fn expect_model_reports(site: sites.Site, edited: sites.Site, is_brief: Bool) {
  for (earlier, later) in [(site, edited), (edited, site)] {
    (old_rules, new_rules) = (model.rules_text(earlier.sections), model.rules_text(later.sections))
    expect fixture.compared(old_rules, new_rules, site.listed(), site.samples, is_brief)
      == model_comparison.report(earlier, later, is_brief)
  }
}

test "compare agrees with the model on an edit and its undoing" (seed: u64, is_brief: Bool) {
  var rng = random.new(~seed)
  site = sites.draw(seed)
  expect_model_reports(site, site.edited(edit rng), is_brief)
}

// A new first stage kills many rules, and taking it away saves them.
test "compare agrees with the model on a new first stage above repeated rules" (seed: u64) {
  var rng = random.new(~seed)
  site = sites.draw(seed).with_repeats(edit rng)
  sections = [model.draw_sections(edit rng)[0]] + site.sections
  expect_model_reports(site, site.with_rules(sections), is_brief: false)
}

// `check` is silent about any rule that an exception might save, whether or not it does.
test "compare agrees with the model on new exceptions to a line that blocks others" (seed: u64) {
  var rng = random.new(~seed)
  site = sites.draw(seed)
  plain = model.gate(to: :b, exceptions: [])
  excepted = model.gate(to: :b, exceptions: model.draw_exceptions(edit rng))
  expect_model_reports(
    site.with_rules([plain] + site.sections),
    site.with_rules([excepted] + site.sections),
    is_brief: true,
  )
}

// The answer is planted, and needs no model.
test "killing a working rule is new, however often and wherever it's written" {
  (heading, rule) = each(
    ("[ignore]", "the apple"),
    ("[rewrite]", "the apple => nyc"),
    ("[synonyms]", "the apple <=> the city"),
  )

  spare = each("", "\n[ignore]\nthe\n{heading}") + "\n{rule}"
  earlier = "{heading}\n{rule}{spare.repeat(each(0..3))}"
  later = "[ignore]\nthe\n{heading}\n{rule}{spare.repeat(each(0..3))}"
  expect harms_of(earlier, later).has("new dead 4 by 2: the apple")
}

test "changing only comments, spacing or case shows nothing" (seed: u64) {
  site = sites.draw(seed)
  rules = model.rules_text(site.sections)
  restyled = rules.replace("ab", "AB").replace(" ", " \t ").replace("\n", "  # Why\n\n# Note\n ")
  lines =
    fixture.compared(rules, restyled, site.listed(), site.samples).lines().map(line => Text(line))
  expect lines.size == 4 and lines[0].ends_with("changed for 0.")
  expect lines[1] == "New or worse: nothing." and lines[2] == "Fixed: nothing."
}
