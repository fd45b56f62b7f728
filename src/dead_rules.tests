import random
import ./fixture
import ./model
import ./sites

fn dead(rules_text: Str) -> List<Text> {
  fixture.problems(rules_text).filter(line => line.starts_with("dead"))
}

test "a rule is dead if an earlier stage ignores or rewrites any of its words" {
  expect dead("[ignore]\nthe\n[rewrite]\nthe big apple => nyc") == ["dead 4 by 2: the big apple"]
  expect dead("[rewrite]\nst => saint\n[rewrite]\nst louis => stl") == ["dead 4 by 2: st louis"]
  expect dead("[ignore]\nnear me\n[rewrite]\nspa near me => spa") == ["dead 4 by 2: spa near me"]
}

test "a later stage, a synonym, part of a word or part of a phrase removes nothing" {
  expect dead("[rewrite]\nthe big apple => nyc\n[ignore]\nthe").is_empty()
  expect dead("[synonyms]\nst <=> saint\n[rewrite]\nst louis => stl").is_empty()
  expect dead("[ignore]\nthe, near me\n[rewrite]\nthebes => luxor\nnear => by").is_empty()
}

test "a rule lives if another can bring its words back" {
  expect dead("[ignore]\nthe\n[rewrite]\nthe hague => hag\nden => the").is_empty()
  expect dead("[ignore]\nthe\n[synonyms]\nden <=> to the\n[rewrite]\nthe hague => hag")
    == ["dead 4 by 2: to the"]
  expect dead("[rewrite]\na b => c\n[ignore]\nx\n[rewrite]\na b => d").is_empty()
}

test "a word that only comes back in another phrase doesn't save a rule" {
  expect dead("[ignore]\nthe\n[rewrite]\nden haag => the hague\nthe big apple => nyc\nlarge => big")
    == ["dead 5 by 2: the big apple"]
}

test "a dead rule brings nothing back" {
  expect dead("[ignore]\na, b\n[rewrite]\na => b\nb => c") == ["dead 4 by 2: a", "dead 5 by 2: b"]
}

test "the stage that removes the words last is blamed" {
  expect dead("[ignore]\na\n[rewrite]\nx => a\n[ignore]\na\n[rewrite]\na => b")
    == ["dead 8 by 6: a"]
}

test "one direction of a synonym can be dead" {
  expect dead("[ignore]\nthe\n[synonyms]\nden haag <=> the hague") == ["dead 4 by 2: the hague"]
}

test "a rule is dead if one above it always goes first" {
  expect dead("[rewrite]\nyork => jorvik\nnew york => nyc") == ["dead 3 by 2: new york"]
  expect dead("[rewrite]\nnew york => nyc\nyork => jorvik").is_empty()
}

test "a rule is found to be dead even if a search back from it wouldn't end" {
  expect dead("[ignore]\na\n[rewrite]\na => z\na b => a") == ["dead 4 by 2: a", "dead 5 by 2: a b"]
  expect dead("[ignore]\na\n[rewrite]\na => z\na a a => a")
    == ["dead 4 by 2: a", "dead 5 by 2: a a a"]
}

// The last rule writes a word of the phrase, so only a search could tell that it's never back.
test "a search that wouldn't end gives the rule the benefit of the doubt" {
  expect dead("[ignore]\na b\n[rewrite]\na b => z\na b c => a b\nx => c a c")
    == ["dead 5 by 2: a b c"]

  // Here each phrase that's found can be made in more ways than the one before.
  expect dead("[ignore]\na b\n[rewrite]\na b => z\na b a b a b => a b\nx => c a c")
    == ["dead 5 by 2: a b a b a b"]
}

test "no query of up to four words sets off a rule with a phrase that's called dead" (seed: u64) {
  var rng = random.new(seed)
  book = rulebook.parse(model.rules_text(model.draw_sections(edit rng)))
  var found = Findings.new(), unreachable = Set<(Size, Phrase)>()
  find(book, model.limits, edit found)
  for problem, _ in found.cases {
    if problem is :dead_rule(one) { unreachable.add((one.rule.number, one.phrase)) }
  }

  if unreachable.is_empty() { return }
  for query in model.every_query(max_words: 4) {
    for trace in pipeline.run(book, words.split(query), model.limits).traces() {
      var fired = Set<Size>()
      for index, step in trace.steps {
        matched = trace.query_after(index)[step.span.start..step.span.end]
        if fired.add(step.rule.number) { expect not unreachable.has((step.rule.number, matched)) }
      }
    }
  }
}

test "the rule that really takes the words is blamed, and not another dead one" {
  expect dead("[rewrite]\nyork => jorvik\nnew york => nyc\nnew york city => nyc")
    == ["dead 3 by 2: new york", "dead 4 by 2: new york city"]
  expect dead("[ignore]\nthe\n[rewrite]\nthe big => big\n[rewrite]\nthe big apple => nyc")
    == ["dead 4 by 2: the big", "dead 6 by 2: the big apple"]
}

test "of two rules that could take the words, the one that goes first is blamed" {
  expect dead("[rewrite]\nyork city => yc\nnew york => ny\nnew york city => nyc")
    == ["dead 4 by 2: new york city"]
}

test "no rule is both called dead and said to remove words" (seed: u64) {
  reported = sites.draw(seed).findings("DEAD RULE")
  for finding in reported {
    expect not reported.any(other => other.lines[0] == finding.lines[1])
  }
}

// Whether this rule leaves some query alone that has the phrase. The only words that can help are
// the start of an exception ahead of it, and the end of one behind it.
fn may_get_past(rule: Rule, phrase: [Text], rules_text: Str) -> Bool {
  alone = rulebook.parse("{rules_text.lines()[0]}\n{rules_text.lines()[rule.line - 1]}")
  cuts = rule.exceptions()
    .flat_map(whole => List.filled_by(whole.size + 1, at => (copy whole[..at], copy whole[at..])))
  not words.contains(phrase, rule.inputs()[0])
    or cuts.any(((ahead, _)) => cuts.any(((_, behind)) => {
      pipeline.run(alone, ahead + phrase + behind, model.limits).traces()[0].steps.is_empty()
    }))
}

test "in a single stage, the rule that's blamed is the first to fire" (seed: u64) {
  var rng = random.new(seed)
  lines = model.draw_sections(edit rng).flat_map(section => section.lines)
  stage = model.Section { kind: each(model.Kind.all), lines }
  rules_text = model.rules_text([stage])
  for problem, cases in fixture.results_of(rules_text).findings.cases {
    :dead_rule(one) = problem else continue
    first = cases[0].examples()[0].trace.steps[0].rule

    // A rule that sometimes spares the words can't be said to always remove them.
    expect (first == one.blocker) != may_get_past(first, one.phrase, rules_text)
  }
}

test "a rewrite is blamed on the first above it that its words never get past, if any" (seed: u64) {
  var rng = random.new(seed)
  lines = model.draw_sections(edit rng).flat_map(section => section.lines)
  rules_text = model.rules_text([model.Section { kind: :rewrite, lines }])
  listed = rulebook.parse(rules_text).rules
  var expected = List<Text>()
  for at, rule in listed {
    phrase = copy rule.inputs()[0]
    blocker =
      listed[..at].first_where(above => not may_get_past(above, phrase, rules_text)) else continue
    expected.push("dead {rule.line} by {blocker.line}: {phrase.join(" ")}")
  }

  expect dead(rules_text) == expected
}

test "rules that need a removed word don't save each other by writing it" {
  expect dead("[ignore]\nhotel\n[rewrite]\nhotel ritz => ritz hotel\nhotel savoy => savoy hotel")
    == ["dead 4 by 2: hotel ritz", "dead 5 by 2: hotel savoy"]
  expect dead("[rewrite]\nst => saint\n[rewrite]\nst louis => stl\nst street => st")
    == ["dead 4 by 2: st louis", "dead 5 by 2: st street"]
}

// Spells the words with `extra` somewhere among them.
fn spliced(phrase: [model.Word], extra: Str, edit rng: random.Rng) -> Text {
  at = rng.below(phrase.size + 1)
  "{model.spelled(phrase[..at])} {extra} {model.spelled(phrase[at..])}"
}

test "rules that need a removed phrase are all dead, if no others write it" (seed: u64) {
  removed = each("the", "hotels in")
  var rng = random.new(seed), needy = List<Int>()
  var lines: List<Text> = ["[ignore]", removed]
  for section in model.draw_sections(edit rng) {
    lines.push("[{section.kind.name}]")
    for line in section.lines {
      // An ignore rule that could fire would bring "hotels" and "in" together again.
      is_needy = rng.below(2) == 0 or (section.kind is :ignore and removed == "hotels in")
      extra = if is_needy { removed } else { "" }
      left = spliced(line.left, extra, edit rng)
      right = spliced(line.right, extra, edit rng)
      lines.push(match section.kind {
        :ignore => left
        :rewrite => "{left} => {right}"
        :synonyms => "{left} <=> {right}"
      })

      if is_needy { needy.push(lines.size) }
    }
  }

  reported = dead(lines.join("\n"))
  for line in needy {
    expect reported.any(finding => finding.starts_with("dead {line} "))
  }
}

// Each misspelling costs the search three words, so 166 are the most that it can settle.
test "a rule whose words never come back is dead, though many rules write some of them" {
  var rules = "[ignore]\nthe\n[rewrite]\nden haag => the hague\nthe big apple => nyc"
  for n in 0..each(1, 5, 50, 166) { rules += "\naple{n} => apple" }
  expect dead(rules) == ["dead 5 by 2: the big apple"]
}

test "a rule lives if an exception may let its words through" {
  above = "[rewrite]\nla => lax [except la paz, playa de la cruz]{each("", "\n[rewrite]")}"
  phrase = each("la", "la paz", "to la", "to la paz now", "de la", "la cruz bay", "de la cruz")
  expect dead("{above}\n{phrase} => x").is_empty()
}

test "a rule is dead if no exception fits its words, whatever stands around them" {
  above = "[rewrite]\nla => lax [except la paz, playa de la cruz]\n{each("", "[rewrite]")}"
  phrase = each("la jolla", "villa de la cruz", "la paz la jolla")
  expect dead("{above}\n{phrase} => x") == ["dead 4 by 2: {phrase}"]
}

test "the rule that takes what an exception leaves is blamed" {
  above = "[rewrite]\nla => lax [except la paz]\nla => the\n{each("", "[rewrite]")}"
  expect dead("{above}\nla paz => x") == ["dead 5 by 3: la paz"]
}

test "a rule with exceptions can be dead, and then passes the blame on" {
  expect dead("[ignore]\nla\n[rewrite]\nla => lax [except la paz]\nla jolla => x")
    == ["dead 4 by 2: la", "dead 5 by 2: la jolla"]
}

test "a word that an exception lets through may bring another back" {
  expect dead("[ignore]\nb\n[rewrite]\na => x [except a c]\n[rewrite]\na => b\nb => y").is_empty()
}
