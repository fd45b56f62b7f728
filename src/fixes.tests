import ./fixture { version_of }

fn fixed_by(earlier: Str, later: Str, rows: Str = "", samples: Str = "") -> List<Text> {
  find(version_of(earlier, rows, samples), version_of(later, rows, samples)).map(fixture.label)
}

const st_loop = "[rewrite]\nst => saint\nsaint => st"

test "a finding is fixed once the new rules don't have it" {
  expect fixed_by(st_loop, "[rewrite]\nst => saint", "stl,St Louis") == ["loop 2 3"]
  expect fixed_by(st_loop, "# Moved\n{st_loop}", "stl,St Louis").is_empty()
}

test "a collapse isn't fixed by listing its places with another partner" {
  rows = "a,Port Royal\nb,Fort Royal\nc,Mount Royal"
  expect fixed_by("[ignore]\nfort, mount", "[ignore]\nport, fort, mount", rows).is_empty()
}

test "a finding isn't fixed if any of its queries now loops or runs away" {
  halt = each("[rewrite]\nb => b", "[rewrite]\nb => b b")
  expect fixed_by("[ignore]\na, b", halt, "x,A\nx,B").is_empty()
  expect fixed_by("[ignore]\na, b", halt, "x,A\ny,B") == ["erased x"]
  expect fixed_by("[rewrite]\nb => a", halt, "x,A\ny,B").is_empty()
  expect fixed_by("[ignore]\na b", halt, "x,A", "a b").is_empty()
  expect fixed_by("[rewrite]\nb => c\n[rewrite]\nc => b", halt).is_empty()
  expect fixed_by("[rewrite]\nb => c\nc => b", halt).is_empty()
  expect fixed_by("[rewrite]\nb => b c", halt).is_empty()
}

test "a dead rule is fixed even if its phrase now loops" {
  expect fixed_by("[ignore]\nb\n[rewrite]\nb => b", "[rewrite]\nb => b") == ["dead 4 by 2"]
}

test "an exception only fixes the dead rules that it lets words through to" {
  below = "la paz => lpb\nla jolla => san"
  expect fixed_by("[rewrite]\nla => lax\n{below}", "[rewrite]\nla => lax [except la paz]\n{below}")
    == ["dead 3 by 2"]
}

// Below this, `check` is silent about any rule whose phrase ends with "hotel".
const leaky = "[rewrite]\nhotel => inn [except hotel california]"

test "a dead rule is fixed by a name, a sample or a phrase of the new rules that fires it" {
  below = "[rewrite]\nold hotel => manor"
  earlier = "[rewrite]\nhotel => inn\n{below}"
  later = "{leaky}\n{below}"
  expect fixture.problems(later).is_empty() and fixed_by(earlier, later).is_empty()

  query = "old hotel california"
  expect fixed_by(earlier, later, rows: "x,{query}") == ["dead 4 by 2"]
  expect fixed_by(earlier, later, samples: query) == ["dead 4 by 2"]
  rule = each("{query} => x", "x => {query}", "old => x [except {query}]")
  expect fixed_by(earlier, "{later}\n[rewrite]\n{rule}") == ["dead 4 by 2"]
}

test "a dead rule is fixed by deleting or rewording it" {
  later = each("", "[rewrite]\nbig apple => nyc")
  expect fixed_by("[ignore]\nthe\n[rewrite]\nthe big apple => nyc", "[ignore]\nthe\n{later}")
    == ["dead 4 by 2"]
}

test "a synonym's dead phrase isn't fixed by a swap that the synonym led up to" {
  below = "[synonyms]\nold hotel <=> manor <=> villa\nhotel x <=> hotel y\n"
  earlier = "[rewrite]\nhotel => inn\n{below}"
  expect not fixed_by(earlier, "{leaky}\n{below}", samples: "manor x").has("dead 4 by 2")
  expect fixed_by(earlier, "{leaky}\n{below}", samples: "old hotel california").has("dead 4 by 2")
}

test "a dead copy of a rule isn't fixed because another copy fires" {
  (plain, excepted) = ("\nla => lax", "\nla => lax [except la paz]")
  earlier = "[rewrite]{plain}{plain}"
  expect fixed_by(earlier, "[rewrite]{excepted}{excepted}").is_empty()
  expect fixed_by(earlier, "[rewrite]{excepted}{plain}") == ["dead 3 by 2"]
  expect fixed_by(earlier, "[rewrite]{plain}") == ["dead 3 by 2"]
}

test "copies of a synonym in one stage are fixed together" {
  twice = "[synonyms]\nthe uk <=> the isles\nthe uk <=> the isles"
  expect fixed_by("[ignore]\nthe\n{twice}", twice).size == 4
}

test "only a lost place is hidden by a wrong place" {
  rows = "bth,Bath\nyrk,York\nely,Ely"
  to_york = "[rewrite]\nbath inn => york inn"
  expect fixed_by("[ignore]\nbath inn, bath spa", to_york, rows, "bath spa\nbath inn").is_empty()
  expect fixed_by("[ignore]\nbath spa", to_york, rows, "bath spa\nbath inn") == ["lost bth"]
  expect fixed_by("[rewrite]\nbath inn => ely inn", to_york, rows, "bath inn")
    == ["sent bth to ely"]
}

test "a wrong place isn't fixed by sending its words to a second one as well" {
  rows = "lgc,La Grange GA\nlax,Los Angeles\ngab,Gabon"
  earlier = "[rewrite]\nga => gabon"
  expect fixed_by(earlier, "{earlier}\nla => los angeles", rows).is_empty()
}

test "a cancellation isn't fixed by deleting the rule whose phrase showed it" {
  rules = "[rewrite]\na => b\n[rewrite]\nb x => c x\n[rewrite]\ny c => y a"
  shown = "{rules}\n[rewrite]\nz => y a x"
  expect fixture.problems(rules).is_empty()
  expect fixed_by(shown, rules).is_empty()
  expect fixed_by(shown, "[rewrite]\na => b") == ["cancel 2 4 6"]
}
