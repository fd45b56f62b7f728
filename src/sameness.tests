import ./fixture
import ./rulebook

fn are_alike(first: Str, second: Str) -> Bool {
  listed = rulebook.parse("{first}\n{second}").rules
  likeness(listed[0]) == likeness(listed[1])
}

test "rules are alike if they have the same kind and phrases" {
  expect are_alike("[ignore]\nthe", "[ignore]\n# An article\nThe")
  expect are_alike("[rewrite]\nst => saint", "St. => Saint")
  expect are_alike("[synonyms]\na <=> b <=> c", "c <=> a <=> b <=> a")
  expect not are_alike("[rewrite]\na => b", "b => a")
  expect not are_alike("[rewrite]\na => b", "[synonyms]\na <=> b")
  expect not are_alike("[rewrite]\na b => c", "a => b c")
  expect not are_alike("[ignore]\na", "[synonyms]\na <=> a")
  expect not are_alike("[synonyms]\na <=> b", "a <=> b <=> c")
}

// How many findings of the first rules are also findings of the second.
fn in_common(first: Str, second: Str, rows: Str = "") -> Int {
  others = fixture.results_of(second, rows).findings.cases.keys().map(identity)
  fixture.results_of(first, rows).findings.cases
    .count((problem, _) => others.has(identity(problem)))
}

test "a loop is the same wherever its rules are written, but not with other rules" {
  rules = "[rewrite]\na => b\nb => a"
  expect in_common(rules, "[ignore]\nthe\n[rewrite]\nb => a\na => b") == 1
  expect in_common(rules, "[rewrite]\na => b\nb => c\nc => a") == 0
  expect in_common(rules, "[rewrite]\na => b\n[rewrite]\nb => a") == 0  // That's a cancellation.
}

test "blaming two alike rules is the same as blaming one" {
  once = rulebook.parse("[rewrite]\na => b\nb => a").rules
  twice = rulebook.parse("[rewrite]\na => b\nb => a\na => b").rules
  expect identity(:cancellation(once)) == identity(:cancellation(twice))
  expect identity(:runaway(once)) != identity(:endless_loop(once))
}

test "a dead rule is the same whatever blocks it, but not with another phrase" {
  synonym = "[synonyms]\nthe uk <=> great britain"
  expect in_common("[ignore]\nthe\n{synonym}", "[ignore]\nuk\n{synonym}") == 1
  expect in_common("[ignore]\nthe\n{synonym}", "[ignore]\ngreat\n{synonym}") == 0
}

test "a wrong place is the same by any rules, but not with the roles swapped" {
  rows = "par,Paris\nrom,Rome"
  expect in_common("[rewrite]\nparis => rome", "[rewrite]\nparis => x\nx => rome", rows) == 2

  // Only the collapse is left.
  expect in_common("[rewrite]\nparis => rome", "[rewrite]\nrome => paris", rows) == 1
}
