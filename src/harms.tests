import ./fixture { version_of }

fn harms_of(earlier: Str, later: Str, rows: Str = "", samples: Str = "") -> List<Text> {
  find(version_of(earlier, rows, samples), version_of(later, rows, samples)).map(found => {
    "{if found.is_new { "new" } else { "worse" }} {fixture.summary(found.problem, found.cases)}"
  })
}

const st_loop = "[rewrite]\nst => saint\nsaint => st"

test "a new finding has all its examples, even a rule's own phrase" {
  expect harms_of("", st_loop, "stl,St Louis", "st malo") == ["new loop 2 3: St Louis, st malo"]
  expect harms_of("", st_loop) == ["new loop 2 3: st"]
}

test "a worse finding has just the names and samples that it didn't harm" {
  expect harms_of(st_loop, "{st_loop}\nste => st", "stl,St Louis\nfoy,Ste Foy", "ste anne\nst malo")
    == ["worse loop 2 3: Ste Foy, ste anne"]
}

test "a rule's own phrase makes nothing worse, and nor does a second copy of a dead rule" {
  expect harms_of(st_loop, "[rewrite]\nsaint => st\nst => saint").is_empty()
  expect harms_of("[ignore]\nthe, the", "[ignore]\nthe, the\nthe").is_empty()
}

test "a collapse is worse by the pairs of names that didn't meet" {
  rows = "a,N Bay\na,E Cove\nb,S Bay\nb,W Cove"
  expect harms_of("[ignore]\nn, s", "[ignore]\nn, s, e, w", rows)
    == ["worse collapse a b: E Cove, W Cove"]

  // The same names meet, though as another query.
  expect harms_of("[ignore]\nn, s", "[ignore]\nn, s\n[rewrite]\nbay => gulf", rows).is_empty()
}

test "a collapse is worse if two names meet that each met another before" {
  rows = "a,N Bay\na,E Cove\nb,S Bay\nb,W Cove"
  expect harms_of("[ignore]\nn, s, e, w", "[ignore]\nn, s, e, w\n[rewrite]\ncove => bay", rows)
    == ["worse collapse a b: E Cove, S Bay, N Bay, W Cove"]
}

// The answer is planted, and needs no model.
test "killing a working rule is new, however often and wherever it's written" {
  (heading, rule) = each(
    ("[ignore]", "the apple"),
    ("[rewrite]", "the apple => nyc"),
    ("[synonyms]", "the apple <=> the city"),
  )

  spare = each("", "\n[ignore]\nthe\n{heading}") + "\n{rule}"
  earlier = "{heading}\n{rule}{spare.repeat(each(0..3))}"
  later = "[ignore]\nthe\n{heading}\n{rule}{spare.repeat(each(0..3))}"
  expect harms_of(earlier, later).has("new dead 4 by 2: the apple")
}
