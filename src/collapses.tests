import ./fixture { problems }

test "names that end as the same query collapse" {
  expect problems("[ignore]\nnorth, south", "nd,North Dakota\nsd,South Dakota\nor,Oregon")
    == ["collapse nd sd: North Dakota, South Dakota"]
}

test "every place of a larger group is named" {
  expect problems("[ignore]\nn, s, e", "n,N Bay\ns,S Bay\ne,E Bay")
    == ["collapse n s: N Bay, S Bay", "collapse e n: E Bay, N Bay"]
}

test "two names that meet in several variants are shown once" {
  expect problems("[ignore]\nn, s\n[synonyms]\nbay <=> cove", "n,N Bay\ns,S Bay")
    == ["collapse n s: N Bay, S Bay"]
}

test "a collapse through a synonym is shown by the variants that meet" {
  found = fixture.results_of("[synonyms]\ngeorgia <=> ga <=> gabon", "geo,Georgia\ngab,Gabon")
  pairs = found.findings.cases.entry_list().filter(entry => entry.key is :collapse(_))
  sides = pairs
    .flat_map(entry => entry.value)
    .flat_map(case => case.examples().map(side => copy side.trace))
  expect sides.map(side => "{side.original.join(" ")} ends as {side.query().join(" ")}")
    == ["gabon ends as georgia", "georgia ends as georgia"]
}

test "places that already shared a name aren't blamed" {
  rules = "[rewrite]\nspringfield => spfld\nparis texas => paris france"
  expect problems(rules, "il,Springfield\nmo,SPRINGFIELD!").is_empty()
  expect problems(rules, "fr,Paris\nfr,Paris France\ntx,Paris\ntx,Paris Texas").is_empty()
}

test "namesakes still collapse with a stranger" {
  expect problems("[ignore]\nn, s", "a,N Bay\nb,N Bay\nc,S Bay")
    == ["collapse a c: N Bay, S Bay", "collapse b c: N Bay, S Bay"]
}

test "two names of one place may become one" {
  expect problems("[rewrite]\nbombay => mumbai", "bom,Mumbai\nbom,Bombay").is_empty()
}

test "names with no words left are each erased, and don't collapse" {
  expect problems("[ignore]\nnice, best", "nce,Nice\nbst,Best")
    == ["erased nce: Nice", "erased bst: Best"]
}
