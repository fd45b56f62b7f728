import ./fixture { results_of }

test "a rule counts once for each name or sample that sets it off" {
  rules = "[ignore]\nthe, cheap\n[synonyms]\na <=> b\n[rewrite]\nb => a\nx => x"
  expect results_of(rules, "hag,The Hague", "the the a\nthe x").fired_on == [3, 0, 1, 1, 1]
}

test "the rule that a query is halted at has fired" {
  expect results_of("[synonyms]\na <=> b b b b b b", samples: "a").fired_on == [1]
}
