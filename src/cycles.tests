import ./fixture { problems }

test "a loop is one finding, wherever a query enters it" {
  rules = "[rewrite]\nste => st\nst => saint\nsaint => st"
  expect problems(rules, "stl,St. Louis\nmal,Saint-Malo", "ste foy")
    == ["loop 3 4: St. Louis, Saint-Malo, ste foy"]
}

test "a loop that no name or sample enters is shown with a rule's own words" {
  expect problems("[rewrite]\na => b\nb => c\nc => a") == ["loop 2 3 4: a"]
}

test "synonyms in a ring, or said twice, neither loop nor cancel" {
  expect problems("[synonyms]\na <=> b\nb <=> c\nc <=> a\n[synonyms]\nb <=> a").is_empty()
}

test "a runaway is blamed on the rules that keep firing" {
  expect problems("[rewrite]\nny => new york\nnew york => new york city", samples: "ny\nnew york")
    == ["runaway 3: ny, new york"]
  expect problems("[synonyms]\na <=> b <=> c", samples: "a a\na a a") == ["runaway 2: a a a"]
}

test "synonyms that contain each other don't run away, since the longer one matches" {
  expect problems("[synonyms]\nbeach <=> sea resort\nresort <=> beach club").is_empty()
}

test "a runaway in which no rule fires twice is blamed on its last stage" {
  expect problems("[ignore]\nthe\n[rewrite]\na => b c d e f g h", samples: "the a")
    == ["runaway 4: the a"]
}

test "a later stage of any kind can cancel an earlier one" {
  expect problems("[rewrite]\nmt => mount\n[rewrite]\nmount => mt", "isa,Mt Isa")
    == ["cancel 2 4: Mt Isa"]
  expect problems("[rewrite]\nisle man => isle of man\n[ignore]\nof") == ["cancel 2 4: isle man"]
  expect problems("[synonyms]\nrome <=> roma\n[rewrite]\nroma => rome") == ["cancel 2 4: rome"]
  expect problems("[rewrite]\nroma => rome\n[synonyms]\nrome <=> roma")
    == ["dead 4 by 2: roma", "cancel 2 4: roma"]
}

test "a cancellation that needs other words beside it is found from a rule's right side" {
  expect problems("[rewrite]\nst => saint\n[rewrite]\nsaint louis => st louis")
    == ["cancel 2 4: st louis"]
}

test "a query is shown once, however many of its variants have the cancellation" {
  expect problems("[rewrite]\na => b\n[rewrite]\nb => a\n[synonyms]\nx <=> y", samples: "a x")
    == ["cancel 2 4: a x"]
}
