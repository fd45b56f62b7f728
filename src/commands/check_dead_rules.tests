// What `check` prints for dead rules.
import server/scenarios { CommandResult }
import /src/main { Files, run }

test "a dead rule is shown with what happens to its words" with scenarios {
  expected = """
    DEAD RULE: line 3 (ignore the best) never fires, as line 2 always removes "the" first
      the best (rules, line 3)
        0.  "the best"
        1.  "best"      word 1, line 2: ignore the

    DEAD RULE: line 5 (the uk <=> gb) never starts from "the uk" unless it has already changed the query, as line 2 always removes "the" in an earlier stage
      the uk (rules, line 5)
        0.  "the uk"
        1.  "uk"      word 1, line 2: ignore the

    Ran 2 place names and 0 sample queries, which fired 0 of 3 rules.
    Found 2 dead rules.

    """
  files = Files { rules: "[ignore]\nthe\nthe best\n[synonyms]\nthe uk <=> gb" }
  expect run("check rules places", files) == CommandResult { exit_code: 1, stdout: expected }
}

test "a synonym's dead phrase is only dead until that synonym has changed the query"
    with scenarios {
  expected = """
    DEAD RULE: line 4 (den haag <=> the hague) never starts from "the hague" unless it has already changed the query, as line 2 always removes "the" in an earlier stage
      the hague (rules, line 4)
        0.  "the hague"
        1.  "hague"      word 1, line 2: ignore the

    Ran 1 place name and 1 sample query, which fired 2 of 3 rules.
    Found 1 dead rule.

    """
  files = Files {
    rules: "[ignore]\nthe\n[synonyms]\nden haag <=> the hague\nhague zoo <=> hague park",
    places: "id,name\nhag,Den Haag",
    samples: "den haag zoo",
  }

  expect run("trace rules 'den haag zoo'", files).stdout.contains("line 4: the hague <=> den haag")
  expect run("check rules places samples", files)
    == CommandResult { exit_code: 1, stdout: expected }
}

test "of a phrase that one line ignores twice, only the repeat is called dead" with scenarios {
  expected = """
    DEAD RULE: a repeat on line 2 (ignore the) never fires, as line 2 always removes "the" first
      the (rules, line 2)
        0.  "the"
        1.  ""     word 1, line 2: ignore the

    Ran 2 place names and 0 sample queries, which fired 0 of 3 rules.
    Found 1 dead rule.

    """
  expect run("check rules places", Files { rules: "[ignore]\nthe, cheap, The" })
    == CommandResult { exit_code: 1, stdout: expected }
}

test "a line with exceptions is only said to remove a phrase that never gets past it"
    with scenarios {
  expected = """
    DEAD RULE: line 4 (la jolla => san diego) never fires, as line 2 always removes "la jolla" first
      la jolla (rules, line 4)
        0.  "la jolla"
        1.  "lax jolla"  word 1, line 2: la => lax

    Ran 2 place names and 0 sample queries, which fired 0 of 3 rules.
    Found 1 dead rule.

    """
  files = Files {
    rules: "[rewrite]\nla => lax [except la paz]\nla paz => lpb\nla jolla => san diego",
  }

  expect run("check rules places", files) == CommandResult { exit_code: 1, stdout: expected }
}
