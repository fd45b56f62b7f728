// What `check` prints for a whole site, and for its loops, collapses and erased names.
import server/scenarios { CommandResult }
import /src/main { Files, run, three_stages }

test "sound rules pass, and --fired lists them" with scenarios {
  expected = """
    Line  Queries  Rule
       2        0  ignore hotels in
       4        1  st => saint
       6        0  saint petersburg <=> leningrad

    Ran 2 place names and 0 sample queries, which fired 1 of 3 rules.
    Found no problems.

    """
  expect run("check rules places --fired", Files { rules: three_stages })
    == CommandResult { stdout: expected }
}

const example_rules: [u8] = embed "../../example/rules.txt"
const example_places: [u8] = embed "../../example/destinations.csv"
const example_samples: [u8] = embed "../../example/samples.txt"

test "the example has each kind of problem" with scenarios {
  files = Files { rules: example_rules, places: example_places, samples: example_samples }
  done = run("check rules places samples", files)
  expect done.exit_code == 1
  expect done.stdout.lines().last()
    == "Found 4 wrong places, 2 collapses, 1 erased place, 1 loop, 1 runaway, 1 cancellation, 1 dead rule."
}

test "check shows the steps of every query that a problem affects" with scenarios {
  expected = """
    LOOP: a query goes around lines 2 and 3 forever
      St. Louis (destinations, line 2)
        0.  "st louis"
        1.  "saint louis"  word 1, line 2: st => saint
        2.  "st louis"     word 1, line 3: saint => st
        Step 2 is back at step 0, so this never ends.
      to\u{fffd}Saint-Malo (samples, line 1)
        0.  "to saint malo"
        1.  "to st malo"     word 2, line 3: saint => st
        2.  "to saint malo"  word 2, line 2: st => saint
        Step 2 is back at step 0, so this never ends.

    CANCELLATION: lines 4 and 6 change a query and then change it back
      Mt Isa (destinations, line 3)
        0.  "mt isa"
        1.  "mount isa"  word 1, line 4: mt => mount
        2.  "mt isa"     word 1, line 6: mount => mt

    Ran 2 place names and 1 sample query, which fired 4 of 4 rules.
    Found 1 loop, 1 cancellation.

    """

  // An escape mustn't reach the terminal.
  files = Files {
    rules: "[rewrite]\nst => saint\nsaint => st\nmt => mount\n[rewrite]\nmount => mt",
    samples: "to\u{1b}Saint-Malo",
  }

  expect run("check rules places samples", files)
    == CommandResult { exit_code: 1, stdout: expected }

  brief = run("check rules places samples --brief", files).stdout
  expect brief.contains("never ends.\n  and 1 more\n") and not brief.contains("malo")
}

test "a loop that only an exception leads into is shown with that rule's line" with scenarios {
  places = "id,name\nrom,Rome"
  expected = """
    LOOP: a query goes around lines 3 and 4 forever
      st regis (rules, line 2)
        0.  "st regis"
        1.  "saint regis"  word 1, line 3: st => saint
        2.  "st regis"     word 1, line 4: saint => st
        Step 2 is back at step 0, so this never ends.

    Ran 1 place name and 0 sample queries, which fired 0 of 3 rules.
    Found 1 loop.

    """
  files = Files {
    rules: "[rewrite]\nst => street [except St. Regis]\nst => saint\nsaint => st",
    places,
    samples: "",
  }

  expect run("check rules places samples", files)
    == CommandResult { exit_code: 1, stdout: expected }
}

test "even a brief report shows both sides of a collapse" with scenarios {
  expected = """
    COLLAPSE: North Dakota [nd] and South Dakota [sd] become the same query
      North Dakota (destinations, line 3)
        0.  "north dakota"
        1.  "dakota"        word 1, line 2: ignore north
      South Dakota (destinations, line 4)
        0.  "south dakota"
        1.  "dakota"        word 1, line 2: ignore south

    ERASED: nothing is left of a name of Nice [nce]
      Nice (destinations, line 2)
        0.  "nice"
        1.  ""      word 1, line 2: ignore nice

    Ran 3 place names and 0 sample queries, which fired 3 of 3 rules.
    Found 1 collapse, 1 erased place.

    """
  files = Files {
    rules: "[ignore]\nnice, north, south",
    places: "id,name\nnce,Nice\nnd,North Dakota\nsd,South Dakota",
  }

  expect run("check rules places --brief", files)
    == CommandResult { exit_code: 1, stdout: expected }
}

test "an escape in a place's name or id doesn't reach the terminal" with scenarios {
  files = Files { rules: "[ignore]\nnice", places: "id,name\nn\u{1b}ce,Nice\u{1b}" }
  expect run("check rules places", files).stdout.lines()[0]
    == "ERASED: nothing is left of a name of Nice\u{fffd} [n\u{fffd}ce]"
}
