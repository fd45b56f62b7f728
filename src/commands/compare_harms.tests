// What `compare` shows as new or worse, and which rules it points to.
import server/scenarios { CommandResult }
import /src/main { Files, la_places, run }

test "compare shows new findings, what the old rules did, and where to look first" with scenarios {
  old_rules = """
    [ignore]
    hotels in
    [rewrite]
    st => saint
    saint => st
    the big apple => new york
    """
  new_rules = """
    [ignore]
    hotels in, the
    [rewrite]
    la => los angeles
    st => saint
    saint => st
    the big apple => new york
    """
  places = """
    id,name
    lax,Los Angeles
    lpb,La Paz
    lro,La Rochelle
    stl,St. Louis
    nyc,New York
    """
  samples = "hotels in La Paz\nhotels in LA => lax"
  expected = """
    NEW WRONG PLACE: asking for La Paz [lpb] leads to Los Angeles [lax]
      La Paz (destinations, line 3)
        0.  "la paz"
        1.  "los angeles paz"  word 1, line 4: la => los angeles
        Before: searched as "la paz".
      hotels in La Paz (samples, line 1)
        0.  "hotels in la paz"
        1.  "la paz"            word 1, line 2: ignore hotels in
        2.  "los angeles paz"   word 1, line 4: la => los angeles
        Before: searched as "la paz".

    NEW WRONG PLACE: asking for La Rochelle [lro] leads to Los Angeles [lax]
      La Rochelle (destinations, line 4)
        0.  "la rochelle"
        1.  "los angeles rochelle"  word 1, line 4: la => los angeles
        Before: searched as "la rochelle".

    NEW DEAD RULE: line 7 (the big apple => new york) never fires, as line 2 always removes "the" in an earlier stage
      the big apple (rules, line 7)
        0.  "the big apple"
        1.  "big apple"      word 1, line 2: ignore the
        Before: searched as "new york".

    Line 4 (la => los angeles) is new, and fires in 2 findings above.
    Line 2 (ignore the) is new, and fires in 1 finding above.

    Ran 5 place names and 2 sample queries, and the searches changed for 4.
    New or worse: 2 wrong places, 1 dead rule.
    Fixed: nothing.
    Not fixed: 1 loop.

    """
  files = Files { old_rules, new_rules, places, samples }
  expect run("compare old_rules new_rules places samples", files)
    == CommandResult { exit_code: 1, stdout: expected }
}

test "a new rule counts if it only fires for the second name of a pair" with scenarios {
  files = Files {
    old_rules: "[ignore]\nn",
    new_rules: "[ignore]\nn, s",
    places: "id,name\na,N Bay\nb,S Bay",
  }

  done = run("compare old_rules new_rules places", files)

  expect done.stdout.contains("\nLine 2 (ignore s) is new, and fires in 1 finding above.\n")
}

test "a brief comparison shows the first sample that's newly harmed" with scenarios {
  old_rules = "[rewrite]\nparis inn => rome inn\n[synonyms]\nhotel <=> motel"
  new_rules = """
    [ignore]
    cheap
    bath spa
    [rewrite]
    paris hotel => paris inn
    paris inn => rome inn
    [synonyms]
    hotel <=> motel
    """
  places = "id,name\npar,Paris\nrom,Rome\nbth,Bath"
  samples = """
    Paris inn
    Paris hotel
    cheap Paris hotel
    Bath spa
    cheap Bath spa
    Rome hotel
    """
  expected = """
    WORSE WRONG PLACE: asking for Paris [par] leads to Rome [rom]
      Paris hotel (samples, line 2)
        0.  "paris hotel"
        1.  "paris inn"    word 1, line 5: paris hotel => paris inn
        2.  "rome inn"     word 1, line 6: paris inn => rome inn
        Before: searched as "paris hotel" or "paris motel".
      and 1 more

    NEW LOST PLACE: asking for Bath [bth] no longer finds it
      Bath spa (samples, line 4)
        0.  "bath spa"
        1.  ""          word 1, line 3: ignore bath spa
        Before: searched as "bath spa".
      and 1 more

    Line 3 (ignore bath spa) is new, and fires in 1 finding above.
    Line 5 (paris hotel => paris inn) is new, and fires in 1 finding above.

    Ran 3 place names and 6 sample queries, and the searches changed for 4.
    New or worse: 1 wrong place, 1 lost place.
    Fixed: nothing.
    Not fixed: 1 wrong place.

    """
  files = Files { old_rules, new_rules, places, samples }
  expect run("compare old_rules new_rules places samples --brief", files)
    == CommandResult { exit_code: 1, stdout: expected }
}

test "a brief comparison shows the first new pair of a collapse, and counts the other names"
    with scenarios {
  expected = """
    WORSE COLLAPSE: North Bay [a] and South Bay [b] become the same query
      East Cove (destinations, line 3)
        0.  "east cove"
        1.  "cove"       word 1, line 2: ignore east
        Before: searched as "east cove".
      West Cove (destinations, line 6)
        0.  "west cove"
        1.  "cove"       word 1, line 2: ignore west
        Before: searched as "west cove".
      and 2 more

    Line 2 (ignore east) is new, and fires in 1 finding above.
    Line 2 (ignore west) is new, and fires in 1 finding above.

    Ran 6 place names and 0 sample queries, and the searches changed for 4.
    New or worse: 1 collapse.
    Fixed: nothing.
    Not fixed: 1 collapse.

    """
  files = Files {
    old_rules: "[ignore]\nnorth, south\n",
    new_rules: "[ignore]\nnorth, south, east, west, upper, lower\n",
    places: "id,name\na,North Bay\na,East Cove\na,Upper Falls\nb,South Bay\nb,West Cove\nb,Lower Falls\n",
  }

  expect run("compare old_rules new_rules places --brief", files)
    == CommandResult { exit_code: 1, stdout: expected }
}

test "a second wrong place is new, though the words already led to another" with scenarios {
  old_rules = "[rewrite]\nla => los angeles"
  new_rules = "[rewrite]\nla => los angeles\nga => gabon"
  places = "id,name\nlgc,La Grange GA\nlax,Los Angeles\ngab,Gabon"
  expected = """
    NEW WRONG PLACE: asking for La Grange GA [lgc] leads to Gabon [gab]
      La Grange GA (destinations, line 2)
        0.  "la grange ga"
        1.  "los angeles grange ga"     word 1, line 2: la => los angeles
        2.  "los angeles grange gabon"  word 4, line 3: ga => gabon
        Before: searched as "los angeles grange ga".

    Line 3 (ga => gabon) is new, and fires in 1 finding above.

    Ran 3 place names and 0 sample queries, and the searches changed for 1.
    New or worse: 1 wrong place.
    Fixed: nothing.
    Not fixed: 1 wrong place.

    """
  expect run("compare old_rules new_rules places", Files { old_rules, new_rules, places })
    == CommandResult { exit_code: 1, stdout: expected }
}

test "removing an exception makes a wrong place worse, and the rule isn't new" with scenarios {
  expected = """
    WORSE WRONG PLACE: asking for La Paz [lpb] leads to Los Angeles [lax]
      hotels in La Paz (samples, line 1)
        0.  "hotels in la paz"
        1.  "hotels in los angeles paz"  word 3, line 2: la => los angeles
        Before: searched as "hotels in la paz".

    Ran 3 place names and 2 sample queries, and the searches changed for 1.
    New or worse: 1 wrong place.
    Fixed: nothing.
    Not fixed: 2 wrong places.

    """
  files = Files {
    old_rules: "[rewrite]\nla => los angeles [except in la paz]\n",
    new_rules: "[rewrite]\nla => los angeles\n",
    places: la_places,
    samples: "hotels in La Paz\nhotels in LA => lax\n",
  }

  expect run("compare old_rules new_rules places samples", files)
    == CommandResult { exit_code: 1, stdout: expected }
}

test "a collapse that was listed with another partner isn't new" with scenarios {
  old_rules = "[ignore]\nport, fort, mount"
  new_rules = "[ignore]\nfort, mount"
  places = "id,name\na,Port Royal\nb,Fort Royal\nc,Mount Royal"
  expected = """
    Fixed, with the old line numbers:
      COLLAPSE: Port Royal [a] and Fort Royal [b] become the same query
      COLLAPSE: Port Royal [a] and Mount Royal [c] become the same query

    Ran 3 place names and 0 sample queries, and the searches changed for 1.
    New or worse: nothing.
    Fixed: 2 collapses.
    Not fixed: nothing.

    """
  expect run("compare old_rules new_rules places", Files { old_rules, new_rules, places })
    == CommandResult { stdout: expected }
}

test "killing a rule that's written twice is new" with scenarios {
  old_rules = "[rewrite]\nthe big apple => new york\nthe big apple => new york"
  new_rules = "[ignore]\nthe\n[rewrite]\nthe big apple => new york\nthe big apple => new york"
  places = "id,name\nnyc,New York"
  expected = """
    NEW DEAD RULE: line 4 (the big apple => new york) never fires, as line 2 always removes "the" in an earlier stage
      the big apple (rules, line 4)
        0.  "the big apple"
        1.  "big apple"      word 1, line 2: ignore the
        Before: searched as "new york".

    Line 2 (ignore the) is new, and fires in 1 finding above.

    Ran 1 place name and 1 sample query, and the searches changed for 1.
    New or worse: 1 dead rule.
    Fixed: nothing.
    Not fixed: 1 dead rule.

    """
  files = Files { old_rules, new_rules, places, samples: "the big apple => nyc" }
  expect run("compare old_rules new_rules places samples", files)
    == CommandResult { exit_code: 1, stdout: expected }
}

test "tidying the rules shows nothing" with scenarios {
  old_rules = """
    [ignore]
    the, nice
    [rewrite]
    mt => mount
    st => saint
    saint => st
    [rewrite]
    mount => mt
    [synonyms]
    den haag <=> the hague
    """
  new_rules = """
    # Tidied
    [ignore]
    Nice
    hague
    The
    [rewrite]
    St. => Saint
    Saint => St.
    [rewrite]
    Mt => Mount
    [rewrite]
    Mount => Mt
    [synonyms]
    The Hague <=> Den Haag
    """
  places = "id,name\nnce,Nice\nisa,Mt Isa\nstl,St. Louis"
  expected = """
    Ran 3 place names and 0 sample queries, and the searches changed for 0.
    New or worse: nothing.
    Fixed: nothing.
    Not fixed: 1 erased place, 1 loop, 1 cancellation, 1 dead rule.

    """
  expect run("compare old_rules new_rules places", Files { old_rules, new_rules, places })
    == CommandResult { stdout: expected }
}

test "searches that are only listed in another order haven't changed" with scenarios {
  files = Files {
    old_rules: "[synonyms]\na <=> b <=> c",
    new_rules: "[synonyms]\na <=> c <=> b",
    places: "id,name\nx,A",
  }

  done = run("compare old_rules new_rules places", files)

  expect done.stdout.lines()[0]
    == "Ran 1 place name and 0 sample queries, and the searches changed for 0."
}
