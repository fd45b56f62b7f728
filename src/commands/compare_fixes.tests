// What `compare` calls fixed, and what it doesn't.
import server/scenarios { CommandResult }
import /src/main { Files, la_places, run }

test "mending a loop shows what it hid" with scenarios {
  old_rules = """
    [ignore]
    the
    [rewrite]
    st => saint
    saint => st
    the big apple => new york
    """
  new_rules = "[ignore]\nthe\n[rewrite]\nst => saint\nbig apple => new york"
  places = "id,name\nyyt,St John\nysj,Saint John\nstl,St Louis"
  expected = """
    NEW WRONG PLACE: asking for St John [yyt] leads to Saint John [ysj]
      St John (destinations, line 2)
        0.  "st john"
        1.  "saint john"  word 1, line 4: st => saint
        Before: looped.

    NEW COLLAPSE: Saint John [ysj] and St John [yyt] become the same query
      Saint John (destinations, line 3)
        0.  "saint john"
        Before: looped.
      St John (destinations, line 2)
        0.  "st john"
        1.  "saint john"  word 1, line 4: st => saint
        Before: looped.

    Fixed, with the old line numbers:
      LOOP: a query goes around lines 4 and 5 forever
      DEAD RULE: line 6 (the big apple => new york) never fires, as line 2 always removes "the" in an earlier stage

    Ran 3 place names and 0 sample queries, and the searches changed for 3.
    New or worse: 1 wrong place, 1 collapse.
    Fixed: 1 loop, 1 dead rule.
    Not fixed: nothing.

    """
  expect run("compare old_rules new_rules places", Files { old_rules, new_rules, places })
    == CommandResult { exit_code: 1, stdout: expected }
}

test "a loop isn't fixed if an exception still leads into it" with scenarios {
  old_rules = "[rewrite]\nst => saint\nsaint => st"
  new_rules = "[rewrite]\nst => street [except St. Regis]\nst => saint\nsaint => st"
  places = "id,name\nrom,Rome"
  expected = """
    Ran 1 place name and 0 sample queries, and the searches changed for 0.
    New or worse: nothing.
    Fixed: nothing.
    Not fixed: 1 loop.

    """
  expect run("compare old_rules new_rules places", Files { old_rules, new_rules, places })
    == CommandResult { stdout: expected }
}

test "adding an exception fixes a wrong place" with scenarios {
  expected = """
    Fixed, with the old line numbers:
      WRONG PLACE: asking for La Paz [lpb] leads to Los Angeles [lax]

    Ran 3 place names and 2 sample queries, and the searches changed for 2.
    New or worse: nothing.
    Fixed: 1 wrong place.
    Not fixed: 1 wrong place.

    """
  files = Files {
    old_rules: "[rewrite]\nla => los angeles\n",
    new_rules: "[rewrite]\nla => los angeles [except la paz]\n",
    places: la_places,
    samples: "hotels in La Paz\nhotels in LA => lax\n",
  }

  expect run("compare old_rules new_rules places samples", files)
    == CommandResult { stdout: expected }
}

test "findings that a runaway or a wrong place may hide aren't fixed" with scenarios {
  old_rules = "[ignore]\nbath hotels\n[rewrite]\nla => los angeles"
  new_rules = """
    [rewrite]
    bath hotels => york hotels
    paz => paz bolivia
    la => los angeles
    """
  places = "id,name\nlax,Los Angeles\nlpb,La Paz\nbth,Bath\nyrk,York"
  samples = "Bath hotels"
  expected = """
    NEW WRONG PLACE: asking for Bath [bth] leads to York [yrk]
      Bath hotels (samples, line 1)
        0.  "bath hotels"
        1.  "york hotels"  word 1, line 2: bath hotels => york hotels
        Before: searched as "".

    NEW RUNAWAY: a query is expanded past the limit by line 3
      La Paz (destinations, line 3)
        0.  "la paz"
        1.  "la paz bolivia"          word 2, line 3: paz => paz bolivia
        2.  "la paz bolivia bolivia"  word 2, line 3: paz => paz bolivia
        Stopped: the query has gained more words than --max-growth allows.
        Before: searched as "los angeles paz".

    Line 2 (bath hotels => york hotels) is new, and fires in 1 finding above.
    Line 3 (paz => paz bolivia) is new, and fires in 1 finding above.

    Ran 4 place names and 1 sample query, and the searches changed for 2.
    New or worse: 1 wrong place, 1 runaway.
    Fixed: nothing.
    Not fixed: 1 wrong place, 1 lost place.

    """
  files = Files { old_rules, new_rules, places, samples }
  expect run("compare old_rules new_rules places samples --max-growth=1", files)
    == CommandResult { exit_code: 1, stdout: expected }
}

test "a runaway is fixed by a change that erases its name instead" with scenarios {
  expected = """
    NEW ERASED: nothing is left of a name of Rio [gig]
      Rio (destinations, line 2)
        0.  "rio"
        1.  ""     word 1, line 2: ignore rio
        Before: ran away.

    Line 2 (ignore rio) is new, and fires in 1 finding above.

    Fixed, with the old line numbers:
      RUNAWAY: a query is expanded past the limit by line 2

    Ran 1 place name and 0 sample queries, and the searches changed for 1.
    New or worse: 1 erased place.
    Fixed: 1 runaway.
    Not fixed: nothing.

    """
  files = Files {
    old_rules: "[rewrite]\nrio => rio grande\n",
    new_rules: "[ignore]\nrio\n",
    places: "id,name\ngig,Rio\n",
  }

  expect run("compare old_rules new_rules places", files)
    == CommandResult { exit_code: 1, stdout: expected }
}

test "a collapse that's listed with another partner isn't fixed" with scenarios {
  old_rules = "[ignore]\nfort, mount"
  new_rules = "[ignore]\nport, fort, mount"
  places = "id,name\na,Port Royal\nb,Fort Royal\nc,Mount Royal"
  expected = """
    NEW COLLAPSE: Port Royal [a] and Fort Royal [b] become the same query
      Port Royal (destinations, line 2)
        0.  "port royal"
        1.  "royal"       word 1, line 2: ignore port
        Before: searched as "port royal".
      Fort Royal (destinations, line 3)
        0.  "fort royal"
        1.  "royal"       word 1, line 2: ignore fort
        Before: searched as "royal".

    NEW COLLAPSE: Port Royal [a] and Mount Royal [c] become the same query
      Port Royal (destinations, line 2)
        0.  "port royal"
        1.  "royal"       word 1, line 2: ignore port
        Before: searched as "port royal".
      Mount Royal (destinations, line 4)
        0.  "mount royal"
        1.  "royal"        word 1, line 2: ignore mount
        Before: searched as "royal".

    Line 2 (ignore port) is new, and fires in 2 findings above.

    Ran 3 place names and 0 sample queries, and the searches changed for 1.
    New or worse: 2 collapses.
    Fixed: nothing.
    Not fixed: 1 collapse.

    """
  expect run("compare old_rules new_rules places", Files { old_rules, new_rules, places })
    == CommandResult { exit_code: 1, stdout: expected }
}

test "a dead rule isn't fixed by a rule that only makes check give up on it" with scenarios {
  old_rules = "[ignore]\nthe\n[rewrite]\nden haag => the hague\nthe big apple => new york"
  new_rules = "[ignore]\nthe\n[rewrite]\nden haag => the hague\nthe big apple => new york\napple store => apple"
  places = "id,name\nnyc,New York"
  expected = """
    Ran 1 place name and 0 sample queries, and the searches changed for 0.
    New or worse: nothing.
    Fixed: nothing.
    Not fixed: 1 dead rule.

    """
  expect run("compare old_rules new_rules places", Files { old_rules, new_rules, places })
    == CommandResult { stdout: expected }
}

test "an exception only fixes the dead rules that some query then fires" with scenarios {
  old_rules = "[rewrite]\nhotel => inn\n[rewrite]\nhotel ritz => ritz hotel\nhotel savoy => savoy hotel\nhotel => lodge"
  new_rules = "[rewrite]\nhotel => inn [except hotel california]\n[rewrite]\nhotel ritz => ritz hotel\nhotel savoy => savoy hotel\nhotel => lodge"
  places = "id,name\nrom,Rome"
  expected = """
    Fixed, with the old line numbers:
      DEAD RULE: line 6 (hotel => lodge) never fires, as line 2 always removes "hotel" in an earlier stage

    Ran 1 place name and 0 sample queries, and the searches changed for 0.
    New or worse: nothing.
    Fixed: 1 dead rule.
    Not fixed: 2 dead rules.

    """
  expect run("compare old_rules new_rules places", Files { old_rules, new_rules, places })
    == CommandResult { stdout: expected }
}

test "a dead rule isn't fixed unless every copy is seen to fire" with scenarios {
  expected = """
    Ran 1 place name and 0 sample queries, and the searches changed for 0.
    New or worse: nothing.
    Fixed: nothing.
    Not fixed: 1 dead rule.

    """
  files = Files {
    old_rules: "[rewrite]\nla => lax\nla => lax\n",
    new_rules: "[rewrite]\nla => lax [except la paz]\nla => lax [except la paz]\n",
    places: "id,name\nrom,Rome\n",
  }

  expect run("compare old_rules new_rules places", files) == CommandResult { stdout: expected }
}
