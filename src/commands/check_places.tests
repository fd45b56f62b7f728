// What `check` prints for wrong places and lost places.
import server/scenarios { CommandResult }
import /src/main { Files, la_places, run }

test "a wrong place is shown with the whole chain that leads there" with scenarios {
  expected = """
    WRONG PLACE: asking for St. Louis [stl] leads to Mt Isa [isa]
      The Gateway City (samples, line 1)
        0.  "the gateway city"
        1.  "gateway city"      word 1, line 2: ignore the
        2.  "outback city"      word 1, line 4: gateway => outback
        3.  "mt isa"            word 1, line 6: outback city <=> mt isa

    Ran 2 place names and 1 sample query, which fired 3 of 3 rules.
    Found 1 wrong place.

    """
  files = Files {
    rules: "[ignore]\nthe\n[rewrite]\ngateway => outback\n[synonyms]\nmt isa <=> outback city",
    samples: "The Gateway City => stl",
  }

  expect run("check rules places samples", files)
    == CommandResult { exit_code: 1, stdout: expected }
}

test "a wrong place is found if a later step breaks up the exception" with scenarios {
  expected = """
    WRONG PLACE: asking for La Paz [lpb] leads to Los Angeles [lax]
      La Paz (destinations, line 3)
        0.  "la paz"
        1.  "la peace"           word 2, line 3: paz => peace
        2.  "los angeles peace"  word 1, line 2: la => los angeles

    Ran 3 place names and 0 sample queries, which fired 2 of 2 rules.
    Found 1 wrong place.

    """
  files = Files {
    rules: "[rewrite]\nla => los angeles [except la paz, la rochelle]\npaz => peace\n",
    places: la_places,
  }

  expect run("check rules places", files) == CommandResult { exit_code: 1, stdout: expected }
}

test "each wrong place is a finding, and those named outright come first" with scenarios {
  places = "id,name\npar,Paris\nhag,The Hague\nyrk,York\nnyc,New York\nrom,Rome\nrga,Rome"
  expected = """
    WRONG PLACE: asking for Paris [par] leads to Rome [rom]
      Paris tour (samples, line 1)
        0.  "paris tour"
        1.  "hague rome new york rome"  word 1, line 4: paris tour => hague rome new york rome

    WRONG PLACE: asking for Paris [par] leads to New York [nyc]
      Paris tour (samples, line 1)
        0.  "paris tour"
        1.  "hague rome new york rome"  word 1, line 4: paris tour => hague rome new york rome

    WRONG PLACE: asking for Paris [par] leads to The Hague [hag]
      Paris tour (samples, line 1)
        0.  "paris tour"
        1.  "hague rome new york rome"  word 1, line 4: paris tour => hague rome new york rome

    Ran 5 place names and 1 sample query, which fired 2 of 2 rules.
    Found 3 wrong places.

    """
  files = Files {
    rules: "[ignore]\nthe\n[rewrite]\nparis tour => hague rome new york rome",
    places,
    samples: "Paris tour",
  }

  expect run("check rules places samples", files)
    == CommandResult { exit_code: 1, stdout: expected }
}

test "two names that the rules make the same each get a finding" with scenarios {
  expected = """
    WRONG PLACE: asking for New York [nyc] leads to York [yrk]
      New York (destinations, line 3)
        0.  "new york"
        1.  "york"      word 1, line 2: ignore new

    WRONG PLACE: asking for Leeds [lba] leads to York [yrk]
      Leeds inn (samples, line 1)
        0.  "leeds inn"
        1.  "york inn"   word 1, line 4: leeds inn => york inn

    WRONG PLACE: asking for Leeds [lba] leads to New York [nyc]
      Leeds inn (samples, line 1)
        0.  "leeds inn"
        1.  "york inn"   word 1, line 4: leeds inn => york inn

    COLLAPSE: New York [nyc] and York [yrk] become the same query
      New York (destinations, line 3)
        0.  "new york"
        1.  "york"      word 1, line 2: ignore new
      York (destinations, line 4)
        0.  "york"

    Ran 3 place names and 1 sample query, which fired 2 of 2 rules.
    Found 3 wrong places, 1 collapse.

    """
  files = Files {
    rules: "[ignore]\nnew\n[rewrite]\nleeds inn => york inn\n",
    places: "id,name\nlba,Leeds\nnyc,New York\nyrk,York\n",
    samples: "Leeds inn\n",
  }

  expect run("check rules places samples", files)
    == CommandResult { exit_code: 1, stdout: expected }
}

test "a lost place is shown with each sample that loses it" with scenarios {
  rules = "[ignore]\nnice hotels\n[rewrite]\nparis france => paris"
  places = "id,name\nnce,Nice\npar,Paris\nfr,France\nrom,Rome"
  samples = """
    Nice hotels
    nice hotels in Rome
    Paris, France
    nice hotels France => nce
    """
  expected = """
    LOST PLACE: asking for Nice [nce] no longer finds it
      Nice hotels (samples, line 1)
        0.  "nice hotels"
        1.  ""             word 1, line 2: ignore nice hotels
      nice hotels France (samples, line 4)
        0.  "nice hotels france"
        1.  "france"              word 1, line 2: ignore nice hotels

    Ran 4 place names and 4 sample queries, which fired 2 of 2 rules.
    Found 1 lost place.

    """
  expect run("check rules places samples", Files { rules, places, samples })
    == CommandResult { exit_code: 1, stdout: expected }
}

test "a lost place is shown once for a sample, by its first search" with scenarios {
  rules = "[rewrite]\nbath hotels => spa hotels\n[synonyms]\nhotels <=> inns"
  places = "id,name\nbth,Bath"
  samples = "Bath hotels or Bath hotels"
  expected = """
    LOST PLACE: asking for Bath [bth] no longer finds it
      Bath hotels or Bath hotels (samples, line 1)
        0.  "bath hotels or bath hotels"
        1.  "spa hotels or bath hotels"   word 1, line 2: bath hotels => spa hotels
        2.  "spa hotels or spa hotels"    word 4, line 2: bath hotels => spa hotels

    Ran 1 place name and 1 sample query, which fired 2 of 2 rules.
    Found 1 lost place.

    """
  expect run("check rules places samples", Files { rules, places, samples })
    == CommandResult { exit_code: 1, stdout: expected }
}

test "lost places follow erased ones, and can be brief" with scenarios {
  rules = """
    [ignore]
    nice
    [rewrite]
    springfield inn => motel
    paris inn => rome inn
    """
  places = "id,name\nnce,Nice\npar,Paris\nrom,Rome\nmo,Springfield\nil,Springfield"
  samples = """
    Springfield inn
    cheap Springfield inn => il
    Paris inn => par
    Nice bars
    """
  expected = """
    WRONG PLACE: asking for Paris [par] leads to Rome [rom]
      Paris inn (samples, line 3)
        0.  "paris inn"
        1.  "rome inn"   word 1, line 5: paris inn => rome inn

    ERASED: nothing is left of a name of Nice [nce]
      Nice (destinations, line 2)
        0.  "nice"
        1.  ""      word 1, line 2: ignore nice

    LOST PLACE: asking for Springfield [mo] no longer finds it
      Springfield inn (samples, line 1)
        0.  "springfield inn"
        1.  "motel"            word 1, line 4: springfield inn => motel

    LOST PLACE: asking for Springfield [il] no longer finds it
      Springfield inn (samples, line 1)
        0.  "springfield inn"
        1.  "motel"            word 1, line 4: springfield inn => motel
      and 1 more

    LOST PLACE: asking for Nice [nce] no longer finds it
      Nice bars (samples, line 4)
        0.  "nice bars"
        1.  "bars"       word 1, line 2: ignore nice

    Ran 4 place names and 4 sample queries, which fired 3 of 3 rules.
    Found 1 wrong place, 1 erased place, 3 lost places.

    """
  expect run("check rules places samples --brief", Files { rules, places, samples })
    == CommandResult { exit_code: 1, stdout: expected }
}

test "samples that keep their places pass" with scenarios {
  rules = """
    [ignore]
    big apple
    [rewrite]
    bombay => mumbai
    paris to rome => rome to paris
    springfield inn => lincoln's home inn
    [synonyms]
    bath hotels <=> spa hotels
    """
  places = """
    id,name
    bom,Bombay
    par,Paris
    rom,Rome
    il,Springfield
    il,Lincoln's Home
    mo,Springfield
    bth,Bath
    nyc,New York
    """
  samples = """
    Bombay hotels
    Paris to Rome
    Springfield inn => mo
    Bath hotels => bth
    big apple tours => nyc
    """
  expected = """
    Ran 7 place names and 5 sample queries, which fired 5 of 5 rules.
    Found no problems.

    """
  expect run("check rules places samples", Files { rules, places, samples })
    == CommandResult { stdout: expected }
}
