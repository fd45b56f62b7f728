// These tests run the real main on a simulated machine.
import server/scenarios { CommandResult, run_command }

pub const three_stages = """
  [ignore]
  hotels in
  [rewrite]
  st => saint
  [synonyms]
  saint petersburg <=> leningrad
  """

pub const la_places = "id,name\nlax,Los Angeles\nlpb,La Paz\nlro,La Rochelle\n"
const two_places = "id,name\nstl,St. Louis\nisa,Mt Isa"

// The files on the machine, each named as its field is. One that's none isn't there.
pub data Files {
  rules: [u8]? = none,
  old_rules: [u8]? = none,
  new_rules: [u8]? = none,
  places: [u8] = two_places,
  samples: [u8]? = none,
}

// Runs one command on a new machine that has just these files.
pub fn run(arguments: Str, files: Files) -> CommandResult {
  named: List<(Str, [u8]?)> = [
    ("rules", files.rules),
    ("old_rules", files.old_rules),
    ("new_rules", files.new_rules),
    ("places", files.places),
    ("samples", files.samples),
  ]

  present = named.filter_map(((name, contents)) => (name, try contents))
  var done = CommandResult {}
  scenarios.run(main, autostart: false, files: present, () => { done = run_command(arguments) })
  done
}

test "sound rules pass, and --fired lists them" with scenarios {
  expected = """
    Line  Queries  Rule
       2        0  ignore hotels in
       4        1  st => saint
       6        0  saint petersburg <=> leningrad

    Ran 2 place names and 0 sample queries, which fired 1 of 3 rules.
    Found no problems.

    """
  expect run("check rules places --fired", Files { rules: three_stages })
    == CommandResult { stdout: expected }
}

test "check shows the steps of every query that a problem affects" with scenarios {
  expected = """
    LOOP: a query goes around lines 2 and 3 forever
      St. Louis (destinations, line 2)
        0.  "st louis"
        1.  "saint louis"  word 1, line 2: st => saint
        2.  "st louis"     word 1, line 3: saint => st
        Step 2 is back at step 0, so this never ends.
      to\u{fffd}Saint-Malo (samples, line 1)
        0.  "to saint malo"
        1.  "to st malo"     word 2, line 3: saint => st
        2.  "to saint malo"  word 2, line 2: st => saint
        Step 2 is back at step 0, so this never ends.

    CANCELLATION: lines 4 and 6 change a query and then change it back
      Mt Isa (destinations, line 3)
        0.  "mt isa"
        1.  "mount isa"  word 1, line 4: mt => mount
        2.  "mt isa"     word 1, line 6: mount => mt

    Ran 2 place names and 1 sample query, which fired 4 of 4 rules.
    Found 1 loop, 1 cancellation.

    """

  // An escape mustn't reach the terminal.
  files = Files {
    rules: "[rewrite]\nst => saint\nsaint => st\nmt => mount\n[rewrite]\nmount => mt",
    samples: "to\u{1b}Saint-Malo",
  }

  expect run("check rules places samples", files)
    == CommandResult { exit_code: 1, stdout: expected }

  brief = run("check rules places samples --brief", files).stdout
  expect brief.contains("never ends.\n  and 1 more\n") and not brief.contains("malo")
}

test "even a brief report shows both sides of a collapse" with scenarios {
  expected = """
    COLLAPSE: North Dakota [nd] and South Dakota [sd] become the same query
      North Dakota (destinations, line 3)
        0.  "north dakota"
        1.  "dakota"        word 1, line 2: ignore north
      South Dakota (destinations, line 4)
        0.  "south dakota"
        1.  "dakota"        word 1, line 2: ignore south

    ERASED: nothing is left of a name of Nice [nce]
      Nice (destinations, line 2)
        0.  "nice"
        1.  ""      word 1, line 2: ignore nice

    Ran 3 place names and 0 sample queries, which fired 3 of 3 rules.
    Found 1 collapse, 1 erased place.

    """
  files = Files {
    rules: "[ignore]\nnice, north, south",
    places: "id,name\nnce,Nice\nnd,North Dakota\nsd,South Dakota",
  }

  expect run("check rules places --brief", files)
    == CommandResult { exit_code: 1, stdout: expected }
}

test "a wrong place is shown with the whole chain that leads there" with scenarios {
  expected = """
    WRONG PLACE: asking for St. Louis [stl] leads to Mt Isa [isa]
      The Gateway City (samples, line 1)
        0.  "the gateway city"
        1.  "gateway city"      word 1, line 2: ignore the
        2.  "outback city"      word 1, line 4: gateway => outback
        3.  "mt isa"            word 1, line 6: outback city <=> mt isa

    Ran 2 place names and 1 sample query, which fired 3 of 3 rules.
    Found 1 wrong place.

    """
  files = Files {
    rules: "[ignore]\nthe\n[rewrite]\ngateway => outback\n[synonyms]\nmt isa <=> outback city",
    samples: "The Gateway City => stl",
  }

  expect run("check rules places samples", files)
    == CommandResult { exit_code: 1, stdout: expected }
}

test "a dead rule is shown with what happens to its words" with scenarios {
  expected = """
    DEAD RULE: line 3 (ignore the best) never fires, as line 2 always removes "the" first
      the best (rules, line 3)
        0.  "the best"
        1.  "best"      word 1, line 2: ignore the

    DEAD RULE: line 5 (the uk <=> gb) never starts from "the uk" unless it has already changed the query, as line 2 always removes "the" in an earlier stage
      the uk (rules, line 5)
        0.  "the uk"
        1.  "uk"      word 1, line 2: ignore the

    Ran 2 place names and 0 sample queries, which fired 0 of 3 rules.
    Found 2 dead rules.

    """
  files = Files { rules: "[ignore]\nthe\nthe best\n[synonyms]\nthe uk <=> gb" }
  expect run("check rules places", files) == CommandResult { exit_code: 1, stdout: expected }
}

test "a synonym's dead phrase is only dead until that synonym has changed the query"
    with scenarios {
  expected = """
    DEAD RULE: line 4 (den haag <=> the hague) never starts from "the hague" unless it has already changed the query, as line 2 always removes "the" in an earlier stage
      the hague (rules, line 4)
        0.  "the hague"
        1.  "hague"      word 1, line 2: ignore the

    Ran 1 place name and 1 sample query, which fired 2 of 3 rules.
    Found 1 dead rule.

    """
  files = Files {
    rules: "[ignore]\nthe\n[synonyms]\nden haag <=> the hague\nhague zoo <=> hague park",
    places: "id,name\nhag,Den Haag",
    samples: "den haag zoo",
  }

  expect run("trace rules 'den haag zoo'", files).stdout.contains("line 4: the hague <=> den haag")
  expect run("check rules places samples", files)
    == CommandResult { exit_code: 1, stdout: expected }
}

test "of a phrase that one line ignores twice, only the repeat is called dead" with scenarios {
  expected = """
    DEAD RULE: a repeat on line 2 (ignore the) never fires, as line 2 always removes "the" first
      the (rules, line 2)
        0.  "the"
        1.  ""     word 1, line 2: ignore the

    Ran 2 place names and 0 sample queries, which fired 0 of 3 rules.
    Found 1 dead rule.

    """
  expect run("check rules places", Files { rules: "[ignore]\nthe, cheap, The" })
    == CommandResult { exit_code: 1, stdout: expected }
}

const example_rules: [u8] = embed "../example/rules.txt"
const example_places: [u8] = embed "../example/destinations.csv"
const example_samples: [u8] = embed "../example/samples.txt"

test "the example has each kind of problem" with scenarios {
  files = Files { rules: example_rules, places: example_places, samples: example_samples }
  done = run("check rules places samples", files)
  expect done.exit_code == 1
  expect done.stdout.lines().last()
    == "Found 4 wrong places, 2 collapses, 1 erased place, 1 loop, 1 runaway, 1 cancellation, 1 dead rule."
}

test "an escape in a place's name or id doesn't reach the terminal" with scenarios {
  files = Files { rules: "[ignore]\nnice", places: "id,name\nn\u{1b}ce,Nice\u{1b}" }
  expect run("check rules places", files).stdout.lines()[0]
    == "ERASED: nothing is left of a name of Nice\u{fffd} [n\u{fffd}ce]"
}

test "a lost place is shown with each sample that loses it" with scenarios {
  rules = "[ignore]\nnice hotels\n[rewrite]\nparis france => paris"
  places = "id,name\nnce,Nice\npar,Paris\nfr,France\nrom,Rome"
  samples = """
    Nice hotels
    nice hotels in Rome
    Paris, France
    nice hotels France => nce
    """
  expected = """
    LOST PLACE: asking for Nice [nce] no longer finds it
      Nice hotels (samples, line 1)
        0.  "nice hotels"
        1.  ""             word 1, line 2: ignore nice hotels
      nice hotels France (samples, line 4)
        0.  "nice hotels france"
        1.  "france"              word 1, line 2: ignore nice hotels

    Ran 4 place names and 4 sample queries, which fired 2 of 2 rules.
    Found 1 lost place.

    """
  expect run("check rules places samples", Files { rules, places, samples })
    == CommandResult { exit_code: 1, stdout: expected }
}

test "samples that keep their places pass" with scenarios {
  rules = """
    [ignore]
    big apple
    [rewrite]
    bombay => mumbai
    paris to rome => rome to paris
    springfield inn => lincoln's home inn
    [synonyms]
    bath hotels <=> spa hotels
    """
  places = """
    id,name
    bom,Bombay
    par,Paris
    rom,Rome
    il,Springfield
    il,Lincoln's Home
    mo,Springfield
    bth,Bath
    nyc,New York
    """
  samples = """
    Bombay hotels
    Paris to Rome
    Springfield inn => mo
    Bath hotels => bth
    big apple tours => nyc
    """
  expected = """
    Ran 7 place names and 5 sample queries, which fired 5 of 5 rules.
    Found no problems.

    """
  expect run("check rules places samples", Files { rules, places, samples })
    == CommandResult { stdout: expected }
}

test "lost places follow erased ones, and can be brief" with scenarios {
  rules = """
    [ignore]
    nice
    [rewrite]
    springfield inn => motel
    paris inn => rome inn
    """
  places = "id,name\nnce,Nice\npar,Paris\nrom,Rome\nmo,Springfield\nil,Springfield"
  samples = """
    Springfield inn
    cheap Springfield inn => il
    Paris inn => par
    Nice bars
    """
  expected = """
    WRONG PLACE: asking for Paris [par] leads to Rome [rom]
      Paris inn (samples, line 3)
        0.  "paris inn"
        1.  "rome inn"   word 1, line 5: paris inn => rome inn

    ERASED: nothing is left of a name of Nice [nce]
      Nice (destinations, line 2)
        0.  "nice"
        1.  ""      word 1, line 2: ignore nice

    LOST PLACE: asking for Springfield [mo] no longer finds it
      Springfield inn (samples, line 1)
        0.  "springfield inn"
        1.  "motel"            word 1, line 4: springfield inn => motel

    LOST PLACE: asking for Springfield [il] no longer finds it
      Springfield inn (samples, line 1)
        0.  "springfield inn"
        1.  "motel"            word 1, line 4: springfield inn => motel
      and 1 more

    LOST PLACE: asking for Nice [nce] no longer finds it
      Nice bars (samples, line 4)
        0.  "nice bars"
        1.  "bars"       word 1, line 2: ignore nice

    Ran 4 place names and 4 sample queries, which fired 3 of 3 rules.
    Found 1 wrong place, 1 erased place, 3 lost places.

    """
  expect run("check rules places samples --brief", Files { rules, places, samples })
    == CommandResult { exit_code: 1, stdout: expected }
}

test "a lost place is shown once for a sample, by its first search" with scenarios {
  rules = "[rewrite]\nbath hotels => spa hotels\n[synonyms]\nhotels <=> inns"
  places = "id,name\nbth,Bath"
  samples = "Bath hotels or Bath hotels"
  expected = """
    LOST PLACE: asking for Bath [bth] no longer finds it
      Bath hotels or Bath hotels (samples, line 1)
        0.  "bath hotels or bath hotels"
        1.  "spa hotels or bath hotels"   word 1, line 2: bath hotels => spa hotels
        2.  "spa hotels or spa hotels"    word 4, line 2: bath hotels => spa hotels

    Ran 1 place name and 1 sample query, which fired 2 of 2 rules.
    Found 1 lost place.

    """
  expect run("check rules places samples", Files { rules, places, samples })
    == CommandResult { exit_code: 1, stdout: expected }
}

test "tidying the rules shows nothing" with scenarios {
  old_rules = """
    [ignore]
    the, nice
    [rewrite]
    mt => mount
    st => saint
    saint => st
    [rewrite]
    mount => mt
    [synonyms]
    den haag <=> the hague
    """
  new_rules = """
    # Tidied
    [ignore]
    Nice
    hague
    The
    [rewrite]
    St. => Saint
    Saint => St.
    [rewrite]
    Mt => Mount
    [rewrite]
    Mount => Mt
    [synonyms]
    The Hague <=> Den Haag
    """
  places = "id,name\nnce,Nice\nisa,Mt Isa\nstl,St. Louis"
  expected = """
    Ran 3 place names and 0 sample queries, and the searches changed for 0.
    New or worse: nothing.
    Fixed: nothing.
    Not fixed: 1 erased place, 1 loop, 1 cancellation, 1 dead rule.

    """
  expect run("compare old_rules new_rules places", Files { old_rules, new_rules, places })
    == CommandResult { stdout: expected }
}

test "mending a loop shows what it hid" with scenarios {
  old_rules = """
    [ignore]
    the
    [rewrite]
    st => saint
    saint => st
    the big apple => new york
    """
  new_rules = "[ignore]\nthe\n[rewrite]\nst => saint\nbig apple => new york"
  places = "id,name\nyyt,St John\nysj,Saint John\nstl,St Louis"
  expected = """
    NEW WRONG PLACE: asking for St John [yyt] leads to Saint John [ysj]
      St John (destinations, line 2)
        0.  "st john"
        1.  "saint john"  word 1, line 4: st => saint
        Before: looped.

    NEW COLLAPSE: Saint John [ysj] and St John [yyt] become the same query
      Saint John (destinations, line 3)
        0.  "saint john"
        Before: looped.
      St John (destinations, line 2)
        0.  "st john"
        1.  "saint john"  word 1, line 4: st => saint
        Before: looped.

    Fixed, with the old line numbers:
      LOOP: a query goes around lines 4 and 5 forever
      DEAD RULE: line 6 (the big apple => new york) never fires, as line 2 always removes "the" in an earlier stage

    Ran 3 place names and 0 sample queries, and the searches changed for 3.
    New or worse: 1 wrong place, 1 collapse.
    Fixed: 1 loop, 1 dead rule.
    Not fixed: nothing.

    """
  expect run("compare old_rules new_rules places", Files { old_rules, new_rules, places })
    == CommandResult { exit_code: 1, stdout: expected }
}

test "a collapse that was listed with another partner isn't new" with scenarios {
  old_rules = "[ignore]\nport, fort, mount"
  new_rules = "[ignore]\nfort, mount"
  places = "id,name\na,Port Royal\nb,Fort Royal\nc,Mount Royal"
  expected = """
    Fixed, with the old line numbers:
      COLLAPSE: Port Royal [a] and Fort Royal [b] become the same query
      COLLAPSE: Port Royal [a] and Mount Royal [c] become the same query

    Ran 3 place names and 0 sample queries, and the searches changed for 1.
    New or worse: nothing.
    Fixed: 2 collapses.
    Not fixed: nothing.

    """
  expect run("compare old_rules new_rules places", Files { old_rules, new_rules, places })
    == CommandResult { stdout: expected }
}

test "compare shows new findings, what the old rules did, and where to look first" with scenarios {
  old_rules = """
    [ignore]
    hotels in
    [rewrite]
    st => saint
    saint => st
    the big apple => new york
    """
  new_rules = """
    [ignore]
    hotels in, the
    [rewrite]
    la => los angeles
    st => saint
    saint => st
    the big apple => new york
    """
  places = """
    id,name
    lax,Los Angeles
    lpb,La Paz
    lro,La Rochelle
    stl,St. Louis
    nyc,New York
    """
  samples = "hotels in La Paz\nhotels in LA => lax"
  expected = """
    NEW WRONG PLACE: asking for La Paz [lpb] leads to Los Angeles [lax]
      La Paz (destinations, line 3)
        0.  "la paz"
        1.  "los angeles paz"  word 1, line 4: la => los angeles
        Before: searched as "la paz".
      hotels in La Paz (samples, line 1)
        0.  "hotels in la paz"
        1.  "la paz"            word 1, line 2: ignore hotels in
        2.  "los angeles paz"   word 1, line 4: la => los angeles
        Before: searched as "la paz".

    NEW WRONG PLACE: asking for La Rochelle [lro] leads to Los Angeles [lax]
      La Rochelle (destinations, line 4)
        0.  "la rochelle"
        1.  "los angeles rochelle"  word 1, line 4: la => los angeles
        Before: searched as "la rochelle".

    NEW DEAD RULE: line 7 (the big apple => new york) never fires, as line 2 always removes "the" in an earlier stage
      the big apple (rules, line 7)
        0.  "the big apple"
        1.  "big apple"      word 1, line 2: ignore the
        Before: searched as "new york".

    Line 4 (la => los angeles) is new, and fires in 2 findings above.
    Line 2 (ignore the) is new, and fires in 1 finding above.

    Ran 5 place names and 2 sample queries, and the searches changed for 4.
    New or worse: 2 wrong places, 1 dead rule.
    Fixed: nothing.
    Not fixed: 1 loop.

    """
  files = Files { old_rules, new_rules, places, samples }
  expect run("compare old_rules new_rules places samples", files)
    == CommandResult { exit_code: 1, stdout: expected }
}

test "findings that a runaway or a wrong place may hide aren't fixed" with scenarios {
  old_rules = "[ignore]\nbath hotels\n[rewrite]\nla => los angeles"
  new_rules = """
    [rewrite]
    bath hotels => york hotels
    paz => paz bolivia
    la => los angeles
    """
  places = "id,name\nlax,Los Angeles\nlpb,La Paz\nbth,Bath\nyrk,York"
  samples = "Bath hotels"
  expected = """
    NEW WRONG PLACE: asking for Bath [bth] leads to York [yrk]
      Bath hotels (samples, line 1)
        0.  "bath hotels"
        1.  "york hotels"  word 1, line 2: bath hotels => york hotels
        Before: searched as "".

    NEW RUNAWAY: a query is expanded past the limit by line 3
      La Paz (destinations, line 3)
        0.  "la paz"
        1.  "la paz bolivia"          word 2, line 3: paz => paz bolivia
        2.  "la paz bolivia bolivia"  word 2, line 3: paz => paz bolivia
        Stopped: the query has gained more words than --max-growth allows.
        Before: searched as "los angeles paz".

    Line 2 (bath hotels => york hotels) is new, and fires in 1 finding above.
    Line 3 (paz => paz bolivia) is new, and fires in 1 finding above.

    Ran 4 place names and 1 sample query, and the searches changed for 2.
    New or worse: 1 wrong place, 1 runaway.
    Fixed: nothing.
    Not fixed: 1 wrong place, 1 lost place.

    """
  files = Files { old_rules, new_rules, places, samples }
  expect run("compare old_rules new_rules places samples --max-growth=1", files)
    == CommandResult { exit_code: 1, stdout: expected }
}

test "a brief comparison shows the first sample that's newly harmed" with scenarios {
  old_rules = "[rewrite]\nparis inn => rome inn\n[synonyms]\nhotel <=> motel"
  new_rules = """
    [ignore]
    cheap
    bath spa
    [rewrite]
    paris hotel => paris inn
    paris inn => rome inn
    [synonyms]
    hotel <=> motel
    """
  places = "id,name\npar,Paris\nrom,Rome\nbth,Bath"
  samples = """
    Paris inn
    Paris hotel
    cheap Paris hotel
    Bath spa
    cheap Bath spa
    Rome hotel
    """
  expected = """
    WORSE WRONG PLACE: asking for Paris [par] leads to Rome [rom]
      Paris hotel (samples, line 2)
        0.  "paris hotel"
        1.  "paris inn"    word 1, line 5: paris hotel => paris inn
        2.  "rome inn"     word 1, line 6: paris inn => rome inn
        Before: searched as "paris hotel" or "paris motel".
      and 1 more

    NEW LOST PLACE: asking for Bath [bth] no longer finds it
      Bath spa (samples, line 4)
        0.  "bath spa"
        1.  ""          word 1, line 3: ignore bath spa
        Before: searched as "bath spa".
      and 1 more

    Line 3 (ignore bath spa) is new, and fires in 1 finding above.
    Line 5 (paris hotel => paris inn) is new, and fires in 1 finding above.

    Ran 3 place names and 6 sample queries, and the searches changed for 4.
    New or worse: 1 wrong place, 1 lost place.
    Fixed: nothing.
    Not fixed: 1 wrong place.

    """
  files = Files { old_rules, new_rules, places, samples }
  expect run("compare old_rules new_rules places samples --brief", files)
    == CommandResult { exit_code: 1, stdout: expected }
}

test "a collapse that's listed with another partner isn't fixed" with scenarios {
  old_rules = "[ignore]\nfort, mount"
  new_rules = "[ignore]\nport, fort, mount"
  places = "id,name\na,Port Royal\nb,Fort Royal\nc,Mount Royal"
  expected = """
    NEW COLLAPSE: Port Royal [a] and Fort Royal [b] become the same query
      Port Royal (destinations, line 2)
        0.  "port royal"
        1.  "royal"       word 1, line 2: ignore port
        Before: searched as "port royal".
      Fort Royal (destinations, line 3)
        0.  "fort royal"
        1.  "royal"       word 1, line 2: ignore fort
        Before: searched as "royal".

    NEW COLLAPSE: Port Royal [a] and Mount Royal [c] become the same query
      Port Royal (destinations, line 2)
        0.  "port royal"
        1.  "royal"       word 1, line 2: ignore port
        Before: searched as "port royal".
      Mount Royal (destinations, line 4)
        0.  "mount royal"
        1.  "royal"        word 1, line 2: ignore mount
        Before: searched as "royal".

    Line 2 (ignore port) is new, and fires in 2 findings above.

    Ran 3 place names and 0 sample queries, and the searches changed for 1.
    New or worse: 2 collapses.
    Fixed: nothing.
    Not fixed: 1 collapse.

    """
  expect run("compare old_rules new_rules places", Files { old_rules, new_rules, places })
    == CommandResult { exit_code: 1, stdout: expected }
}

test "a new rule counts if it only fires for the second name of a pair" with scenarios {
  files = Files {
    old_rules: "[ignore]\nn",
    new_rules: "[ignore]\nn, s",
    places: "id,name\na,N Bay\nb,S Bay",
  }

  done = run("compare old_rules new_rules places", files)

  expect done.stdout.contains("\nLine 2 (ignore s) is new, and fires in 1 finding above.\n")
}

test "searches that are only listed in another order haven't changed" with scenarios {
  files = Files {
    old_rules: "[synonyms]\na <=> b <=> c",
    new_rules: "[synonyms]\na <=> c <=> b",
    places: "id,name\nx,A",
  }

  done = run("compare old_rules new_rules places", files)

  expect done.stdout.lines()[0]
    == "Ran 1 place name and 0 sample queries, and the searches changed for 0."
}

test "a wrong place is found if a later step breaks up the exception" with scenarios {
  expected = """
    WRONG PLACE: asking for La Paz [lpb] leads to Los Angeles [lax]
      La Paz (destinations, line 3)
        0.  "la paz"
        1.  "la peace"           word 2, line 3: paz => peace
        2.  "los angeles peace"  word 1, line 2: la => los angeles

    Ran 3 place names and 0 sample queries, which fired 2 of 2 rules.
    Found 1 wrong place.

    """
  files = Files {
    rules: "[rewrite]\nla => los angeles [except la paz, la rochelle]\npaz => peace\n",
    places: la_places,
  }

  expect run("check rules places", files) == CommandResult { exit_code: 1, stdout: expected }
}

test "adding an exception fixes a wrong place" with scenarios {
  expected = """
    Fixed, with the old line numbers:
      WRONG PLACE: asking for La Paz [lpb] leads to Los Angeles [lax]

    Ran 3 place names and 2 sample queries, and the searches changed for 2.
    New or worse: nothing.
    Fixed: 1 wrong place.
    Not fixed: 1 wrong place.

    """
  files = Files {
    old_rules: "[rewrite]\nla => los angeles\n",
    new_rules: "[rewrite]\nla => los angeles [except la paz]\n",
    places: la_places,
    samples: "hotels in La Paz\nhotels in LA => lax\n",
  }

  expect run("compare old_rules new_rules places samples", files)
    == CommandResult { stdout: expected }
}

test "removing an exception makes a wrong place worse, and the rule isn't new" with scenarios {
  expected = """
    WORSE WRONG PLACE: asking for La Paz [lpb] leads to Los Angeles [lax]
      hotels in La Paz (samples, line 1)
        0.  "hotels in la paz"
        1.  "hotels in los angeles paz"  word 3, line 2: la => los angeles
        Before: searched as "hotels in la paz".

    Ran 3 place names and 2 sample queries, and the searches changed for 1.
    New or worse: 1 wrong place.
    Fixed: nothing.
    Not fixed: 2 wrong places.

    """
  files = Files {
    old_rules: "[rewrite]\nla => los angeles [except in la paz]\n",
    new_rules: "[rewrite]\nla => los angeles\n",
    places: la_places,
    samples: "hotels in La Paz\nhotels in LA => lax\n",
  }

  expect run("compare old_rules new_rules places samples", files)
    == CommandResult { exit_code: 1, stdout: expected }
}

test "a line with exceptions is only said to remove a phrase that never gets past it"
    with scenarios {
  expected = """
    DEAD RULE: line 4 (la jolla => san diego) never fires, as line 2 always removes "la jolla" first
      la jolla (rules, line 4)
        0.  "la jolla"
        1.  "lax jolla"  word 1, line 2: la => lax

    Ran 2 place names and 0 sample queries, which fired 0 of 3 rules.
    Found 1 dead rule.

    """
  files = Files {
    rules: "[rewrite]\nla => lax [except la paz]\nla paz => lpb\nla jolla => san diego",
  }

  expect run("check rules places", files) == CommandResult { exit_code: 1, stdout: expected }
}

test "a second wrong place is new, though the words already led to another" with scenarios {
  old_rules = "[rewrite]\nla => los angeles"
  new_rules = "[rewrite]\nla => los angeles\nga => gabon"
  places = "id,name\nlgc,La Grange GA\nlax,Los Angeles\ngab,Gabon"
  expected = """
    NEW WRONG PLACE: asking for La Grange GA [lgc] leads to Gabon [gab]
      La Grange GA (destinations, line 2)
        0.  "la grange ga"
        1.  "los angeles grange ga"     word 1, line 2: la => los angeles
        2.  "los angeles grange gabon"  word 4, line 3: ga => gabon
        Before: searched as "los angeles grange ga".

    Line 3 (ga => gabon) is new, and fires in 1 finding above.

    Ran 3 place names and 0 sample queries, and the searches changed for 1.
    New or worse: 1 wrong place.
    Fixed: nothing.
    Not fixed: 1 wrong place.

    """
  expect run("compare old_rules new_rules places", Files { old_rules, new_rules, places })
    == CommandResult { exit_code: 1, stdout: expected }
}

test "each wrong place is a finding, and those named outright come first" with scenarios {
  places = "id,name\npar,Paris\nhag,The Hague\nyrk,York\nnyc,New York\nrom,Rome\nrga,Rome"
  expected = """
    WRONG PLACE: asking for Paris [par] leads to Rome [rom]
      Paris tour (samples, line 1)
        0.  "paris tour"
        1.  "hague rome new york rome"  word 1, line 4: paris tour => hague rome new york rome

    WRONG PLACE: asking for Paris [par] leads to New York [nyc]
      Paris tour (samples, line 1)
        0.  "paris tour"
        1.  "hague rome new york rome"  word 1, line 4: paris tour => hague rome new york rome

    WRONG PLACE: asking for Paris [par] leads to The Hague [hag]
      Paris tour (samples, line 1)
        0.  "paris tour"
        1.  "hague rome new york rome"  word 1, line 4: paris tour => hague rome new york rome

    Ran 5 place names and 1 sample query, which fired 2 of 2 rules.
    Found 3 wrong places.

    """
  files = Files {
    rules: "[ignore]\nthe\n[rewrite]\nparis tour => hague rome new york rome",
    places,
    samples: "Paris tour",
  }

  expect run("check rules places samples", files)
    == CommandResult { exit_code: 1, stdout: expected }
}

test "killing a rule that's written twice is new" with scenarios {
  old_rules = "[rewrite]\nthe big apple => new york\nthe big apple => new york"
  new_rules = "[ignore]\nthe\n[rewrite]\nthe big apple => new york\nthe big apple => new york"
  places = "id,name\nnyc,New York"
  expected = """
    NEW DEAD RULE: line 4 (the big apple => new york) never fires, as line 2 always removes "the" in an earlier stage
      the big apple (rules, line 4)
        0.  "the big apple"
        1.  "big apple"      word 1, line 2: ignore the
        Before: searched as "new york".

    Line 2 (ignore the) is new, and fires in 1 finding above.

    Ran 1 place name and 1 sample query, and the searches changed for 1.
    New or worse: 1 dead rule.
    Fixed: nothing.
    Not fixed: 1 dead rule.

    """
  files = Files { old_rules, new_rules, places, samples: "the big apple => nyc" }
  expect run("compare old_rules new_rules places samples", files)
    == CommandResult { exit_code: 1, stdout: expected }
}

test "a loop isn't fixed if an exception still leads into it" with scenarios {
  old_rules = "[rewrite]\nst => saint\nsaint => st"
  new_rules = "[rewrite]\nst => street [except St. Regis]\nst => saint\nsaint => st"
  places = "id,name\nrom,Rome"
  expected = """
    Ran 1 place name and 0 sample queries, and the searches changed for 0.
    New or worse: nothing.
    Fixed: nothing.
    Not fixed: 1 loop.

    """
  expect run("compare old_rules new_rules places", Files { old_rules, new_rules, places })
    == CommandResult { stdout: expected }
}

test "a loop that only an exception leads into is shown with that rule's line" with scenarios {
  places = "id,name\nrom,Rome"
  expected = """
    LOOP: a query goes around lines 3 and 4 forever
      st regis (rules, line 2)
        0.  "st regis"
        1.  "saint regis"  word 1, line 3: st => saint
        2.  "st regis"     word 1, line 4: saint => st
        Step 2 is back at step 0, so this never ends.

    Ran 1 place name and 0 sample queries, which fired 0 of 3 rules.
    Found 1 loop.

    """
  files = Files {
    rules: "[rewrite]\nst => street [except St. Regis]\nst => saint\nsaint => st",
    places,
    samples: "",
  }

  expect run("check rules places samples", files)
    == CommandResult { exit_code: 1, stdout: expected }
}

test "a dead rule isn't fixed by a rule that only makes check give up on it" with scenarios {
  old_rules = "[ignore]\nthe\n[rewrite]\nden haag => the hague\nthe big apple => new york"
  new_rules = "[ignore]\nthe\n[rewrite]\nden haag => the hague\nthe big apple => new york\napple store => apple"
  places = "id,name\nnyc,New York"
  expected = """
    Ran 1 place name and 0 sample queries, and the searches changed for 0.
    New or worse: nothing.
    Fixed: nothing.
    Not fixed: 1 dead rule.

    """
  expect run("compare old_rules new_rules places", Files { old_rules, new_rules, places })
    == CommandResult { stdout: expected }
}

test "an exception only fixes the dead rules that some query then fires" with scenarios {
  old_rules = "[rewrite]\nhotel => inn\n[rewrite]\nhotel ritz => ritz hotel\nhotel savoy => savoy hotel\nhotel => lodge"
  new_rules = "[rewrite]\nhotel => inn [except hotel california]\n[rewrite]\nhotel ritz => ritz hotel\nhotel savoy => savoy hotel\nhotel => lodge"
  places = "id,name\nrom,Rome"
  expected = """
    Fixed, with the old line numbers:
      DEAD RULE: line 6 (hotel => lodge) never fires, as line 2 always removes "hotel" in an earlier stage

    Ran 1 place name and 0 sample queries, and the searches changed for 0.
    New or worse: nothing.
    Fixed: 1 dead rule.
    Not fixed: 2 dead rules.

    """
  expect run("compare old_rules new_rules places", Files { old_rules, new_rules, places })
    == CommandResult { stdout: expected }
}
