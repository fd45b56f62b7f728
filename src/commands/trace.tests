// What `trace` prints.
import server/scenarios { CommandResult }
import /src/main { Files, run, three_stages }

test "trace shows each variant's steps" with scenarios {
  expected = """
    0.  "hotels in st petersburg"
    1.  "st petersburg"            word 1, line 2: ignore hotels in
    2.  "saint petersburg"         word 1, line 4: st => saint

    0.  "hotels in st petersburg"
    1.  "st petersburg"            word 1, line 2: ignore hotels in
    2.  "saint petersburg"         word 1, line 4: st => saint
    3.  "leningrad"                word 1, line 6: saint petersburg <=> leningrad

    Searched as "saint petersburg" or "leningrad".

    """
  expect run("trace rules 'Hotels in St. Petersburg'", Files { rules: three_stages })
    == CommandResult { stdout: expected }
}

test "trace shows a variant that merges with another, and can limit the variants" with scenarios {
  expected = """
    0.  "a"

    0.  "a"
    1.  "b"  word 1, line 2: a <=> b
    2.  "a"  word 1, line 4: b => a

    Searched as "a".

    """
  files = Files { rules: "[synonyms]\na <=> b\n[rewrite]\nb => a" }
  expect run("trace rules a --max-variants 2", files) == CommandResult { stdout: expected }
  expect run("trace rules a --max-variants 1", files).stdout.contains("--max-variants allows")
}

test "trace passes over a rule's exceptions" with scenarios {
  expected = """
    0.  "la paz to la via la rochelle"
    1.  "la paz to los angeles via la rochelle"  word 4, line 2: la => los angeles

    Searched as "la paz to los angeles via la rochelle".

    """
  files = Files { rules: "[rewrite]\nla => los angeles [except la paz, la rochelle]\n" }
  expect run("trace rules 'La Paz to LA via La Rochelle'", files)
    == CommandResult { stdout: expected }
}

test "an earlier step may make an exception" with scenarios {
  expected = """
    0.  "la pas or la pazza"
    1.  "la paz or la pazza"           word 2, line 2: pas => paz
    2.  "la paz or los angeles pazza"  word 4, line 3: la => los angeles

    Searched as "la paz or los angeles pazza".

    """
  files = Files { rules: "[rewrite]\npas => paz\nla => los angeles  [except La-Paz]  # Bolivia\n" }
  expect run("trace rules 'la pas or la pazza'", files) == CommandResult { stdout: expected }
}

test "any exception in a long list holds its rule back" with scenarios {
  expected = """
    0.  "la serena to la a la carte"
    1.  "la serena to los angeles a la carte"  word 4, line 2: la => los angeles

    Searched as "la serena to los angeles a la carte".

    """
  files = Files {
    rules: "[rewrite]\nla => los angeles [except la paz, la rochelle, la spezia, la serena, a la carte]\n",
  }

  expect run("trace rules 'La Serena to LA a la carte'", files)
    == CommandResult { stdout: expected }
}

test "a fraction or a Roman numeral is part of a word" with scenarios {
  expected = """
    0.  "pier 7½ to pier 7 at roissy ⅱ"
    1.  "pier 7½ to pier seven at roissy ⅱ"  word 4, line 2: pier 7 => pier seven

    Searched as "pier 7½ to pier seven at roissy ⅱ".

    """
  files = Files { rules: "[rewrite]\npier 7 => pier seven\n" }
  expect run("trace rules 'Pier 7½ to Pier 7 at Roissy Ⅱ'", files)
    == CommandResult { stdout: expected }
}
