// How the commands read their files, and refuse those that have a mistake.
import server/scenarios { CommandResult }
import /src/main { Files, la_places, run, three_stages }

test "a comment doesn't hide the rules of a file whose lines end in CR" with scenarios {
  files = Files { rules: "# Our rules\r[rewrite]\rst louis => mt isa\r" }
  done = run("check rules places", files)
  expect done.exit_code == 1
  expect done.stdout.contains("line 3: st louis => mt isa")
}

test "a rules file from Windows keeps its line numbers in a trace" with scenarios {
  expected = """
    0.  "to ste foy"
    1.  "to st foy"     word 2, line 2: ste => st
    2.  "to saint foy"  word 2, line 3: st => saint
    3.  "to st foy"     word 2, line 4: saint => st
    Step 3 is back at step 1, so this never ends.

    """
  files = Files { rules: "\u{feff}[rewrite]\r\nste => st\r\nst => saint\r\nsaint => st\r\n" }
  expect run("trace rules 'to Ste Foy'", files) == CommandResult { exit_code: 1, stdout: expected }
}

test "a directory may have quoted names, and other columns in any order" with scenarios {
  expected = """
    CANCELLATION: lines 2 and 4 change a query and then change it back
      Mt Isa, Queensland (destinations, line 2)
        0.  "mt isa queensland"
        1.  "mount isa queensland"  word 1, line 2: mt => mount
        2.  "mt isa queensland"     word 1, line 4: mount => mt

    Ran 1 place name and 0 sample queries, which fired 2 of 2 rules.
    Found 1 cancellation.

    """
  files = Files {
    rules: "[rewrite]\nmt => mount\n[rewrite]\nmount => mt\n",
    places: "Country,Name,ID\r\nAU,\"Mt Isa, Queensland\",isa\r\n",
  }

  expect run("check rules places", files) == CommandResult { exit_code: 1, stdout: expected }
}

test "the letters that look like apostrophes count as one, in names and in rules" with scenarios {
  places = "id,name\nord,O\u{2bc}Hare\nmdw,Midway\nhi,Hawai\u{2bb}i\nbig,Hawai‘i"
  expected = """
    WRONG PLACE: asking for O\u{2bc}Hare [ord] leads to Midway [mdw]
      O\u{2bc}Hare (destinations, line 2)
        0.  "o'hare"
        1.  "midway"  word 1, line 2: o'hare => midway

    COLLAPSE: Midway [mdw] and O\u{2bc}Hare [ord] become the same query
      Midway (destinations, line 3)
        0.  "midway"
      O\u{2bc}Hare (destinations, line 2)
        0.  "o'hare"
        1.  "midway"  word 1, line 2: o'hare => midway

    Ran 3 place names and 0 sample queries, which fired 2 of 2 rules.
    Found 1 wrong place, 1 collapse.

    """
  files = Files {
    rules: "[rewrite]\no'hare => midway\nhawai\u{2bb}i => hawaii",
    places,
    samples: "",
  }

  expect run("check rules places samples", files)
    == CommandResult { exit_code: 1, stdout: expected }
}

fn refused(message: Str) -> CommandResult {
  CommandResult { exit_code: 2, stderr: "synonyms: {message}\n" }
}

test "a rules file that can't be read is named" with scenarios {
  faulty = Files { rules: "[rewrite]\na, b => c" }
  latin1 = Files { rules: [u8(0xe9)] }
  expect run("trace rules a", faulty) == refused(`rules:2: unexpected "," in "a, b"`)
  expect run("trace absent a", faulty) == refused("absent: no such file or folder")
  expect run("trace rules a", latin1) == refused("rules: it isn't UTF-8 text")
}

test "a mistake in the directory or the samples is named" with scenarios {
  files = Files { rules: three_stages, samples: "paris => par" }
  expect run("check rules samples", files)
    == refused("samples:1: the header has no column called id")
  expect run("check rules places samples", files)
    == refused(`samples:1: no destination has the id "par"`)
}

test "compare names the file that has a mistake" with scenarios {
  (sound, faulty) = ("[rewrite]\nnyc => new york", "[rewrite]\nnyc -> new york")
  files = Files { old_rules: sound, new_rules: sound, places: "id,name\nnyc,New York" }
  command = "compare old_rules new_rules places"
  hint = "a rule under [rewrite] looks like: nyc => new york"
  expect run(command, Files { ..files, new_rules: faulty }) == refused("new_rules:2: {hint}")
  expect run(command, Files { ..files, old_rules: faulty, new_rules: faulty })
    == refused("old_rules:2: {hint}")
  expect run("{command} samples", Files { ..files, samples: "paris => par" })
    == refused(`samples:1: no destination has the id "par"`)
}

test "an exception without the left side is refused with its line" with scenarios {
  files = Files {
    rules: "[rewrite]\nst => saint\nla => los angeles [except la paz, las vegas]\n",
    places: la_places,
  }

  expect run("check rules places", files)
    == refused(`rules:3: the exception "las vegas" has to contain "la" and be longer`)
}

test "an exception that's just the left side is refused with its line" with scenarios {
  files = Files { rules: "[rewrite]\nla => los angeles [except LA]\n" }
  expect run("trace rules la", files)
    == refused(`rules:2: the exception "la" has to contain "la" and be longer`)
}
