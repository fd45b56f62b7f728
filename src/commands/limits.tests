// The limits that define a runaway, and the options that change them.
import server/scenarios { CommandResult }
import /src/main { Files, run }

test "trace shows a runaway as far as the limit" with scenarios {
  expected = """
    0.  "to rio"
    1.  "to rio grande"         word 2, line 2: rio => rio grande
    2.  "to rio grande grande"  word 2, line 2: rio => rio grande
    Stopped: the query has gained more words than --max-growth allows.

    """
  files = Files { rules: "[rewrite]\nrio => rio grande" }
  expect run("trace rules 'to rio' --max-growth 1", files)
    == CommandResult { exit_code: 1, stdout: expected }
  expect run("trace rules rio --max-steps 2", files).stdout.contains("--max-steps allows")
  expect run("trace rules rio --max-steps 0", files).exit_code == 2
}

test "check allows just 16 more words, unless it's given another limit" with scenarios {
  at_limit = Files { rules: "[rewrite]\na => b c", samples: "a ".repeat(16) }
  past_limit = Files { ..at_limit, samples: "a ".repeat(17) }
  expect run("check rules places samples", at_limit).exit_code == 0
  expect run("check rules places samples", past_limit).exit_code == 1
  expect run("check rules places samples --max-growth 17", past_limit).exit_code == 0
}

// "w0" takes 25 steps to become "w25".
fn chain() -> Text {
  "[rewrite]\n" + List.filled_by(25, i => "w{i} => w{i + 1}").join("\n")
}

test "check allows just 1,000 rewrites, unless it's given another limit" with scenarios {
  at_limit = Files { rules: chain(), samples: "w0 ".repeat(40) }
  past_limit = Files { ..at_limit, samples: "w0 ".repeat(40) + "w24" }
  expect run("check rules places samples", at_limit).exit_code == 0
  expect run("check rules places samples", past_limit).exit_code == 1
  expect run("check rules places samples --max-steps 1001", past_limit).exit_code == 0
}

test "no step is left out of a long trace, even in a brief report" with scenarios {
  files = Files { rules: chain(), samples: "w0 ".repeat(41) }
  printed = run("check rules places samples --brief", files).stdout
  expect printed.lines().filter_map(line => line.cut('.').0.trim().to_int())
    == List.filled_by(1001, step => Int(step))
}

test "a match that's passed over is no step, for --fired or the limits" with scenarios {
  expected = """
    Line  Queries  Rule
       2        2  new york => new york city

    Ran 1 place name and 3 sample queries, which fired 1 of 1 rule.
    Found no problems.

    """
  files = Files {
    rules: "[rewrite]\nnew york => new york city [except new york city, upstate new york]\n",
    places: "id,name\nnyc,New York\n",
    samples: "hotels in New York\nNew York City hotels\ncabins in upstate New York\n",
  }

  expect run("--max-steps=1 check rules places samples --fired", files)
    == CommandResult { stdout: expected }
}

// Under these rules, "a0 b0 c0" has as many variants as the product of the sizes.
fn synonym_lists(sizes: [Size; 3]) -> Text {
  var rules = "[synonyms]"
  for at, letter in ["a", "b", "c"] {
    rules += "\n" + List.filled_by(sizes[at], i => "{letter}{i}").join(" <=> ")
  }

  rules
}

test "check allows just 1,000 variants, unless it's given another limit" with scenarios {
  at_limit = Files { rules: synonym_lists([10, 10, 10]), samples: "a0 b0 c0" }
  past_limit = Files { ..at_limit, rules: synonym_lists([7, 11, 13]) }
  expect run("check rules places samples", at_limit).exit_code == 0
  expect run("check rules places samples", past_limit).exit_code == 1
  expect run("check rules places samples --max-variants 1001", past_limit).exit_code == 0
}

test "the limits apply to the old rules too" with scenarios {
  files = Files { old_rules: "[rewrite]\na => b c d", new_rules: "", places: "id,name\nx,A" }
  done = run("--max-growth 1 compare old_rules new_rules places", files)

  expect done.exit_code == 0 and done.stdout.contains("\nFixed: 1 runaway.\n")
}
