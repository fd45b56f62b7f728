import ./fixture { version_of }

test "a query's fate is known, whether or not the check ran it" {
  kept = version_of("[synonyms]\nb <=> a\n[rewrite]\nx => x", samples: "b c").runs
  expect kept.fate(["b", "c"]).searches.keys() == [["b", "c"], ["a", "c"]]
  expect kept.fate(["a", "d"]).searches.keys() == [["a", "d"], ["b", "d"]]
  expect kept.fate(["a", "x"]).value == Fate { searches: Set(), halted: :repeats(0) }
}
