import ./fixture { version_of }

const royals = "a,Port Royal\nb,Fort Royal\nc,Mount Royal"

test "rules have the collapse of two places that are each listed with another" {
  [listed] = version_of("[ignore]\nfort, mount", royals).results.findings.cases.keys()
    else panic("b and c collapse")
  all_three = version_of("[ignore]\nport, fort, mount", royals)
  expect not all_three.results.findings.cases.has(listed) and all_three.has(listed)
  expect not version_of("[ignore]\nport, fort", royals).has(listed)

  // Names that are both erased don't collapse.
  expect not version_of("[ignore]\nfort, mount, royal", royals).has(listed)
}

test "findings that are the same share their queries" {
  rules = "[rewrite]\nx a => x c\na => b\nb => a\n[rewrite]\nc => a\na => b\nb => a"
  version = version_of(rules, samples: "a\nx a")
  loops = version.results.findings.cases.entry_list().filter(entry => entry.key is :endless_loop(_))
  expect loops.size == 2
  for entry in loops {
    expect version.lists_under(entry.value[0].examples()[0].query, identity(loops[0].key))
  }
}
