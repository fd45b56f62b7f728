import ./fixture { version_of }

test "findings that are the same share their queries" {
  rules = "[rewrite]\nx a => x c\na => b\nb => a\n[rewrite]\nc => a\na => b\nb => a"
  index = version_of(rules, samples: "a\nx a").reported
  loops = index.findings.cases.entry_list().filter(entry => entry.key is :endless_loop(_))
  expect loops.size == 2
  for entry in loops {
    expect index.lists_under(entry.value[0].examples()[0].query, identity(loops[0].key))
  }
}
