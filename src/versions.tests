import ./fixture { version_of }

const royals = "a,Port Royal\nb,Fort Royal\nc,Mount Royal"

test "rules have the collapse of two places that are each listed with another" {
  [listed] = version_of("[ignore]\nfort, mount", royals).reported.findings.cases.keys()
    else panic("b and c collapse")
  all_three = version_of("[ignore]\nport, fort, mount", royals)
  expect not all_three.reported.findings.cases.has(listed) and all_three.has(listed)
  expect not version_of("[ignore]\nport, fort", royals).has(listed)

  // Names that are both erased don't collapse.
  expect not version_of("[ignore]\nfort, mount, royal", royals).has(listed)
}
