import random
import ./fixture
import ./model
import ./model_comparison
import ./sites

fn expect_model_reports(site: sites.Site, edited: sites.Site, is_brief: Bool) {
  for (earlier, later) in [(site, edited), (edited, site)] {
    (old_rules, new_rules) = (model.rules_text(earlier.sections), model.rules_text(later.sections))
    expect fixture.compared(old_rules, new_rules, site.listed(), site.samples, is_brief)
      == model_comparison.report(earlier, later, is_brief)
  }
}

test "compare agrees with the model on an edit and its undoing" (seed: u64, is_brief: Bool) {
  var rng = random.new(~seed)
  site = sites.draw(seed)
  expect_model_reports(site, site.edited(edit rng), is_brief)
}

// A new first stage kills many rules, and taking it away saves them.
test "compare agrees with the model on a new first stage above repeated rules" (seed: u64) {
  var rng = random.new(~seed)
  site = sites.draw(seed).with_repeats(edit rng)
  sections = [model.draw_sections(edit rng)[0]] + site.sections
  expect_model_reports(site, site.with_rules(sections), is_brief: false)
}

// `check` is silent about any rule that an exception might save, whether or not it does.
test "compare agrees with the model on new exceptions to a line that blocks others" (seed: u64) {
  var rng = random.new(~seed)
  site = sites.draw(seed)
  plain = model.gate(to: :b, exceptions: [])
  excepted = model.gate(to: :b, exceptions: model.draw_exceptions(edit rng))
  expect_model_reports(
    site.with_rules([plain] + site.sections),
    site.with_rules([excepted] + site.sections),
    is_brief: true,
  )
}

test "changing only comments, spacing or case shows nothing" (seed: u64) {
  site = sites.draw(seed)
  rules = model.rules_text(site.sections)
  restyled = rules.replace("ab", "AB").replace(" ", " \t ").replace("\n", "  # Why\n\n# Note\n ")
  lines =
    fixture.compared(rules, restyled, site.listed(), site.samples).lines().map(line => Text(line))
  expect lines.size == 4 and lines[0].ends_with("changed for 0.")
  expect lines[1] == "New or worse: nothing." and lines[2] == "Fixed: nothing."
}
