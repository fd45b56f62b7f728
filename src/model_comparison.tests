// A slow model of `compare`. It works from the two printed reports of `check` and the model of the
// stages, and calls none of the program's code.
import ./model
import ./printed { Example, Finding }
import ./sites { Site }

// A finding's queries, or for a collapse its pairs.
fn cases_of(finding: Finding) -> List<List<Example>> {
  finding.examples.chunks(if finding.heading == "COLLAPSE" { 2 } else { 1 }).map(case => copy case)
}

data Rule { line: Int, stage: Int, kind: model.Kind, left: Text, right: Text }

fn rules_of(site: Site) -> List<Rule> {
  site.sections.flat_map(section => section.lines.map(line => Rule {
    line: line.number,
    stage: section.lines[0].number,
    kind: section.kind,
    left: model.spelled(line.left),
    right: model.spelled(line.right),
  }))
}

fn Rule.is_like(self, other: Rule) -> Bool {
  @kind == other.kind and match @kind {
    :ignore => @left == other.left
    :rewrite => @left == other.left and @right == other.right
    :synonyms => Set.of([@left, @right]) == Set.of([other.left, other.right])
  }
}

fn Rule.written(self) -> Text {
  match @kind {
    :ignore => "ignore {@left}"
    :rewrite => "{@left} => {@right}"
    :synonyms => "{@left} <=> {@right}"
  }
}

// A dead rule's headline goes on to name its blocker, which doesn't count.
fn blamed(site: Site, finding: Finding) -> List<Rule> {
  lines = if finding.heading == "DEAD RULE" { finding.lines[..1] } else { finding.lines[..] }
  rules_of(site).filter(rule => lines.has(rule.line))
}

fn match_up(these: [Rule], those: [Rule]) -> Bool {
  these.all(rule => those.any(other => rule.is_like(other)))
    and those.all(rule => these.any(other => rule.is_like(other)))
}

// The findings of `site` that are the same as one of `home`.
fn counterparts(site: Site, finding: Finding, home: Site) -> List<Finding> {
  site.report.filter(other => {
    other.heading == finding.heading
      and other.ids == finding.ids
      and match_up(blamed(site, other), blamed(home, finding))
      and (finding.heading != "DEAD RULE"
        or other.examples[0].title.words == finding.examples[0].title.words)
  })
}

fn meet(site: Site, name: [model.Word], other: [model.Word]) -> Bool {
  site.searches(name).any(search => search != "" and site.searches(other).has(search))
}

fn has(site: Site, finding: Finding, home: Site) -> Bool {
  if finding.heading != "COLLAPSE" { return not counterparts(site, finding, home).is_empty() }
  site.rows.any(row => {
    site.rows.any(other => finding.ids == [row.id, other.id] and meet(site, row.name, other.name))
  })
}

fn copies(site: Site, rule: Rule) -> List<Rule> {
  rules_of(site).filter(other => other.is_like(rule))
}

// A dead rule is also new if it's the first copy, all the copies are dead, and an old one wasn't.
fn is_new(earlier: Site, later: Site, finding: Finding) -> Bool {
  if not has(earlier, finding, later) { return true }
  if finding.heading != "DEAD RULE" { return false }

  rule = blamed(later, finding)[0]
  copies(later, rule)[0] == rule
    and counterparts(later, finding, later).size == copies(later, rule).size
    and counterparts(earlier, finding, later).size < copies(earlier, rule).size
}

// The queries or pairs of a new finding that are shown.
fn shown(earlier: Site, later: Site, finding: Finding) -> List<List<Example>> {
  if is_new(earlier, later, finding) { return cases_of(finding) }
  same = counterparts(earlier, finding, later)
  cases_of(finding).filter(case => {
    if case is [first, second] {
      return not meet(earlier, first.title.words, second.title.words)
    }

    case[0].title.source is not :rules and not same.any(other => other.lists(case[0].title))
  })
}

fn with_past(earlier: Site, example: Example) -> Text {
  journey = model.journey(earlier.sections, example.title.words)
  past: Text = match journey.trouble {
    some(:loops(_)) => "looped"
    some(:runs_away) => "ran away"
    none => "searched as " + journey.arrived.map(route => "\"{route.end().trim()}\"").join(" or ")
  }

  "{example.text}    Before: {past}.\n"
}

// Of a synonym's copies in one stage, the steps only ever name the first.
fn credited_line(site: Site, rule: Rule) -> Int {
  if rule.kind is not :synonyms { return rule.line }
  copies(site, rule).filter(other => other.stage == rule.stage)[0].line
}

// Whether some name, sample or phrase of the rules has a route whose first use of the rule takes
// these words.
fn is_seen_to_fire(site: Site, rule: Rule, phrase: [model.Word]) -> Bool {
  line = credited_line(site, rule)
  (site.queries + site.phrases()).any(query => {
    model.routes_tried(site.sections, query.words).any(route => {
      route.swaps.find_where(step => step.line == line) is some(at)
        and route.texts[at][route.swaps[at].start..route.swaps[at].end] == model.padded(phrase)
    })
  })
}

fn is_fixed(earlier: Site, later: Site, finding: Finding) -> Bool {
  if has(later, finding, earlier) { return false }
  if finding.heading == "DEAD RULE" {
    return copies(later, blamed(earlier, finding)[0])
      .all(rule => is_seen_to_fire(later, rule, finding.examples[0].title.words))
  }

  wrong = later.findings("WRONG PLACE")
  not finding.examples.any(example => {
    journey = model.journey(later.sections, example.title.words)
    journey.trouble is not none
      or (finding.heading == "LOST PLACE" and wrong.any(other => other.lists(example.title)))
      or (finding.heading == "CANCELLATION" and cancels(later, journey, blamed(earlier, finding)))
  })
}

fn cancels(site: Site, journey: model.Journey, culprits: [Rule]) -> Bool {
  any route in journey.arrived + journey.merged {
    any count in 0..route.texts.size {
      route.round_trip(count) is some(lines)
        and match_up(rules_of(site).filter(rule => lines.has(rule.line)), culprits)
    }
  }
}

fn totals(listed: [Finding]) -> Text {
  if listed.is_empty() { return "nothing" }
  listed
    .chunks_by(finding => finding.heading)
    .map(group => {
      noun = group[0].heading.lower_ascii().replace("erased", "erased place")
      group.size.with_noun(noun, "{noun}s")
    })
    .join(", ")
}

// `firsts` has the lines that fire for the first query or pair of each finding that's shown.
fn where_to_look(earlier: Site, later: Site, firsts: [List<Int>]) -> Text {
  var text = ""
  for count in reverse 1..=firsts.size {
    for rule in rules_of(later) {
      if rules_of(earlier).any(other => other.is_like(rule)) { continue }
      if firsts.count(lines => lines.has(rule.line)) != count { continue }
      findings = count.with_noun("finding", "findings")
      text += "Line {rule.line} ({rule.written()}) is new, and fires in {findings} above.\n"
    }
  }

  if text.is_empty() { text } else { text + "\n" }
}

pub fn report(earlier: Site, later: Site, is_brief: Bool) -> Text {
  var text = "", harms = List<Finding>(), firsts = List<List<Int>>()
  for finding in later.report {
    cases = shown(earlier, later, finding)
    if cases.is_empty() { continue }
    harms.push(finding)
    firsts.push(cases[0].flat_map(example => example.steps).filter_map(step => step.cause?.line))
    text += "{if is_new(earlier, later, finding) { "NEW" } else { "WORSE" }} {finding.headline}\n"
    for at, case in cases {
      if at == 0 or not is_brief {
        text += case.map(example => with_past(earlier, example)).join("")
      }
    }

    if is_brief and cases.size > 1 { text += "  and {cases[1..].sum(case => case.size)} more\n" }
    text += "\n"
  }

  text += where_to_look(earlier, later, firsts)
  fixed = earlier.report.filter(finding => is_fixed(earlier, later, finding))
  if not fixed.is_empty() {
    headlines = fixed.map(finding => "  {finding.headline}\n").join("")
    text += "Fixed, with the old line numbers:\n{headlines}\n"
  }

  names = later.queries.count(query => query.source is :destinations)
  changed =
    later.queries.count(query => earlier.searches(query.words) != later.searches(query.words))
  text += "Ran {names.with_noun("place name", "place names")} and 12 sample queries, "
  text += "and the searches changed for {changed}.\n"
  text += "New or worse: {totals(harms)}.\nFixed: {totals(fixed)}.\n"
  text + "Not fixed: {totals(earlier.report.filter(finding => not fixed.has(finding)))}.\n"
}
