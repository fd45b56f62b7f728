import random
import ./fixture { problems }
import ./model
import ./printed
import ./sites { Site }

test "a loop is one finding, wherever a query enters it" {
  rules = "[rewrite]\nste => st\nst => saint\nsaint => st"
  expect problems(rules, "stl,St. Louis\nmal,Saint-Malo", "ste foy")
    == ["loop 3 4: St. Louis, Saint-Malo, ste foy"]
}

test "a loop that no name or sample enters is shown with a rule's own words" {
  expect problems("[rewrite]\na => b\nb => c\nc => a") == ["loop 2 3 4: a"]
}

test "synonyms in a ring, or said twice, neither loop nor cancel" {
  expect problems("[synonyms]\na <=> b\nb <=> c\nc <=> a\n[synonyms]\nb <=> a").is_empty()
}

test "a runaway is blamed on the rules that keep firing" {
  expect problems("[rewrite]\nny => new york\nnew york => new york city", samples: "ny\nnew york")
    == ["runaway 3: ny, new york"]
  expect problems("[synonyms]\na <=> b <=> c", samples: "a a\na a a") == ["runaway 2: a a a"]
  expect problems("[rewrite]\nx => a b\na => a c c", samples: "x") == ["runaway 3: x"]
}

test "synonyms that contain each other don't run away, since the longer one matches" {
  expect problems("[synonyms]\nbeach <=> sea resort\nresort <=> beach club").is_empty()
}

test "a runaway in which no rule fires twice is blamed on its last stage" {
  expect problems("[ignore]\nthe\n[rewrite]\na => b c d e f g h", samples: "the a")
    == ["runaway 4: the a"]
}

test "a later stage of any kind can cancel an earlier one" {
  expect problems("[rewrite]\nmt => mount\n[rewrite]\nmount => mt", "isa,Mt Isa")
    == ["cancel 2 4: Mt Isa"]
  expect problems("[rewrite]\nisle man => isle of man\n[ignore]\nof") == ["cancel 2 4: isle man"]
  expect problems("[synonyms]\nrome <=> roma\n[rewrite]\nroma => rome") == ["cancel 2 4: rome"]
  expect problems("[rewrite]\nroma => rome\n[synonyms]\nrome <=> roma")
    == ["dead 4 by 2: roma", "cancel 2 4: roma"]
}

test "a cancellation that needs other words beside it is found from a rule's right side" {
  expect problems("[rewrite]\nst => saint\n[rewrite]\nsaint louis => st louis")
    == ["cancel 2 4: st louis"]
}

test "a query that comes back twice has two cancellations, each with its own rules" {
  expect problems("[rewrite]\na => b\n[rewrite]\nb => a\n[rewrite]\na => c\n[rewrite]\nc => a")
    == ["cancel 2 4: a", "cancel 6 8: a"]
}

test "a query is shown once, however many of its variants have the cancellation" {
  expect problems("[rewrite]\na => b\n[rewrite]\nb => a\n[synonyms]\nx <=> y", samples: "a x")
    == ["cancel 2 4: a x"]
}

// The lines that are blamed by each finding of one kind that shows the query.
fn Site.blamed_for(self, query: sites.Query, heading: Str) -> List<List<Int>> {
  @findings(heading).filter(finding => finding.lists(query.title())).map(finding => finding.lines)
}

test "a name or sample is shown in a loop or a runaway just when the model finds one" (seed: u64) {
  site = sites.draw(seed)
  for query in site.queries {
    loops = site.blamed_for(query, "LOOP")
    runaways = site.blamed_for(query, "RUNAWAY")
    match model.journey(site.sections, query.words).trouble {
      some(:loops(lines)) => expect loops == [lines] and runaways.is_empty()
      some(:runs_away) => expect loops.is_empty() and runaways.size == 1
      none => expect loops.is_empty() and runaways.is_empty()
    }
  }
}

fn round_trips(journey: model.Journey) -> Set<List<Int>> {
  var found = Set<List<Int>>()
  for route in journey.arrived + journey.merged {
    for count in 0..route.texts.size {
      if route.round_trip(count) is some(lines) { found.add(lines) }
    }
  }

  found
}

test "a name or sample is shown in just the cancellations that the model finds" (seed: u64) {
  site = sites.draw(seed)
  for query in site.queries {
    expect Set.of(site.blamed_for(query, "CANCELLATION"))
      == round_trips(model.journey(site.sections, query.words))
  }
}

// Each loop and cancellation has to be shown by the first query that has it.
fn expect_every_cycle(site: Site) {
  var firsts = Map<(Text, List<Int>), printed.Title>()
  for query in site.queries + site.phrases() {
    journey = model.journey(site.sections, query.words)
    match journey.trouble {
      some(:loops(lines)) => _ = firsts.get_or_insert(("LOOP", lines), query.title())
      some(:runs_away) => expect not site.findings("RUNAWAY").is_empty()
      none => for lines in round_trips(journey) {
        _ = firsts.get_or_insert(("CANCELLATION", lines), query.title())
      }
    }
  }

  for (heading, lines), title in firsts {
    expect site.findings(heading)
      .any(finding => finding.lines == lines and finding.examples[0].title == title)
  }
}

test "no loop, runaway or cancellation of a phrase in the rules is missed" (seed: u64) {
  expect_every_cycle(sites.draw(seed))
}

// Few exceptions that are drawn at random lead anywhere new. Here nothing else takes "a" past the
// first stage.
test "no loop, runaway or cancellation that only an exception leads into is missed" (seed: u64) {
  var rng = random.new(seed)
  exceptions = List.filled_by(4, _ => model.draw_exceptions(edit rng)).flat_map(drawn => drawn)
  sections = [model.gate(to: :b, exceptions: exceptions)] + model.draw_sections(edit rng)
  expect_every_cycle(Site { sections: [], rows: [], samples: "", queries: [] }.with_rules(sections))
}
