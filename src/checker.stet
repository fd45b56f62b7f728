// Runs every query through the stages, and gathers what each of the checks finds.
import ./arrivals { Arrivals }
import ./collapses
import ./cycles
import ./dead_rules
import ./directory { Directory }
import ./findings { Findings }
import ./lost_places
import ./pipeline { Limits, Run }
import ./queries { Query }
import ./rulebook { Rulebook }
import ./wrong_places

pub data Results {
  findings: Findings,
  name_count: Size,
  sample_count: Size,
  fired_on: List<Int>,  // For each rule, how many of the names and samples set it off.
}

// Passes each name, sample and phrase of a rule to `observe`, with its run.
pub fn check_all(
  book: Rulebook,
  atlas: Directory,
  samples: [Query],
  limits: Limits,
  observe: fn(Query, Run),
) -> Results {
  claim terminates

  // No name or sample loops or runs away unreported.
  claim every query in queries.of_names(atlas) + samples {
    if query.source is not :rules and pipeline.run(book, query.words, limits).halt is not none {
      result.findings.has_halted(query)
    }
  }

  var found = Findings.new(), fired_on = List.filled(book.rules.size, 0)
  var arrivals = Arrivals.new()
  names = queries.of_names(atlas)

  // No query can be judged until it's known what the rules make of every name.
  for name in names { arrivals.add(name, pipeline.run(book, name.words, limits)) }

  asked = names + samples
  for at, query in asked {
    invariant every done in asked[..at] {
      if done.source is not :rules and pipeline.run(book, done.words, limits).halt is not none {
        found.has_halted(done)
      }
    }

    run = pipeline.run(book, query.words, limits)
    observe(query, run)
    for number in fired_rules(run) { fired_on[number] += 1 }
    cycles.find(query, run, edit found)
    is_sent_astray = wrong_places.find(query, run, atlas, arrivals, edit found)
    if query.source is :samples and not is_sent_astray {
      lost_places.find(query, run, atlas, arrivals, edit found)
    }
  }

  collapses.find(arrivals, atlas, edit found)
  dead_rules.find(book, limits, edit found)
  for query in queries.of_rules(book) {
    run = pipeline.run(book, query.words, limits)
    observe(query, run)
    cycles.find(query, run, edit found)
  }

  Results { findings: found, name_count: atlas.names.size, sample_count: samples.size, fired_on }
}

fn fired_rules(run: Run) -> Set<Size> {
  Set.of(run.traces().flat_map(trace => trace.steps.map(step => step.rule.number)))
}
