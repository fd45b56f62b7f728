// Runs the real main on a simulated machine, for the tests in commands/.
import server/scenarios { CommandResult, run_command }

pub const three_stages = """
  [ignore]
  hotels in
  [rewrite]
  st => saint
  [synonyms]
  saint petersburg <=> leningrad
  """

pub const la_places = "id,name\nlax,Los Angeles\nlpb,La Paz\nlro,La Rochelle\n"
const two_places = "id,name\nstl,St. Louis\nisa,Mt Isa"

// The files on the machine, each named as its field is. One that's none isn't there.
pub data Files {
  rules: [u8]? = none,
  old_rules: [u8]? = none,
  new_rules: [u8]? = none,
  places: [u8] = two_places,
  samples: [u8]? = none,
}

// Runs one command on a new machine that has just these files.
pub fn run(arguments: Str, files: Files) -> CommandResult {
  named: List<(Str, [u8]?)> = [
    ("rules", files.rules),
    ("old_rules", files.old_rules),
    ("new_rules", files.new_rules),
    ("places", files.places),
    ("samples", files.samples),
  ]

  present = named.filter_map(((name, contents)) => (name, try contents))
  var done = CommandResult {}
  scenarios.run(main, autostart: false, files: present, () => { done = run_command(arguments) })
  done
}
