// These tests run the real main on a simulated machine.
import server/scenarios { CommandResult, run_command, write_file }

const three_stages = """
  [ignore]
  hotels in
  [rewrite]
  st => saint
  [synonyms]
  saint petersburg <=> leningrad
  """

fn with_rules(rules: Str, scene: fn()) {
  scenarios.run(main, autostart: false, files: [("rules", rules)], scene)
}

test "trace shows each variant's steps" with scenarios {
  expected = """
    0.  "hotels in st petersburg"
    1.  "st petersburg"            word 1, line 2: ignore hotels in
    2.  "saint petersburg"         word 1, line 4: st => saint

    0.  "hotels in st petersburg"
    1.  "st petersburg"            word 1, line 2: ignore hotels in
    2.  "saint petersburg"         word 1, line 4: st => saint
    3.  "leningrad"                word 1, line 6: saint petersburg <=> leningrad

    Searched as "saint petersburg" or "leningrad".

    """
  with_rules(three_stages, () => {
    expect run_command("trace rules 'Hotels in St. Petersburg'")
      == CommandResult { stdout: expected }
  })
}

test "trace shows a runaway as far as the limit" with scenarios {
  expected = """
    0.  "to rio"
    1.  "to rio grande"         word 2, line 2: rio => rio grande
    2.  "to rio grande grande"  word 2, line 2: rio => rio grande
    Stopped: the query has gained more words than --max-growth allows.

    """
  with_rules("[rewrite]\nrio => rio grande", () => {
    expect run_command("trace rules 'to rio' --max-growth 1")
      == CommandResult { exit_code: 1, stdout: expected }
    expect run_command("trace rules rio --max-steps 2").stdout.contains("--max-steps allows")
    expect run_command("trace rules rio --max-steps 0").exit_code == 2
  })
}

fn refused(message: Str) -> CommandResult {
  CommandResult { exit_code: 2, stderr: "synonyms: {message}\n" }
}

test "a rules file that can't be read is named" with scenarios {
  with_rules("[rewrite]\na, b => c", () => {
    write_file("latin1", [u8(0xe9)])
    expect run_command("trace rules a") == refused(`rules:2: unexpected "," in "a, b"`)
    expect run_command("trace absent a") == refused("absent: no such file or folder")
    expect run_command("trace latin1 a") == refused("latin1: it isn't UTF-8 text")
  })
}
