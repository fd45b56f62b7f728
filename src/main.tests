// These tests run the real main on a simulated machine.
import server/scenarios { CommandResult, run_command }

test "trace shows the words of a query" with scenarios {
  scenarios.run(main, autostart: false, () => {
    expect run_command("trace 'St. Louis'") == CommandResult { stdout: "\"st louis\"\n" }
  })
}
