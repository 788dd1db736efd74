// These tests run the real main on a simulated machine.
import server/scenarios { CommandResult, check_all_or_nothing, run_command, write_file }

fn with_machine(scene: fn()) { scenarios.run(main, autostart: false, scene) }

// Runs a command that has to succeed, and returns what it prints.
fn output_of(arguments: Str, input: Str = "") -> Text {
  outcome = run_command(arguments, input: input)
  expect (outcome.exit_code, outcome.stderr) == (0, "")
  outcome.stdout
}

fn failure(exit_code: Int, message: Str) -> CommandResult {
  CommandResult { exit_code, stderr: "visits: {message}\n" }
}

test "a new store keeps its limits" with scenarios {
  with_machine(() => {
    expect output_of("init s --gap 10m --lateness 2h") == ""
    expect output_of("stats s").starts_with(`{"gap_seconds":600,"lateness_seconds":7200,`)
    expect run_command("init t --gap=-1m").exit_code == 2
  })
}

test "a store is only created in an empty folder, and only by init" with scenarios {
  with_machine(() => {
    expect run_command("stats s") == failure(1, "no store is there; init creates one")
    _ = output_of("init s")
    expect run_command("init s") == failure(1, "a new store needs an empty folder")
  })
}

test "a damaged manifest isn't taken for an empty store" with scenarios {
  with_machine(() => {
    _ = output_of("init s")
    write_file("s/manifest", "")
    expect run_command("stats s") == failure(3, `"s/manifest" is damaged`)
  })
}

test "whatever fails, a store is created whole or not at all" with scenarios {
  with_machine(() => check_all_or_nothing("init s", reads: ["stats s"]))
}
