// Runs the real main on a simulated machine. The tests of its commands are in scenarios/, which has
// a file for each topic.
import server/scenarios { CommandResult, run_command }

pub fn with_machine(scene: fn()) { scenarios.run(main, autostart: false, scene) }

// Runs a command that has to succeed, and returns what it prints.
pub fn output_of(arguments: Str, input: Str = "") -> Text {
  outcome = run_command(arguments, input: input)
  expect (outcome.exit_code, outcome.stderr) == (0, "")
  outcome.stdout
}

pub fn failure(exit_code: Int, message: Str) -> CommandResult {
  CommandResult { exit_code, stderr: "visits: {message}\n" }
}

// A record of options that's in another module loses its comments unless it says `is cli.Cli`.
test "help explains a command's options, wherever they're declared" with scenarios {
  (command, explanation) = each(
    ("init", "the longest pause within a visit"),
    ("ingest", "whose batch it is"),
    ("generate", "how many clicks to make up"),
  )

  with_machine(() => { expect output_of("{command} --help").contains(explanation) })
}
