// Runs the real main on a simulated machine. The tests that do so are in scenarios/, which has a
// file for each topic.
import server/scenarios { CommandResult, run_command }

pub fn with_machine(scene: fn()) { scenarios.run(main, autostart: false, scene) }

// Runs a command that has to succeed, and returns what it prints.
pub fn output_of(arguments: Str, input: Str = "") -> Text {
  outcome = run_command(arguments, input: input)
  expect (outcome.exit_code, outcome.stderr) == (0, "")
  outcome.stdout
}

pub fn failure(exit_code: Int, message: Str) -> CommandResult {
  CommandResult { exit_code, stderr: "visits: {message}\n" }
}
