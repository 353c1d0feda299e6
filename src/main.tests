// Helpers that run the real main on a simulated machine. The tests that use them are in
// end_to_end/, which has a file for each subject.
import server/scenarios { CommandResult, run_command, write_file }

// Runs a command on a machine that has `file` under the name in, and `limit_lines` under limits.
// `input` is its standard input.
pub fn run_on(
  file: [u8],
  arguments: Str,
  limit_lines: Str = "",
  input: [u8] = [],
) -> CommandResult {
  var outcome = CommandResult {}
  scenarios.run(main, autostart: false, () => {
    write_file("in", file)
    write_file("limits", limit_lines)
    outcome = run_command(arguments, input)
  })

  outcome
}

// Expects a run that reported damage, and printed `stdout` all the same.
pub fn expect_damaged(outcome: CommandResult, stdout: Str, exit_code: Int = 1) {
  expect outcome.exit_code == exit_code and outcome.stderr.contains("damage")
  expect outcome.stdout == stdout
}
