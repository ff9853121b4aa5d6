// Runs the real command on a simulated machine. Each `expect_` checks all that it prints, and its
// exit code.

import server/scenarios { CommandResult, run_command }
import ../main

const examples = embed "../../examples/"

// The machine has the project's examples/ folder.
pub fn result_of(args: Str, input: [u8] = []) -> CommandResult {
  paths = examples.map(((name, _)) => "examples/{name}")
  files = List.filled_by(examples.size, at => (paths[at][..], examples[at].1[..]))
  var ended: CommandResult? = none
  scenarios.run(main.main, autostart: false, files: files, () => {
    ended = run_command(args, input: input)
  })

  ended else panic("the scene didn't run")
}

pub fn expect_report(log: [Text], exit_code: u8, report: Str, args: Str = "-") {
  expect result_of(args, log.join("\n")) == CommandResult { exit_code, stdout: report }
}

// `told` is the lines on standard error.
pub fn expect_table(
  log: [Text],
  exit_code: u8,
  rows: [Text],
  told: [Text] = [],
  args: Str = "--csv -",
) {
  stdout = "bag,country,notes,counted,declared,result\n{rows.join("\n")}\n"
  stderr = told.map(line => "notecount: {line}\n").join("")
  expect result_of(args, log.join("\n")) == CommandResult { exit_code, stdout, stderr }
}

pub fn expect_bad_input(log: [Text], message: Str, args: Str = "-") {
  expected = CommandResult { exit_code: 2, stderr: "notecount: {message}\n" }
  expect result_of(args, log.join("\n")) == expected
}
