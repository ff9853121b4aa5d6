// Runs the real command on a simulated machine, and expects all that it prints and its exit code.

import server/scenarios { CommandResult, run_command }
import ../main

const examples = embed "../../examples/"

// The machine has the project's examples/ folder.
pub fn expect_result(args: Str, input: [u8], expected: CommandResult) {
  paths = examples.map(((name, _)) => "examples/{name}")
  files = List.filled_by(examples.size, at => (paths[at][..], examples[at].1[..]))
  scenarios.run(main.main, autostart: false, files: files, () => {
    expect run_command(args, input: input) == expected
  })
}

pub fn expect_report(log: [Text], exit_code: u8, report: Str, args: Str = "-") {
  expect_result(args, log.join("\n"), CommandResult { exit_code, stdout: report })
}

// `told` is the lines on standard error.
pub fn expect_table(
  log: [Text],
  exit_code: u8,
  rows: [Text],
  told: [Text] = [],
  args: Str = "--csv -",
) {
  stdout = "bag,country,notes,counted,declared,result\n{rows.join("\n")}\n"
  stderr = told.map(line => "notecount: {line}\n").join("")
  expect_result(args, log.join("\n"), CommandResult { exit_code, stdout, stderr })
}

pub fn expect_bad_input(log: [Text], message: Str, args: Str = "-") {
  expected = CommandResult { exit_code: 2, stderr: "notecount: {message}\n" }
  expect_result(args, log.join("\n"), expected)
}
