// The command's options and input. Its other tests are in command/, by subject.

import server/scenarios { CommandResult }
import ./helpers/command { expect_bad_input, expect_report, result_of }
import ./helpers/feeder { Feeder }
import ./helpers/prices { eu, five_euros, twenty }

const morning: [u8] = embed "../examples/morning.log"
const morning_report: [u8] = embed "../examples/morning.txt"
const readme: [u8] = embed "../README.md"

const empty_bag = "Bag a (line 1): ok\n  No notes credited\n\nWhole log: ok\n  No notes credited\n"
const no_reply = "no poll of address 40 has a good reply; check --address and --crc"

test "the example gives its report, from a file or from standard input" with scenarios {
  expected = CommandResult { exit_code: 1, stdout: morning_report.utf8_lossy() }
  expect result_of("examples/morning.log") == expected
  expect result_of("-", input: morning.replace("\n", "\r\n")) == expected
}

test "each example in README.md runs as shown" with scenarios {
  examples = readme.utf8_lossy().split_text("\n    $ tmp/main ").map(example => "{example}")[1..]
  expect examples.size == 4
  for example in examples {
    lines = example.lines()
    end = try lines[1..].find_where(line => not line.is_empty() and not line.starts_with("    "))
    shown = lines[1..end].map(line => "{line.trim_prefix("    ")}\n").join("")
    ran = result_of(lines[0])
    expect ran.stdout + ran.stderr == shown
  }
}

test "a log with nothing to check exits with 0" with scenarios {
  var counter = Feeder {}
  log = [
    counter.opening(),
    counter.id(five_euros),
    counter.scale(eu),
    "bag a",
    counter.feed([five_euros]),
  ]
  total = "  EU 5.00  x 1  EU 5.00\n  Total    x 1  EU 5.00\n"
  expect_report(log, 0, "Bag a (line 13): ok\n{total}\nWhole log: ok\n{total}")
}

test "--address picks the device" with scenarios {
  var counter = Feeder { address: 41 }
  log = ["bag a", counter.poll()]
  expect_report(log, 0, empty_bag, args: "--address 41 -")
  expect_bad_input(log, no_reply)
}

test "--crc picks the checksum" with scenarios {
  log: [Text] = ["bag a", "> 28 00 31 9F 5D", "< 01 0B 9E 00 00 00 00 00 00 00 00 00 00 00 00 BF"]
  expect_report(log, 0, empty_bag, args: "--crc -")
  expect_bad_input(log, no_reply)
}

test "input that can't be used gives no totals" with scenarios {
  expect_bad_input(
    ["# a", "bga 2"],
    "line 2: expected a line that begins with >, <, #, bag, recount or declared",
  )
  expect_bad_input(["bag"], "line 1: this bag has no name")
  expect_bad_input([], `"none": no such file or folder`, args: "none")
  expect_bad_input([], no_reply)
  expect result_of(each("", "--address 1 examples/morning.log")).exit_code == 2
}

test "of two lines that can't be used, the first is reported, even within a turn" with scenarios {
  var counter = Feeder {}
  log = [counter.opening(), "bag Till 1", counter.feed([twenty]), "recount Till 9", "bga Till 2"]
  expect_bad_input(log, "line 12: no bag above has this name")
}
