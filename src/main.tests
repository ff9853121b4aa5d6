// These tests run the real main on a simulated machine.
import server/scenarios { CommandResult, run_command }
import ./wire { frame_line, reply, request, status_reply }

const morning: [u8] = embed "../examples/morning.log"
const morning_report: [u8] = embed "../examples/morning.txt"

fn with_tool(scene: fn()) {
  files: [(Str, [u8])] = [("morning.log", morning)]
  scenarios.run(main, autostart: false, files: files, scene)
}

fn refusal(message: Str) -> CommandResult {
  CommandResult { exit_code: 2, stderr: "notecount: {message}\n" }
}

const empty_bag = "Bag a (line 1): ok\n  No notes credited\n\nWhole log: ok\n  No notes credited\n"

test "the example gives its report, from a file or from standard input" with scenarios {
  with_tool(() => {
    expected = CommandResult { exit_code: 1, stdout: morning_report.utf8_lossy() }
    expect run_command("morning.log") == expected
    expect run_command("-", input: morning.replace("\n", "\r\n")) == expected
  })
}

test "a log with nothing to check exits with 0" with scenarios {
  log = [
    request(157, [1]),
    reply("EU0050A"),
    request(156, "EU"),
    reply([100, 0, 2]),
    request(159, []),
    status_reply(0, []),
    "bag a",
    request(159, []),
    status_reply(1, [(1, 0)]),
  ].join("\n")
  total = "  EU 50.00  x 1  EU 50.00\n  Total     x 1  EU 50.00\n"
  with_tool(() => {
    expect run_command("-", input: log)
      == CommandResult { stdout: "Bag a (line 7): ok\n{total}\nWhole log: ok\n{total}" }
  })
}

test "--address picks the device" with scenarios {
  log = "bag a\n{frame_line(">", 41, 1, 159, [])}\n{frame_line("<", 1, 41, 0, [0; 11])}"
  with_tool(() => {
    expect run_command("--address 41 -", input: log) == CommandResult { stdout: empty_bag }
    expect run_command("-", input: log)
      == refusal("no poll of address 40 has a good reply; check --address and --crc")
  })
}

test "--crc picks the checksum" with scenarios {
  log = "bag a\n> 28 00 31 9F 5D\n< 01 0B 9E 00 00 00 00 00 00 00 00 00 00 00 00 BF"
  with_tool(() => {
    expect run_command("--crc -", input: log) == CommandResult { stdout: empty_bag }
    expect run_command("-", input: log).exit_code == 2
  })
}

test "input that can't be used gives no totals" with scenarios {
  with_tool(() => {
    expect run_command("-", input: "# a\nbga 2")
      == refusal("line 2: expected a line that begins with >, <, #, bag, recount or declared")
    expect run_command("-", input: "bag") == refusal("line 1: this bag has no name")
    expect run_command("none") == refusal(`"none": no such file or folder`)
    expect run_command(each("", "-", "--address 1 morning.log")).exit_code == 2
  })
}

// Each of these is a request and its answer.
fn bill_id(channel: u8, id: Str) -> Text { "{request(157, [channel])}\n{reply(id)}" }

fn us_scale() -> Text { "{request(156, "US")}\n{reply([100, 0, 2])}" }

fn polled(count: u8, newest_first: [(u8, u8)] = []) -> Text {
  "{request(159, [])}\n{status_reply(count, newest_first)}"
}

fn expect_report(log: [Text], exit_code: u8, report: Str) {
  with_tool(() => {
    expect run_command("-", input: log.join("\n")) == CommandResult { exit_code, stdout: report }
  })
}

test "a late serial number isn't taken for a scale" with scenarios {
  log = [
    bill_id(2, "US0020A"),
    request(242, []),
    request(156, "US"),
    reply([232, 3, 0]),
    request(159, []),
    reply([100, 0, 2]),
    polled(0),
    "bag Till 1",
    polled(2, [(2, 0), (2, 1)]),
  ]
  expect_report(log, 1, """
    Outside any bag: ok
      No notes credited
      remark  line 5  a frame was skipped: it may be a late answer to an earlier request
      remark  line 7  a frame was skipped: it isn't a list of five events

    Bag Till 1 (line 10): CHECK
      In no total: 1 stacked note of channel 2, as the device never gave its country's scaling factor

    Whole log: CHECK
      In no total: 1 stacked note of channel 2, as the device never gave its country's scaling factor

    """)
}

test "a repeated comms revision and an ignored request cost no price" with scenarios {
  log = [
    request(4, []),
    request(4, []),
    reply([1, 4, 4]),
    us_scale(),
    request(170, []),
    bill_id(1, "US0005A"),
    bill_id(2, "US0020A"),
    polled(0),
    "bag Till 1",
    polled(4, [(1, 0), (1, 1), (2, 0), (2, 1)]),
  ]
  expect_report(log, 0, """
    Bag Till 1 (line 13): ok
      US 5.00   x 1   US 5.00
      US 20.00  x 1  US 20.00
      Total     x 2  US 25.00

    Whole log: ok
      US 5.00   x 1   US 5.00
      US 20.00  x 1  US 20.00
      Total     x 2  US 25.00

    """)
}

fn unanswered_polls(count: Int) -> Text { List.filled(count, request(159, [])).join("\n") }

test "a silence that could hide a whole turn of the count is listed" with scenarios {
  log = [
    bill_id(1, "US0005A"),
    bill_id(2, "US0020A"),
    us_scale(),
    polled(0),
    "bag Till 1",
    polled(5, [(2, 0); 5]),
    unanswered_polls(50),
    polled(5, [(2, 0); 5]),
    "bag Till 2",
    polled(6, [(1, 0), (2, 0), (2, 0), (2, 0), (2, 0)]),
  ]
  expect_report(log, 1, """
    Bag Till 1 (line 9): CHECK
      US 20.00  x 5  US 100.00
      Total     x 5  US 100.00
      uncertain  lines 11-63  50 polls had no good reply, so events may be missing

    Bag Till 2 (line 64): ok
      US 5.00  x 1  US 5.00
      Total    x 1  US 5.00

    Whole log: CHECK
      US 5.00   x 1    US 5.00
      US 20.00  x 5  US 100.00
      Total     x 6  US 105.00

    """)
}

test "a shorter silence isn't listed, and nor is one before the first reply" with scenarios {
  log = [
    bill_id(1, "US0005A"),
    us_scale(),
    request(1, []),
    reply([]),
    unanswered_polls(50),
    polled(0),
    "bag Till 1",
    polled(0),
    unanswered_polls(49),
    polled(2, [(1, 0), (1, 1)]),
  ]
  total = "  US 5.00  x 1  US 5.00\n  Total    x 1  US 5.00\n"
  expect_report(log, 0, "Bag Till 1 (line 59): ok\n{total}\nWhole log: ok\n{total}")
}

// A $20 is stacked, the counter confirms a reset, and then it's polled twice.
fn log_with_reset(first: Text, second: Text) -> List<Text> {
  [
    bill_id(1, "US0005A"),
    bill_id(2, "US0020A"),
    us_scale(),
    polled(0),
    "bag Till 1",
    polled(2, [(2, 0), (2, 1)]),
    request(1, []),
    reply([]),
    first,
    second,
  ]
}

test "a slow reset doesn't credit a note twice" with scenarios {
  expect_report(log_with_reset(polled(2, [(2, 0), (2, 1)]), polled(0)), 1, """
    Bag Till 1 (line 9): CHECK
      US 20.00  x 1  US 20.00
      Total     x 1  US 20.00
      uncertain  lines 11-13  the device restarted, which erases any events not yet polled
      uncertain  lines 13-15  a reply contradicts the one before; stacked but not credited: US 20.00
      uncertain  lines 15-17  the device restarted, which erases any events not yet polled

    Whole log: CHECK
      US 20.00  x 1  US 20.00
      Total     x 1  US 20.00

    """)
}

test "a host that polls straight after its reset loses nothing" with scenarios {
  expect_report(log_with_reset(polled(0), polled(2, [(2, 0), (2, 1)])), 1, """
    Bag Till 1 (line 9): CHECK
      US 20.00  x 2  US 40.00
      Total     x 2  US 40.00
      uncertain  lines 11-13  the device restarted, which erases any events not yet polled

    Whole log: CHECK
      US 20.00  x 2  US 40.00
      Total     x 2  US 40.00

    """)
}

test "an answer is still overdue after a damaged request" with scenarios {
  log = [
    us_scale(),
    request(157, [1]),
    "> 28 01 01 9D 02 00",
    reply("US0005A"),
    bill_id(3, "US0010A"),
    request(159, []),
    reply("US0020A"),
    polled(0),
    "bag Till 1",
    polled(2, [(3, 0), (3, 1)]),
  ]
  expect_report(log, 1, """
    Outside any bag: ok
      No notes credited
      remark  line 4  a frame was skipped: its checksum is wrong
      remark  line 5  a frame was skipped: it follows no readable request
      remark  line 7  a frame was skipped: it may be a late answer to an earlier request
      remark  line 9  a frame was skipped: it isn't a list of five events

    Bag Till 1 (line 12): CHECK
      In no total: 1 stacked note of channel 3, as the device never said what this channel is

    Whole log: CHECK
      In no total: 1 stacked note of channel 3, as the device never said what this channel is

    """)
}

// Channel 1 is US 5 and channel 2 is US 20, and the counter is idle. This takes eight lines.
fn opening() -> Text {
  [bill_id(1, "US0005A"), bill_id(2, "US0020A"), us_scale(), polled(0)].join("\n")
}

// Expects a refusal once these lines follow a bag with one note, which ends at line 11.
fn expect_refusal(lines: [Text], message: Str) {
  log = [opening(), "bag Till 1", polled(2, [(2, 0), (2, 1)]), lines.join("\n")].join("\n")
  with_tool(() => { expect run_command("-", input: log) == refusal(message) })
}

test "a declared line that can't be used gives no totals" with scenarios {
  expect_refusal(
    ["declared US 20,00"],
    "line 12: expected a country and an amount under a billion, as in declared US 1,250.00",
  )
}

test "a count has one declared amount for each country, even if they agree" with scenarios {
  expect_refusal(
    ["declared US 20", "declared EU 20", "bag Till 2", "declared US 20", "declared US 20"],
    "line 16: this count already has a declared amount for this country",
  )
}

test "nothing can be declared before the first bag" with scenarios {
  with_tool(() => {
    expect run_command("-", input: "{opening()}\ndeclared US 5\nbag a")
      == refusal("line 9: an amount is declared before the first bag")
  })
}

test "one till's over doesn't cancel another's short" with scenarios {
  log = [
    opening(),
    polled(2, [(1, 0), (1, 1)]),
    "bag Till 1",
    "declared US 45",
    polled(4, [(2, 0), (2, 1), (1, 0), (1, 1)]),
    polled(6, [(2, 0), (2, 1), (2, 0), (2, 1), (1, 0)]),
    polled(8, [(1, 0), (1, 1), (2, 0), (2, 1), (2, 0)]),
    "bag Till 2",
    polled(10, [(2, 0), (2, 1), (1, 0), (1, 1), (2, 0)]),
    polled(12, [(1, 0), (1, 1), (2, 0), (2, 1), (1, 0)]),
    "declared US 20.00",
    "bag Till 3",
    "declared US 1,020.50",
    polled(14, [(2, 0), (2, 1), (1, 0), (1, 1), (2, 0)]),
    polled(15, [(0, 2), (2, 0), (2, 1), (1, 0), (1, 1)]),
    "bag Till 4",
    polled(17, [(2, 0), (2, 1), (0, 2), (2, 0), (2, 1)]),
  ]
  expect_report(log, 1, """
    Outside any bag: ok
      US 5.00  x 1  US 5.00
      Total    x 1  US 5.00

    Bag Till 1 (line 11): ok
      US 5.00   x 1   US 5.00
      US 20.00  x 2  US 40.00
      Total     x 3  US 45.00
      Declared US 45.00: balanced

    Bag Till 2 (line 19): CHECK
      US 5.00   x 1   US 5.00
      US 20.00  x 1  US 20.00
      Total     x 2  US 25.00
      Declared US 20.00: over US 5.00

    Bag Till 3 (line 25): CHECK
      US 20.00  x 1  US 20.00
      Total     x 1  US 20.00
      Declared US 1,020.50: short US 1,000.50
      0 returned, 1 rejected

    Bag Till 4 (line 31): ok
      US 20.00  x 1  US 20.00
      Total     x 1  US 20.00

    Whole log: CHECK
      US 5.00   x 3   US 15.00
      US 20.00  x 5  US 100.00
      Total     x 8  US 115.00
      Declared US 1,085.50: over US 5.00, short US 1,000.50, undeclared US 25.00

    """)
}

test "each country is balanced, and a count in doubt says so" with scenarios {
  log = [
    bill_id(1, "US0005A"),
    bill_id(2, "US0020A"),
    us_scale(),
    bill_id(3, "EU0005A"),
    request(156, "EU"),
    reply([100, 0, 2]),
    polled(0),
    "bag Till 1",
    "declared US 20",
    request(159, []),
    "declared GB 10",
    status_reply(1, [(2, 0)]),
    polled(3, [(3, 0), (3, 1), (2, 0)]),
    "bag Till 2",
    "declared US 5",
    polled(5, [(1, 0), (1, 1), (3, 0), (3, 1), (2, 0)]),
    polled(7, [(9, 0), (9, 1), (1, 0), (1, 1), (3, 0)]),
    "bag Till 3",
    "declared US 0",
    polled(7, [(9, 0), (9, 1), (1, 0), (1, 1), (3, 0)]),
  ]
  expect_report(log, 1, """
    Bag Till 1 (line 13): CHECK
      EU 5.00   x 1   EU 5.00
      Total     x 1   EU 5.00
      US 20.00  x 1  US 20.00
      Total     x 1  US 20.00
      Declared EU 0.00: over EU 5.00
      Declared GB 10.00: short GB 10.00
      Declared US 20.00: balanced

    Bag Till 2 (line 20): CHECK
      US 5.00  x 1  US 5.00
      Total    x 1  US 5.00
      In no total: 1 stacked note of channel 9, as the device never said what this channel is
      Declared US 5.00: balanced (count in doubt)

    Bag Till 3 (line 26): ok
      No notes credited
      Declared US 0.00: balanced

    Whole log: CHECK
      EU 5.00   x 1   EU 5.00
      Total     x 1   EU 5.00
      US 5.00   x 1   US 5.00
      US 20.00  x 1  US 20.00
      Total     x 2  US 25.00
      In no total: 1 stacked note of channel 9, as the device never said what this channel is
      Declared EU 0.00: over EU 5.00, short EU 0.00, undeclared EU 0.00 (count in doubt)
      Declared GB 10.00: over GB 0.00, short GB 10.00, undeclared GB 0.00 (count in doubt)
      Declared US 25.00: over US 0.00, short US 0.00, undeclared US 0.00 (count in doubt)

    """)
}

test "a recount replaces a count, with its notes and its troubles" with scenarios {
  log = [
    opening(),
    "bag Till 1",
    "declared US 80.00",
    polled(8, [(2, 0), (2, 1), (2, 0), (2, 1), (2, 0)]),
    "bag Till 2",
    "declared US 5.00",
    polled(10, [(1, 0), (1, 1), (2, 0), (2, 1), (2, 0)]),
    "recount Till 1",
    polled(12, [(2, 0), (2, 1), (1, 0), (1, 1), (2, 0)]),
    polled(14, [(2, 0), (2, 1), (2, 0), (2, 1), (1, 0)]),
    polled(16, [(2, 0), (2, 1), (2, 0), (2, 1), (2, 0)]),
    polled(18, [(2, 0), (2, 1), (2, 0), (2, 1), (2, 0)]),
  ]
  expect_report(log, 0, """
    Bag Till 1 (line 9): replaced at line 17
      US 20.00  x 3  US 60.00
      Total     x 3  US 60.00
      Declared US 80.00: short US 20.00 (count in doubt)
      uncertain  lines 8-12  3 events missing, value unknown

    Bag Till 2 (line 13): ok
      US 5.00  x 1  US 5.00
      Total    x 1  US 5.00
      Declared US 5.00: balanced

    Recount Till 1 (line 17): ok
      US 20.00  x 4  US 80.00
      Total     x 4  US 80.00
      Declared US 80.00: balanced

    Whole log: ok
      US 5.00   x 1   US 5.00
      US 20.00  x 4  US 80.00
      Total     x 5  US 85.00
      Declared US 85.00: over US 0.00, short US 0.00, undeclared US 0.00

    """)
}

test "a doubt that a replaced count shared stays with the other bag" with scenarios {
  log = [
    opening(),
    "bag Till 1",
    "declared US 20",
    polled(2, [(2, 0), (2, 1)]),
    "bag Till 2",
    request(159, []),
    "bag Till 3",
    polled(3, [(1, 0), (2, 0), (2, 1)]),
    "recount Till 2",
    polled(5, [(1, 0), (1, 1), (1, 0), (2, 0), (2, 1)]),
  ]
  expect_report(log, 1, """
    Bag Till 1 (line 9): ok
      US 20.00  x 1  US 20.00
      Total     x 1  US 20.00
      Declared US 20.00: balanced

    Bag Till 2 (line 13): replaced at line 18
      No notes credited
      uncertain  lines 12-17  the bag changed without a good reply, so notes may be in the wrong bag

    Bag Till 3 (line 15): CHECK
      US 5.00  x 1  US 5.00
      Total    x 1  US 5.00
      uncertain  lines 12-17  the bag changed without a good reply, so notes may be in the wrong bag

    Recount Till 2 (line 18): ok
      US 5.00  x 1  US 5.00
      Total    x 1  US 5.00

    Whole log: CHECK
      US 5.00   x 2  US 10.00
      US 20.00  x 1  US 20.00
      Total     x 3  US 30.00
      Declared US 20.00: over US 0.00, short US 0.00, undeclared US 10.00 (count in doubt)

    """)
}

test "a recount has to name an earlier bag exactly" with scenarios {
  name = each("till 1", "Till  1", "Till", "Till 2")
  expect_refusal(
    ["recount {name}", polled(4, [(2, 0), (2, 1), (2, 0), (2, 1)]), "bag Till 2"],
    "line 12: no bag above has this name",
  )
}

test "a recount can correct an inherited amount, but only once" with scenarios {
  expect_refusal(
    ["declared US 20", "recount Till 1", "declared US 25", "declared US 20"],
    "line 15: this count already has a declared amount for this country",
  )
}

test "names that aren't UTF-8 aren't taken for each other" with scenarios {
  log = concat(["bag Caf", [0xe9], "\nbag Caf", [0xe8], "\nrecount Caf", [0xe9], "\n", polled(0)])
  with_tool(() => {
    expect run_command("-", input: log).stdout
      .starts_with("Bag Caf\u{fffd} (line 1): replaced at line 3\n")
  })
}

test "a lower figure stands once two counts running agree on it" with scenarios {
  log = [
    opening(),
    "bag Till 1",
    "declared US 45",
    polled(2, [(2, 0), (2, 1)]),
    polled(4, [(2, 0), (2, 1), (2, 0), (2, 1)]),
    polled(6, [(1, 0), (1, 1), (2, 0), (2, 1), (2, 0)]),
    "recount Till 1",
    polled(6, [(1, 0), (1, 1), (2, 0), (2, 1), (2, 0)]),
    "recount Till 1",
    polled(8, [(2, 0), (2, 1), (1, 0), (1, 1), (2, 0)]),
    polled(10, [(1, 0), (1, 1), (2, 0), (2, 1), (1, 0)]),
    "recount Till 1",
    "declared US 25",
    polled(12, [(1, 0), (1, 1), (1, 0), (1, 1), (2, 0)]),
    polled(14, [(2, 0), (2, 1), (1, 0), (1, 1), (1, 0)]),
  ]
  expect_report(log, 0, """
    Bag Till 1 (line 9): replaced at line 17
      US 5.00   x 1   US 5.00
      US 20.00  x 2  US 40.00
      Total     x 3  US 45.00
      Declared US 45.00: balanced

    Recount Till 1 (line 17): replaced at line 20
      No notes credited
      Declared US 45.00: short US 45.00 (count in doubt)
      uncertain  line 17  an earlier count found US 45.00 more

    Recount Till 1 (line 20): replaced at line 25
      US 5.00   x 1   US 5.00
      US 20.00  x 1  US 20.00
      Total     x 2  US 25.00
      Declared US 45.00: short US 20.00 (count in doubt)
      uncertain  line 20  an earlier count found US 20.00 more

    Recount Till 1 (line 25): ok
      US 5.00   x 1   US 5.00
      US 20.00  x 1  US 20.00
      Total     x 2  US 25.00
      Declared US 25.00: balanced

    Whole log: ok
      US 5.00   x 1   US 5.00
      US 20.00  x 1  US 20.00
      Total     x 2  US 25.00
      Declared US 25.00: over US 0.00, short US 0.00, undeclared US 0.00

    """)
}

test "a held note stays with the count that a recount replaces" with scenarios {
  log = [
    opening(),
    "bag Till 1",
    polled(2, [(1, 0), (1, 1)]),
    "bag Till 1",
    polled(4, [(2, 0), (2, 1), (1, 0), (1, 1)]),
    polled(5, [(2, 1), (2, 0), (2, 1), (1, 0), (1, 1)]),
    "recount Till 1",
    polled(6, [(2, 0), (2, 1), (2, 0), (2, 1), (1, 0)]),
    polled(8, [(2, 0), (2, 1), (2, 0), (2, 1), (2, 0)]),
  ]
  expect_report(log, 1, """
    Bag Till 1 (line 9): ok
      US 5.00  x 1  US 5.00
      Total    x 1  US 5.00

    Bag Till 1 (line 12): replaced at line 17
      US 20.00  x 2  US 40.00
      Total     x 2  US 40.00

    Recount Till 1 (line 17): CHECK
      US 20.00  x 1  US 20.00
      Total     x 1  US 20.00
      uncertain  line 17  an earlier count found US 20.00 more

    Whole log: CHECK
      US 5.00   x 1   US 5.00
      US 20.00  x 1  US 20.00
      Total     x 2  US 25.00

    """)
}
