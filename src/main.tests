// These tests run the real main on a simulated machine.
import server/scenarios { CommandResult, run_command }
import ./frame { Checksum }
import ./helpers/wire { answer, request, status_reply }

const morning: [u8] = embed "../examples/morning.log"
const morning_report: [u8] = embed "../examples/morning.txt"

fn with_tool(scene: fn()) {
  files: [(Str, [u8])] = [("morning.log", morning)]
  scenarios.run(main, autostart: false, files: files, scene)
}

fn bad_input(message: Str) -> CommandResult {
  CommandResult { exit_code: 2, stderr: "notecount: {message}\n" }
}

const empty_bag = "Bag a (line 1): ok\n  No notes credited\n\nWhole log: ok\n  No notes credited\n"

test "the example gives its report, from a file or from standard input" with scenarios {
  with_tool(() => {
    expected = CommandResult { exit_code: 1, stdout: morning_report.utf8_lossy() }
    expect run_command("morning.log") == expected
    expect run_command("-", input: morning.replace("\n", "\r\n")) == expected
  })
}

test "a log with nothing to check exits with 0" with scenarios {
  log = [
    request(:bill_id, [1]),
    answer("EU0050A"),
    request(:scale, "EU"),
    answer([100, 0, 2]),
    request(:poll),
    status_reply(0, []),
    "bag a",
    request(:poll),
    status_reply(1, [(1, 0)]),
  ].join("\n")
  total = "  EU 50.00  x 1  EU 50.00\n  Total     x 1  EU 50.00\n"
  with_tool(() => {
    expect run_command("-", input: log)
      == CommandResult { stdout: "Bag a (line 7): ok\n{total}\nWhole log: ok\n{total}" }
  })
}

test "--address picks the device" with scenarios {
  log = "bag a\n{request(:poll, to: 41)}\n{answer([0; 11], from: 41)}"
  with_tool(() => {
    expect run_command("--address 41 -", input: log) == CommandResult { stdout: empty_bag }
    expect run_command("-", input: log)
      == bad_input("no poll of address 40 has a good reply; check --address and --crc")
  })
}

test "--crc picks the checksum" with scenarios {
  log = "bag a\n> 28 00 31 9F 5D\n< 01 0B 9E 00 00 00 00 00 00 00 00 00 00 00 00 BF"
  with_tool(() => {
    expect run_command("--crc -", input: log) == CommandResult { stdout: empty_bag }
    expect run_command("-", input: log).exit_code == 2
  })
}

test "input that can't be used gives no totals" with scenarios {
  with_tool(() => {
    expect run_command("-", input: "# a\nbga 2")
      == bad_input("line 2: expected a line that begins with >, <, #, bag, recount or declared")
    expect run_command("-", input: "bag") == bad_input("line 1: this bag has no name")
    expect run_command("none") == bad_input(`"none": no such file or folder`)
    expect run_command(each("", "-", "--address 1 morning.log")).exit_code == 2
  })
}

// Each of these is a request and its answer.
fn bill_id(channel: u8, id: Str) -> Text { "{request(:bill_id, [channel])}\n{answer(id)}" }

fn us_scale() -> Text { "{request(:scale, "US")}\n{answer([100, 0, 2])}" }

fn polled(count: u8, newest_first: [(u8, u8)] = []) -> Text {
  "{request(:poll)}\n{status_reply(count, newest_first)}"
}

fn expect_report(log: [Text], exit_code: u8, report: Str) {
  with_tool(() => {
    expect run_command("-", input: log.join("\n")) == CommandResult { exit_code, stdout: report }
  })
}

fn unanswered_polls(count: Int) -> Text { List.filled(count, request(:poll)).join("\n") }

// Channel 1 is US 5 and channel 2 is US 20, and the counter is idle. This takes eight lines.
fn opening() -> Text {
  [bill_id(1, "US0005A"), bill_id(2, "US0020A"), us_scale(), polled(0)].join("\n")
}

const heading = "bag,country,notes,counted,declared,result"

fn expect_table(log: [Text], exit_code: u8, rows: [Text], args: Str = "--csv -") {
  with_tool(() => {
    expect run_command(args, input: log.join("\n"))
      == CommandResult { exit_code, stdout: "{heading}\n{rows.join("\n")}\n" }
  })
}

// Channels 1 to 6 are US 1, 5, 10, 20, 50 and 100. This takes 14 lines.
fn dollars(checksum: Checksum = :sum, address: u8 = 40) -> Text {
  var lines = List<Text>()
  for i, units in [1, 5, 10, 20, 50, 100] {
    lines.push(request(:bill_id, [u8(i + 1)], checksum, to: address))
    lines.push(answer("US{units.zero_pad(4)}A", checksum, from: address))
  }

  lines.push(request(:scale, "US", checksum, to: address))
  lines.push(answer([100, 0, 2], checksum, from: address))
  lines.join("\n")
}

// A counter that holds and stacks each note, and is polled after it.
type Feeder { events: List<(u8, u8)> = [] }

fn Feeder.poll(self) -> Text { polled(u8(@events.size), @events.first_items(5)) }

fn Feeder.feed(edit self, notes: [u8]) -> Text {
  var polls = List<Text>()
  for channel in notes {
    @events.insert(0, (channel, 1))
    @events.insert(0, (channel, 0))
    polls.push(@poll())
  }

  polls.join("\n")
}

test "--csv gives a row for each bag and country" with scenarios {
  var counter = Feeder {}
  log = [
    dollars(),
    bill_id(7, "EU0005A"),
    request(:scale, "EU"),
    answer([100, 0, 2]),
    counter.poll(),
    "bag Till 1",
    "declared US 45",
    counter.feed([4, 2, 4]),
    "bag Till 2",
    "declared US 1,250.00",
    counter.feed([6; 12]),
    counter.feed([4, 3, 7]),
    "bag Till 3",
    counter.feed([4, 4]),
  ]
  expect_table(log, 1, [
    "Till 1,US,3,45.00,45.00,balanced",
    "Till 2,EU,1,5.00,0.00,over 5.00",
    "Till 2,US,14,1230.00,1250.00,short 20.00",
    "Till 3,US,2,40.00,,",
  ])
}

test "the table has a recounted bag once, where its last count is" with scenarios {
  var counter = Feeder {}
  log = [
    dollars(),
    counter.poll(),
    "bag Till 1",
    "declared US 30",
    counter.feed([4]),
    "bag Till 2",
    "declared US 5",
    counter.feed([2]),
    "recount Till 1",
    counter.feed([4, 2]),
    "recount Till 1",
    "declared US 25",
    counter.feed([2, 4]),
  ]
  expect_table(log, 0, ["Till 2,US,1,5.00,5.00,balanced", "Till 1,US,2,25.00,25.00,balanced"])
}

test "the table has what's outside any bag, an empty bag and two of one name" with scenarios {
  var counter = Feeder {}
  log = [
    dollars(),
    counter.poll(),
    counter.feed([3]),
    "bag Till 4",
    counter.poll(),
    "bag Till 1",
    counter.feed([1]),
    "bag Till 1",
    counter.feed([5, 5]),
  ]
  expect_table(
    log,
    0,
    rows: [
      "Outside any bag,US,1,10.00,,",
      "Till 4,,0,0.00,,",
      "Till 1,US,1,1.00,,",
      "Till 1,US,2,100.00,,",
    ],
    args: "- --csv",
  )
}

test "a country that's only declared has a row of zeros" with scenarios {
  var counter = Feeder {}
  log = [
    dollars(),
    counter.poll(),
    "bag Till 1",
    "declared US 20.05",
    "declared GB 10",
    counter.feed([4]),
    "bag Till 2",
    "declared US 0",
    counter.poll(),
  ]
  expect_table(log, 1, [
    "Till 1,GB,0,0.00,10.00,short 10.00",
    "Till 1,US,1,20.00,20.05,short 0.05",
    "Till 2,US,0,0.00,0.00,balanced",
  ])
}

test "a name with a comma or a double quote is quoted" with scenarios {
  var counter = Feeder {}
  log = [
    dollars(),
    counter.poll(),
    "bag Deli, late shift",
    counter.feed([2]),
    `bag Till "B"`,
    counter.feed([1]),
    "bag Café's till",
    counter.feed([3]),
  ]
  expect_table(log, 0, [
    `"Deli, late shift",US,1,5.00,,`,
    `"Till ""B""",US,1,1.00,,`,
    "Café's till,US,1,10.00,,",
  ])
}

test "--csv works with the other options" with scenarios {
  poll = "> 02 00 36 9F 1C"
  log = [
    dollars(:crc, address: 2),
    "{poll}\n< 01 0B 2F 00 FE 00 0A 00 0A 00 0A 00 0A 00 0A E2",
    "bag Till 1",
    "declared US 70",
    "{poll}\n< 01 0B CB 00 01 04 00 04 01 00 0A 00 0A 00 0A 5D",
    "{poll}\n< 01 0B A7 00 02 06 01 04 00 04 01 00 0A 00 0A 42",
    "{poll}\n< 01 0B C7 00 03 00 01 06 01 04 00 04 01 00 0A",
    "{poll}\n< 01 0B C7 00 03 00 01 06 01 04 00 04 01 00 0A 4E",
    "{poll}\n< 01 0B 03 00 05 05 00 05 01 00 01 06 01 04 00 72",
  ]
  expect_table(log, 0, ["Till 1,US,2,70.00,70.00,balanced"], "- --csv --address 2 --crc")
}

test "a refused log prints no table, not even its heading" with scenarios {
  var counter = Feeder {}
  log = [dollars(), counter.poll(), "bag Till 1", counter.feed([4]), "recount Till 9"]
  with_tool(() => {
    expect run_command("--csv -", input: log.join("\n"))
      == bad_input("line 20: no bag above has this name")
  })
}

test "a result in doubt has its warning in the table too" with scenarios {
  log = [
    opening(),
    "bag Jammed",
    "declared US 20",
    "declared EU 5",
    polled(2, [(0, 6), (2, 0)]),
    "bag Unpriced",
    "declared US 0",
    polled(4, [(9, 0), (1, 0), (0, 6), (2, 0)]),
    "bag No slip",
    polled(5, [(0, 6), (9, 0), (1, 0), (0, 6), (2, 0)]),
    "bag Sound",
    "declared US 0",
    polled(5, [(0, 6), (9, 0), (1, 0), (0, 6), (2, 0)]),
  ]
  expect_table(log, 1, [
    "Jammed,EU,0,0.00,5.00,short 5.00 (count in doubt)",
    "Jammed,US,1,20.00,20.00,balanced (count in doubt)",
    "Unpriced,US,1,5.00,0.00,over 5.00 (count in doubt)",
    "No slip,,0,0.00,,(count in doubt)",
    "Sound,US,0,0.00,0.00,balanced",
  ])
}

test "with --csv, missing events and silences go to standard error" with scenarios {
  log = [
    opening(),
    "bag Till 1",
    polled(8, [(2, 0); 5]),
    "recount Till 1",
    unanswered_polls(50),
    polled(13, [(2, 0); 5]),
    "bag Till 2",
    polled(6, [(1, 0); 5]),
  ]
  with_tool(() => {
    expect run_command("--csv -", input: log.join("\n")) == CommandResult {
      exit_code: 1,
      stdout: "{heading}\nTill 1,US,5,100.00,,(count in doubt)\nTill 2,US,5,25.00,,(count in doubt)\n",
      stderr: """
        notecount: Bag Till 1 (line 9), since replaced: lines 8-11: 3 events missing, value unknown
        notecount: Recount Till 1 (line 12): lines 11-64: 50 polls had no good reply, so events may be missing
        notecount: Bag Till 2 (line 65): lines 64-67: the device restarted, with 1 event missing since, or its count wrapped, with 243 missing

        """,
    }
  })
}

// A jam outside any bag, a jam in one, a note with no price, and an empty bag.
fn troubles_with_no_slip() -> List<Text> {
  [
    bill_id(3, "US0020A"),
    us_scale(),
    polled(0),
    polled(1, [(0, 6)]),
    "bag Till 1",
    polled(3, [(3, 0), (3, 1), (0, 6)]),
    polled(4, [(0, 6), (3, 0), (3, 1), (0, 6)]),
    "bag Till 2",
    polled(6, [(7, 0), (7, 1), (0, 6), (3, 0), (3, 1)]),
    "bag Till 3",
    polled(6, [(7, 0), (7, 1), (0, 6), (3, 0), (3, 1)]),
  ]
}

test "the table shows a doubt about a count with no slip" with scenarios {
  expect_table(troubles_with_no_slip(), 1, [
    "Outside any bag,,0,0.00,,(count in doubt)",
    "Till 1,US,1,20.00,,(count in doubt)",
    "Till 2,,0,0.00,,(count in doubt)",
    "Till 3,,0,0.00,,",
  ])
}

test "a gap in a count that was replaced is told, but puts no row in doubt" with scenarios {
  var log: List<Text> = [bill_id(3, "US0020A"), us_scale(), polled(0), "bag Till 1"]
  for count in 8..=16 by 2 {
    log.push(polled(u8(count), [(3, 0), (3, 1), (3, 0), (3, 1), (3, 0)]))
    if count == 8 { log.push("recount Till 1") }
  }

  with_tool(() => {
    expect run_command("--csv -", input: log.join("\n")) == CommandResult {
      stdout: "{heading}\nTill 1,US,4,80.00,,\n",
      stderr: "notecount: Bag Till 1 (line 7), since replaced: lines 6-9: 3 events missing, value unknown\n",
    }
  })
}

test "a name that a spreadsheet would run gets an apostrophe" with scenarios {
  log = troubles_with_no_slip() + [
    "bag =1+1",
    polled(8, [(3, 0), (3, 1), (7, 0), (7, 1), (0, 6)]),
    "bag -Deli, late",
    "declared US 20",
    polled(10, [(3, 0), (3, 1), (3, 0), (3, 1), (7, 0)]),
    "bag Till-4",
    polled(12, [(3, 0), (3, 1), (3, 0), (3, 1), (3, 0)]),
  ]
  expect_table(log, 1, [
    "Outside any bag,,0,0.00,,(count in doubt)",
    "Till 1,US,1,20.00,,(count in doubt)",
    "Till 2,,0,0.00,,(count in doubt)",
    "Till 3,,0,0.00,,",
    "'=1+1,US,1,20.00,,",
    `"'-Deli, late",US,1,20.00,20.00,balanced`,
    "Till-4,US,1,20.00,,",
  ])
}

test "the report and standard error give such a name as it is" with scenarios {
  log = [opening(), "bag =1+1", polled(6, [(2, 0); 5])].join("\n")
  with_tool(() => {
    expect run_command("-", input: log).stdout.starts_with("Bag =1+1 (line 9): CHECK\n")
    expect run_command("--csv -", input: log).stderr.starts_with("notecount: Bag =1+1 (line 9): ")
  })
}
