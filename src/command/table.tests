// The table that --csv prints in place of the report.

import server/scenarios
import ../helpers/command { expect_bad_input, expect_report, expect_table }
import ../helpers/events { held, jam, returned, routine, stacked }
import ../helpers/feeder { Feeder, fed }
import ../helpers/prices { eu, fifty, five, five_euros, hundred, one, ten, twenty, unpriced }
import ../helpers/wire { cut_short }

// A jam outside any bag, a jam in one, a note with no price, and an empty bag.
fn troubles_with_no_slip(edit counter: Feeder) -> List<Text> {
  [
    counter.opening(),
    counter.poll([jam]),
    "bag Till 1",
    counter.feed([twenty]),
    counter.poll([jam]),
    "bag Till 2",
    counter.feed([unpriced]),
    "bag Till 3",
    counter.poll(),
  ]
}

test "--csv gives a row for each bag and country" with scenarios {
  var counter = Feeder {}
  log = [
    counter.opening(),
    counter.id(ten),
    counter.id(hundred),
    counter.id(five_euros),
    counter.scale(eu),
    "bag Till 1",
    "declared US 45",
    counter.feed([twenty, five, twenty]),
    "bag Till 2",
    "declared US 1,250.00",
    counter.feed([hundred; 12]),
    counter.feed([twenty, ten, five_euros]),
    "bag Till 3",
    counter.feed([twenty, twenty]),
  ]
  expect_table(log, 1, [
    "Till 1,US,3,45.00,45.00,balanced",
    "Till 2,EU,1,5.00,0.00,over 5.00",
    "Till 2,US,14,1230.00,1250.00,short 20.00",
    "Till 3,US,2,40.00,,",
  ])
}

test "the table has a recounted bag once, where its last count is" with scenarios {
  var counter = Feeder {}
  log = [
    counter.opening(),
    "bag Till 1",
    "declared US 30",
    counter.feed([twenty]),
    "bag Till 2",
    "declared US 5",
    counter.feed([five]),
    "recount Till 1",
    counter.feed([twenty, five]),
    "recount Till 1",
    "declared US 25",
    counter.feed([five, twenty]),
  ]
  expect_table(log, 0, ["Till 2,US,1,5.00,5.00,balanced", "Till 1,US,2,25.00,25.00,balanced"])
}

test "the table has what's outside any bag, an empty bag and two of one name" with scenarios {
  var counter = Feeder {}
  log = [
    counter.opening(),
    counter.id(one),
    counter.id(ten),
    counter.id(fifty),
    counter.feed([ten]),
    "bag Till 4",
    counter.poll(),
    "bag Till 1",
    counter.feed([one]),
    "bag Till 1",
    counter.feed([fifty, fifty]),
  ]
  rows: [Text] = [
    "Outside any bag,US,1,10.00,,",
    "Till 4,,0,0.00,,",
    "Till 1,US,1,1.00,,",
    "Till 1,US,2,100.00,,",
  ]
  expect_table(log, 0, rows, args: "- --csv")
}

test "a country that's only declared has a row of zeros" with scenarios {
  var counter = Feeder {}
  log = [
    counter.opening(),
    "bag Till 1",
    "declared US 20.05",
    "declared GB 10",
    counter.feed([twenty]),
    "bag Till 2",
    "declared US 0",
    counter.poll(),
  ]
  expect_table(log, 1, [
    "Till 1,GB,0,0.00,10.00,short 10.00",
    "Till 1,US,1,20.00,20.05,short 0.05",
    "Till 2,US,0,0.00,0.00,balanced",
  ])
}

test "a result in doubt has its warning in the table too" with scenarios {
  var counter = Feeder {}
  log = [
    counter.opening(),
    "bag Jammed",
    "declared US 20",
    "declared EU 5",
    counter.poll([stacked(twenty), jam]),
    "bag Unpriced",
    "declared US 0",
    counter.poll([stacked(five), stacked(unpriced)]),
    "bag No slip",
    counter.poll([jam]),
    "bag Sound",
    "declared US 0",
    counter.poll(),
  ]
  expect_table(log, 1, [
    "Jammed,EU,0,0.00,5.00,short 5.00 (count in doubt)",
    "Jammed,US,1,20.00,20.00,balanced (count in doubt)",
    "Unpriced,US,1,5.00,0.00,over 5.00 (count in doubt)",
    "No slip,,0,0.00,,(count in doubt)",
    "Sound,US,0,0.00,0.00,balanced",
  ])
}

test "the table shows a doubt about a count with no slip" with scenarios {
  var counter = Feeder {}
  expect_table(troubles_with_no_slip(edit counter), 1, [
    "Outside any bag,,0,0.00,,(count in doubt)",
    "Till 1,US,1,20.00,,(count in doubt)",
    "Till 2,,0,0.00,,(count in doubt)",
    "Till 3,,0,0.00,,",
  ])
}

test "with --csv, missing events and silences go to standard error" with scenarios {
  var counter = Feeder {}
  var log: List<Text> = [
    counter.opening(),
    "bag Till 1",
    counter.poll([stacked(twenty); 8]),
    "recount Till 1",
    counter.unanswered_polls(50),
    counter.poll([stacked(twenty); 5]),
    "bag Till 2",
  ]
  counter.restart()
  log.push(counter.poll([stacked(five); 6]))
  rows: [Text] = ["Till 1,US,5,100.00,,(count in doubt)", "Till 2,US,5,25.00,,(count in doubt)"]
  expect_table(log, 1, rows, [
    "Bag Till 1 (line 9), since replaced: lines 8-11: 3 events missing, value unknown",
    "Recount Till 1 (line 12): lines 11-64: 50 polls had no good reply, so events may be missing",
    "Bag Till 2 (line 65): lines 64-67: the device restarted, with 1 event missing since, or its count wrapped, with 243 missing",
  ])
}

test "a gap in a count that was replaced is told, but puts no row in doubt" with scenarios {
  var counter = Feeder {}
  log = [
    counter.opening(),
    "bag Till 1",
    counter.poll(fed([twenty; 4])),
    "recount Till 1",
    counter.feed([twenty; 4]),
  ]
  gap = "Bag Till 1 (line 9), since replaced: lines 8-11: 3 events missing, value unknown"
  expect_table(log, 0, ["Till 1,US,4,80.00,,"], told: [gap])
}

test "a name with a comma or a double quote is quoted" with scenarios {
  var counter = Feeder {}
  log = [
    counter.opening(),
    counter.id(one),
    counter.id(ten),
    "bag Deli, late shift",
    counter.feed([five]),
    `bag Till "B"`,
    counter.feed([one]),
    "bag Café's till",
    counter.feed([ten]),
  ]
  expect_table(log, 0, [
    `"Deli, late shift",US,1,5.00,,`,
    `"Till ""B""",US,1,1.00,,`,
    "Café's till,US,1,10.00,,",
  ])
}

test "a name that a spreadsheet would run gets an apostrophe" with scenarios {
  var counter = Feeder {}
  log = troubles_with_no_slip(edit counter) + [
    "bag =1+1",
    counter.feed([twenty]),
    "bag -Deli, late",
    "declared US 20",
    counter.feed([twenty]),
    "bag Till-4",
    counter.feed([twenty]),
  ]
  expect_table(log, 1, [
    "Outside any bag,,0,0.00,,(count in doubt)",
    "Till 1,US,1,20.00,,(count in doubt)",
    "Till 2,,0,0.00,,(count in doubt)",
    "Till 3,,0,0.00,,",
    "'=1+1,US,1,20.00,,",
    `"'-Deli, late",US,1,20.00,20.00,balanced`,
    "Till-4,US,1,20.00,,",
  ])
}

test "the report and standard error give such a name as it is" with scenarios {
  var counter = Feeder {}
  log = [counter.opening(), "bag =1+1", counter.poll([routine; 6])]
  gap = "Bag =1+1 (line 9): lines 8-11: 1 event missing, value unknown"
  expect_table(log, 1, ["'=1+1,,0,0.00,,(count in doubt)"], told: [gap])
  expect_report(log, 1, """
    Bag =1+1 (line 9): CHECK
      No notes credited
      uncertain  lines 8-11  1 event missing, value unknown

    Whole log: CHECK
      No notes credited

    """)
}

test "--csv works with the other options" with scenarios {
  var counter = Feeder { checksum: :crc, address: 2, history: List.filled(254, routine) }
  log = [
    counter.opening(),
    counter.id(fifty),
    counter.id(hundred),
    "bag Till 1",
    "declared US 70",
    counter.feed([twenty]),
    counter.poll([held(hundred)]),
    cut_short(counter.poll([returned])),
    counter.poll(),
    counter.feed([fifty]),
  ]
  expect_table(log, 0, ["Till 1,US,2,70.00,70.00,balanced"], args: "- --csv --address 2 --crc")
}

test "a refused log prints no table, not even its heading" with scenarios {
  var counter = Feeder {}
  log = [counter.opening(), "bag Till 1", counter.feed([twenty]), "recount Till 9"]
  expect_bad_input(log, "line 12: no bag above has this name", args: "--csv -")
}
