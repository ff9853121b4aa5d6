// Events that no reply showed, and silences that could hide them.

import server/scenarios
import ../helpers/command { expect_report }
import ../helpers/events { routine, stacked }
import ../helpers/feeder { Feeder, fed }
import ../helpers/prices { five, twenty }

test "a silence that could hide a whole turn of the event count is listed" with scenarios {
  var counter = Feeder {}
  log = [
    counter.opening(),
    "bag Till 1",
    counter.poll([stacked(twenty); 5]),
    counter.unanswered_polls(50),
    counter.poll([stacked(twenty); 255]),
    "bag Till 2",
    counter.poll([stacked(five)]),
  ]
  expect_report(log, 1, """
    Bag Till 1 (line 9): CHECK
      US 20.00  x 5  US 100.00
      Total     x 5  US 100.00
      uncertain  lines 11-63  50 polls had no good reply, so events may be missing

    Bag Till 2 (line 64): ok
      US 5.00  x 1  US 5.00
      Total    x 1  US 5.00

    Whole log: CHECK
      US 5.00   x 1    US 5.00
      US 20.00  x 5  US 100.00
      Total     x 6  US 105.00

    """)
}

test "a shorter silence isn't listed, and nor is one before the first reply" with scenarios {
  var counter = Feeder {}
  log = [
    counter.prices(),
    counter.reset(),
    counter.unanswered_polls(50),
    counter.poll(),
    "bag Till 1",
    counter.poll(),
    counter.unanswered_polls(49),
    counter.feed([five]),
  ]
  total = "  US 5.00  x 1  US 5.00\n  Total    x 1  US 5.00\n"
  expect_report(log, 0, "Bag Till 1 (line 61): ok\n{total}\nWhole log: ok\n{total}")
}

test "a wraparound is ok, but a fall to a full list may be a restart" with scenarios {
  var counter = Feeder { history: List.filled(252, routine) }
  var log: List<Text> = [
    counter.opening(),
    "bag Till 1",
    counter.feed([twenty, twenty, five, twenty]),
    "bag Till 2",
    counter.feed([five, five]),
  ]
  counter.restart()
  log.push(counter.poll(fed([twenty, twenty, five])))
  expect_report(log, 1, """
    Outside any bag: ok
      No notes credited
      remark  lines 1-8  the first reply shows earlier events

    Bag Till 1 (line 9): ok
      US 5.00   x 1   US 5.00
      US 20.00  x 3  US 60.00
      Total     x 4  US 65.00

    Bag Till 2 (line 18): CHECK
      US 5.00   x 3  US 15.00
      US 20.00  x 2  US 40.00
      Total     x 5  US 55.00
      uncertain  lines 22-24  the device restarted, with 1 event missing since, or its count wrapped, with 247 missing

    Whole log: CHECK
      US 5.00   x 4   US 20.00
      US 20.00  x 5  US 100.00
      Total     x 9  US 120.00

    """)
}
