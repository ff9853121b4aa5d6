// Resets that the host asks for, and restarts that it doesn't.

import server/scenarios
import ../helpers/command { expect_report }
import ../helpers/feeder { Feeder, fed }
import ../helpers/prices { twenty, us }

test "a host that polls straight after its reset loses nothing" with scenarios {
  var counter = Feeder {}
  log = [
    counter.opening(),
    "bag Till 1",
    counter.feed([twenty]),
    counter.reset(),
    counter.poll(),
    counter.feed([twenty]),
  ]
  expect_report(log, 1, """
    Bag Till 1 (line 9): CHECK
      US 20.00  x 2  US 40.00
      Total     x 2  US 40.00
      uncertain  lines 11-13  the device restarted, which erases any events not yet polled

    Whole log: CHECK
      US 20.00  x 2  US 40.00
      Total     x 2  US 40.00

    """)
}

test "a slow reset doesn't credit a note twice" with scenarios {
  var counter = Feeder {}
  var log: List<Text> = [
    counter.opening(),
    "bag Till 1",
    counter.feed([twenty]),
    counter.reset(is_slow: true),
    counter.poll(),
  ]
  counter.restart()
  log.push(counter.poll())
  expect_report(log, 1, """
    Bag Till 1 (line 9): CHECK
      US 20.00  x 1  US 20.00
      Total     x 1  US 20.00
      uncertain  lines 11-13  the device restarted, which erases any events not yet polled
      uncertain  lines 13-15  a reply contradicts the one before; stacked but not credited: US 20.00
      uncertain  lines 15-17  the device restarted, which erases any events not yet polled

    Whole log: CHECK
      US 20.00  x 1  US 20.00
      Total     x 1  US 20.00

    """)
}

test "after a reset, a reply that lists more events than its event count is a contradiction"
    with scenarios {
  var counter = Feeder {}
  log = [
    counter.id(twenty),
    counter.scale(us),
    counter.reset(),
    "bag Till 1",
    "declared US 2,560.00",
    counter.poll(fed([twenty; 128])),  // The event count wraps to 1.
    "bag Till 2",
    counter.feed([twenty]),
  ]
  expect_report(log, 1, """
    Bag Till 1 (line 7): CHECK
      No notes credited
      Declared US 2,560.00: short US 2,560.00 (count in doubt)
      uncertain  lines 6-10  a reply contradicts the one before; stacked but not credited: US 20.00, US 20.00, US 20.00

    Bag Till 2 (line 11): ok
      US 20.00  x 1  US 20.00
      Total     x 1  US 20.00

    Whole log: CHECK
      US 20.00  x 1  US 20.00
      Total     x 1  US 20.00
      Declared US 2,560.00: over US 0.00, short US 2,560.00, undeclared US 20.00 (count in doubt)

    """)
}
