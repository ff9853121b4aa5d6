// Bags that are counted again.

import server/scenarios { CommandResult }
import ../helpers/command { expect_bad_input, expect_report, result_of }
import ../helpers/events { held, stacked }
import ../helpers/feeder { Feeder, fed }
import ../helpers/prices { five, twenty }

test "a recount replaces a count, with its notes and its troubles" with scenarios {
  var counter = Feeder {}
  log = [
    counter.opening(),
    "bag Till 1",
    "declared US 80.00",
    counter.poll(fed([twenty; 4])),
    "bag Till 2",
    "declared US 5.00",
    counter.feed([five]),
    "recount Till 1",
    counter.feed([twenty; 4]),
  ]
  expect_report(log, 0, """
    Bag Till 1 (line 9): replaced at line 17
      US 20.00  x 3  US 60.00
      Total     x 3  US 60.00
      Declared US 80.00: short US 20.00 (count in doubt)
      uncertain  lines 8-12  3 events missing, value unknown

    Bag Till 2 (line 13): ok
      US 5.00  x 1  US 5.00
      Total    x 1  US 5.00
      Declared US 5.00: balanced

    Recount Till 1 (line 17): ok
      US 20.00  x 4  US 80.00
      Total     x 4  US 80.00
      Declared US 80.00: balanced

    Whole log: ok
      US 5.00   x 1   US 5.00
      US 20.00  x 4  US 80.00
      Total     x 5  US 85.00
      Declared US 85.00: over US 0.00, short US 0.00, undeclared US 0.00

    """)
}

test "a doubt that a replaced count shared stays with the other bag" with scenarios {
  var counter = Feeder {}
  log = [
    counter.opening(),
    "bag Till 1",
    "declared US 20",
    counter.feed([twenty]),
    "bag Till 2",
    counter.unanswered_polls(1),
    "bag Till 3",
    counter.poll([stacked(five)]),
    "recount Till 2",
    counter.feed([five]),
  ]
  expect_report(log, 1, """
    Bag Till 1 (line 9): ok
      US 20.00  x 1  US 20.00
      Total     x 1  US 20.00
      Declared US 20.00: balanced

    Bag Till 2 (line 13): replaced at line 18
      No notes credited
      uncertain  lines 12-17  the bag changed without a good reply, so notes may be in the wrong bag

    Bag Till 3 (line 15): CHECK
      US 5.00  x 1  US 5.00
      Total    x 1  US 5.00
      uncertain  lines 12-17  the bag changed without a good reply, so notes may be in the wrong bag

    Recount Till 2 (line 18): ok
      US 5.00  x 1  US 5.00
      Total    x 1  US 5.00

    Whole log: CHECK
      US 5.00   x 2  US 10.00
      US 20.00  x 1  US 20.00
      Total     x 3  US 30.00
      Declared US 20.00: over US 0.00, short US 0.00, undeclared US 10.00 (count in doubt)

    """)
}

test "a lower figure stands once two counts running agree on it" with scenarios {
  var counter = Feeder {}
  log = [
    counter.opening(),
    "bag Till 1",
    "declared US 45",
    counter.feed([twenty, twenty, five]),
    "recount Till 1",
    counter.poll(),
    "recount Till 1",
    counter.feed([twenty, five]),
    "recount Till 1",
    "declared US 25",
    counter.feed([five, twenty]),
  ]
  expect_report(log, 0, """
    Bag Till 1 (line 9): replaced at line 17
      US 5.00   x 1   US 5.00
      US 20.00  x 2  US 40.00
      Total     x 3  US 45.00
      Declared US 45.00: balanced

    Recount Till 1 (line 17): replaced at line 20
      No notes credited
      Declared US 45.00: short US 45.00 (count in doubt)
      uncertain  line 17  an earlier count found US 45.00 more

    Recount Till 1 (line 20): replaced at line 25
      US 5.00   x 1   US 5.00
      US 20.00  x 1  US 20.00
      Total     x 2  US 25.00
      Declared US 45.00: short US 20.00 (count in doubt)
      uncertain  line 20  an earlier count found US 20.00 more

    Recount Till 1 (line 25): ok
      US 5.00   x 1   US 5.00
      US 20.00  x 1  US 20.00
      Total     x 2  US 25.00
      Declared US 25.00: balanced

    Whole log: ok
      US 5.00   x 1   US 5.00
      US 20.00  x 1  US 20.00
      Total     x 2  US 25.00
      Declared US 25.00: over US 0.00, short US 0.00, undeclared US 0.00

    """)
}

test "a held note stays with the count that a recount replaces" with scenarios {
  var counter = Feeder {}
  log = [
    counter.opening(),
    "bag Till 1",
    counter.feed([five]),
    "bag Till 1",
    counter.feed([twenty]),
    counter.poll([held(twenty)]),
    "recount Till 1",
    counter.poll([stacked(twenty)]),
    counter.feed([twenty]),
  ]
  expect_report(log, 1, """
    Bag Till 1 (line 9): ok
      US 5.00  x 1  US 5.00
      Total    x 1  US 5.00

    Bag Till 1 (line 12): replaced at line 17
      US 20.00  x 2  US 40.00
      Total     x 2  US 40.00

    Recount Till 1 (line 17): CHECK
      US 20.00  x 1  US 20.00
      Total     x 1  US 20.00
      uncertain  line 17  an earlier count found US 20.00 more

    Whole log: CHECK
      US 5.00   x 1   US 5.00
      US 20.00  x 1  US 20.00
      Total     x 2  US 25.00

    """)
}

test "a recount can correct an inherited amount, but only once" with scenarios {
  var counter = Feeder {}
  log = [
    counter.opening(),
    "bag Till 1",
    counter.feed([twenty]),
    "declared US 20",
    "recount Till 1",
    "declared US 25",
    "declared US 20",
  ]
  expect_bad_input(log, "line 15: this count already has a declared amount for this country")
}

test "a recount has to name an earlier bag exactly" with scenarios {
  name = each("till 1", "Till  1", "Till", "Till 2")
  var counter = Feeder {}
  log = [
    counter.opening(),
    "bag Till 1",
    counter.feed([twenty]),
    "recount {name}",
    counter.feed([twenty]),
    "bag Till 2",
  ]
  expect_bad_input(log, "line 12: no bag above has this name")
}

test "names that aren't UTF-8 aren't taken for each other" with scenarios {
  var counter = Feeder {}
  names = concat(["\nbag Caf", [0xe9], "\nbag Caf", [0xe8], "\nrecount Caf", [0xe9], "\n"])
  stdout = """
    Bag Caf\u{fffd} (line 9): replaced at line 11
      No notes credited

    Bag Caf\u{fffd} (line 10): ok
      No notes credited

    Recount Caf\u{fffd} (line 11): ok
      No notes credited

    Whole log: ok
      No notes credited

    """
  log = concat([counter.opening(), names, counter.poll()])
  expect result_of("-", log) == CommandResult { stdout }
}
