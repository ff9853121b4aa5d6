// Declared amounts, and how bags and the whole log are balanced against them.

import server/scenarios
import ../helpers/command { expect_bad_input, expect_report }
import ../helpers/events { rejected, stacked }
import ../helpers/feeder { Feeder }
import ../helpers/prices { eu, five, five_euros, twenty, unpriced }

test "one till's over doesn't cancel another's short" with scenarios {
  var counter = Feeder {}
  log = [
    counter.opening(),
    counter.feed([five]),
    "bag Till 1",
    "declared US 45",
    counter.feed([twenty, twenty, five]),
    "bag Till 2",
    counter.feed([twenty, five]),
    "declared US 20.00",
    "bag Till 3",
    "declared US 1,020.50",
    counter.feed([twenty]),
    counter.poll([rejected]),
    "bag Till 4",
    counter.feed([twenty]),
  ]
  expect_report(log, 1, """
    Outside any bag: ok
      US 5.00  x 1  US 5.00
      Total    x 1  US 5.00

    Bag Till 1 (line 11): ok
      US 5.00   x 1   US 5.00
      US 20.00  x 2  US 40.00
      Total     x 3  US 45.00
      Declared US 45.00: balanced

    Bag Till 2 (line 19): CHECK
      US 5.00   x 1   US 5.00
      US 20.00  x 1  US 20.00
      Total     x 2  US 25.00
      Declared US 20.00: over US 5.00

    Bag Till 3 (line 25): CHECK
      US 20.00  x 1  US 20.00
      Total     x 1  US 20.00
      Declared US 1,020.50: short US 1,000.50
      0 returned, 1 rejected

    Bag Till 4 (line 31): ok
      US 20.00  x 1  US 20.00
      Total     x 1  US 20.00

    Whole log: CHECK
      US 5.00   x 3   US 15.00
      US 20.00  x 5  US 100.00
      Total     x 8  US 115.00
      Declared US 1,085.50: over US 5.00, short US 1,000.50, undeclared US 25.00

    """)
}

test "each country is balanced, and a count in doubt says so" with scenarios {
  var counter = Feeder {}
  log = [
    counter.prices(),
    counter.id(five_euros),
    counter.scale(eu),
    counter.poll(),
    "bag Till 1",
    "declared US 20",
    counter.request(:poll),
    "declared GB 10",
    counter.reply([stacked(twenty)]),
    counter.feed([five_euros]),
    "bag Till 2",
    "declared US 5",
    counter.feed([five, unpriced]),
    "bag Till 3",
    "declared US 0",
    counter.poll(),
  ]
  expect_report(log, 1, """
    Bag Till 1 (line 13): CHECK
      EU 5.00   x 1   EU 5.00
      Total     x 1   EU 5.00
      US 20.00  x 1  US 20.00
      Total     x 1  US 20.00
      Declared EU 0.00: over EU 5.00
      Declared GB 10.00: short GB 10.00
      Declared US 20.00: balanced

    Bag Till 2 (line 20): CHECK
      US 5.00  x 1  US 5.00
      Total    x 1  US 5.00
      In no total: 1 stacked note of channel 9, as the device never said what this channel is
      Declared US 5.00: balanced (count in doubt)

    Bag Till 3 (line 26): ok
      No notes credited
      Declared US 0.00: balanced

    Whole log: CHECK
      EU 5.00   x 1   EU 5.00
      Total     x 1   EU 5.00
      US 5.00   x 1   US 5.00
      US 20.00  x 1  US 20.00
      Total     x 2  US 25.00
      In no total: 1 stacked note of channel 9, as the device never said what this channel is
      Declared EU 0.00: over EU 5.00, short EU 0.00, undeclared EU 0.00 (count in doubt)
      Declared GB 10.00: over GB 0.00, short GB 10.00, undeclared GB 0.00 (count in doubt)
      Declared US 25.00: over US 0.00, short US 0.00, undeclared US 0.00 (count in doubt)

    """)
}

test "a declared line that can't be used gives no totals" with scenarios {
  var counter = Feeder {}
  expect_bad_input(
    [counter.opening(), "bag Till 1", counter.feed([twenty]), "declared US 20,00"],
    "line 12: expected a country and an amount under a billion, as in declared US 1,250.00",
  )
}

test "a count has one declared amount for each country, even if they agree" with scenarios {
  var counter = Feeder {}
  log = [
    counter.opening(),
    "bag Till 1",
    counter.feed([twenty]),
    "declared US 20",
    "declared EU 20",
    "bag Till 2",
    "declared US 20",
    "declared US 20",
  ]
  expect_bad_input(log, "line 16: this count already has a declared amount for this country")
}

test "nothing can be declared before the first bag" with scenarios {
  var counter = Feeder {}
  log = [counter.opening(), "declared US 5", "bag a"]
  expect_bad_input(log, "line 9: an amount is declared before the first bag")
}
