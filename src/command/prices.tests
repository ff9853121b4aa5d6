// How notes get their prices. Answers that come late have a file of their own.

import server/scenarios
import ../helpers/command { expect_report }
import ../helpers/feeder { Feeder }
import ../helpers/prices { eu, five, five_euros, new_twenty, twenty, unpriced }
import ../helpers/wire { answer, request }

test "a price may come after its notes, and one that conflicts or needs rounding is in no total"
    with scenarios {
  var counter = Feeder {}
  log = [
    counter.poll(),
    "bag Till 1",
    counter.feed([twenty, five, five_euros, unpriced, new_twenty]),
    counter.prices(),
    request(:bill_id, [new_twenty]),
    answer("US0020B"),
    request(:bill_id, [five]),
    answer("US0010A"),
    counter.id(five_euros),
    counter.scale(eu),
    request(:scale, eu),
    answer([10, 0, 2]),
    request(:bill_id, [unpriced]),
    answer("KW0025A"),
    request(:scale, "KW"),
    answer([1, 0, 3]),
    counter.poll(),
  ]
  expect_report(log, 1, """
    Bag Till 1 (line 3): CHECK
      US 20.00  x 2  US 40.00
      Total     x 2  US 40.00
      In no total: 1 stacked note of channel 1, as the device gave this channel different values
      In no total: 1 stacked note of channel 7, as the device gave its country different scaling factors
      In no total: 1 stacked note of channel 9, as its value isn't a whole number of cents

    Whole log: CHECK
      US 20.00  x 2  US 40.00
      Total     x 2  US 40.00
      In no total: 1 stacked note of channel 1, as the device gave this channel different values
      In no total: 1 stacked note of channel 7, as the device gave its country different scaling factors
      In no total: 1 stacked note of channel 9, as its value isn't a whole number of cents

    """)
}
