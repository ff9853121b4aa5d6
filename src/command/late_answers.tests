// Answers that come after the host has gone on, and noise that comes in their place.

import server/scenarios
import ../helpers/command { expect_report, expect_table }
import ../helpers/feeder { Feeder, fed }
import ../helpers/prices { fifty, five, hundred, ten, twenty, us }
import ../helpers/wire { answer, busy, damaged, echo, request }

// A stray byte, which is too short to be any answer.
const noise = "< FF"

test "a late serial number isn't taken for a scale" with scenarios {
  var counter = Feeder {}
  log = [
    counter.id(twenty),
    request(:serial_number),
    request(:scale, us),
    answer([232, 3, 0]),
    request(:poll),
    counter.scale_answer(),
    counter.poll(),
    "bag Till 1",
    counter.feed([twenty]),
  ]
  expect_report(log, 1, """
    Outside any bag: ok
      No notes credited
      remark  line 5  a frame was skipped: it may be a late answer to an earlier request
      remark  line 7  a frame was skipped: it isn't a list of five events

    Bag Till 1 (line 10): CHECK
      In no total: 1 stacked note of channel 2, as the device never gave its country's scaling factor

    Whole log: CHECK
      In no total: 1 stacked note of channel 2, as the device never gave its country's scaling factor

    """)
}

test "a late build code isn't taken for the scale that follows it" with scenarios {
  var counter = Feeder {}
  log = [
    counter.id(twenty),
    request(:build_code),
    request(:scale, us),
    answer("AB\0"),
    counter.scale_answer(),
    counter.poll(),
    "bag Till 1",
    counter.feed([twenty]),
  ]
  expect_report(log, 1, """
    Outside any bag: ok
      No notes credited
      remark  line 5  a frame was skipped: it may be a late answer to an earlier request
      remark  line 6  a frame was skipped: it follows no readable request

    Bag Till 1 (line 9): CHECK
      In no total: 1 stacked note of channel 2, as the device never gave its country's scaling factor

    Whole log: CHECK
      In no total: 1 stacked note of channel 2, as the device never gave its country's scaling factor

    """)
}

test "a repeated comms revision and an ignored request cost no price" with scenarios {
  var counter = Feeder {}
  log = [
    request(:comms_revision),
    request(:comms_revision),
    answer([1, 4, 4]),
    counter.scale(us),
    request(:base_year),
    counter.id(five),
    counter.id(twenty),
    counter.poll(),
    "bag Till 1",
    counter.poll(fed([twenty, five])),
  ]
  expect_report(log, 0, """
    Bag Till 1 (line 13): ok
      US 5.00   x 1   US 5.00
      US 20.00  x 1  US 20.00
      Total     x 2  US 25.00

    Whole log: ok
      US 5.00   x 1   US 5.00
      US 20.00  x 1  US 20.00
      Total     x 2  US 25.00

    """)
}

test "an answer is still overdue after a damaged request" with scenarios {
  var counter = Feeder {}
  log = [
    counter.scale(us),
    request(:bill_id, [five]),
    damaged(request(:bill_id, [twenty]), 0),
    counter.id_answer(five),
    counter.id(ten),
    request(:poll),
    counter.id_answer(twenty),
    counter.poll(),
    "bag Till 1",
    counter.feed([ten]),
  ]
  expect_report(log, 1, """
    Outside any bag: ok
      No notes credited
      remark  line 4  a frame was skipped: its checksum is wrong
      remark  line 5  a frame was skipped: it follows no readable request
      remark  line 7  a frame was skipped: it may be a late answer to an earlier request
      remark  line 9  a frame was skipped: it isn't a list of five events

    Bag Till 1 (line 12): CHECK
      In no total: 1 stacked note of channel 3, as the device never said what this channel is

    Whole log: CHECK
      In no total: 1 stacked note of channel 3, as the device never said what this channel is

    """)
}

test "after line noise, a late id isn't taken for the next channel's" with scenarios {
  (heard, damage) = each((noise, "length"), (damaged(echo(:bill_id, [five]), 0), "checksum"))
  var counter = Feeder {}
  log = [
    request(:bill_id, [five]),
    heard,
    request(:bill_id, [twenty]),
    counter.id_answer(five),
    request(:bill_id, [ten]),
    counter.id_answer(twenty),
    counter.id_answer(ten),
    counter.scale(us),
    counter.poll(),
    "bag Till 1",
    counter.feed([twenty]),
  ]
  expect_report(log, 1, """
    Outside any bag: ok
      No notes credited
      remark  line 2  a frame was skipped: its {damage} is wrong
      remark  line 4  a frame was skipped: it may be a late answer to an earlier request
      remark  line 6  a frame was skipped: it may be a late answer to an earlier request
      remark  line 7  a frame was skipped: it follows no readable request

    Bag Till 1 (line 12): CHECK
      In no total: 1 stacked note of channel 2, as the device never said what this channel is

    Whole log: CHECK
      In no total: 1 stacked note of channel 2, as the device never said what this channel is

    """)
}

test "a damaged id, noise before a retry and a repeated reply cost no other note" with scenarios {
  var counter = Feeder {}
  log = [
    request(:bill_id, [five]),
    damaged(counter.id_answer(five), 0),
    counter.id(twenty),
    request(:bill_id, [fifty]),
    noise,
    counter.id(fifty),
    counter.id(hundred),
    counter.scale(us),
    counter.poll(),
    "bag Till 1",
    counter.feed([twenty, fifty, hundred]),
    counter.reply(),
    counter.poll(),
  ]
  expect_report(log, 0, """
    Outside any bag: ok
      No notes credited
      remark  line 2  a frame was skipped: its checksum is wrong
      remark  line 6  a frame was skipped: its length is wrong

    Bag Till 1 (line 15): ok
      US 20.00   x 1   US 20.00
      US 50.00   x 1   US 50.00
      US 100.00  x 1  US 100.00
      Total      x 3  US 170.00
      remark  line 22  a frame was skipped: it follows no readable request

    Whole log: ok
      US 20.00   x 1   US 20.00
      US 50.00   x 1   US 50.00
      US 100.00  x 1  US 100.00
      Total      x 3  US 170.00

    """)
}

test "a coin acceptor's late answer doesn't have a note credited twice" with scenarios {
  var counter = Feeder { checksum: :crc }
  log = [
    counter.id(twenty),
    counter.scale(us),
    counter.poll(),
    "bag Till 1",
    counter.feed([twenty]),
    request(:coin_poll, checksum: :crc, to: 2),
    counter.request(:poll),
    answer([0; 11], :crc, from: 2),
    counter.reply(),
    counter.poll(),
  ]
  expect_report(
    log,
    0,
    report: """
      Bag Till 1 (line 7): ok
        US 20.00  x 1  US 20.00
        Total     x 1  US 20.00
        remark  line 12  a frame was skipped: it may be a late answer to an earlier request
        remark  line 13  a frame was skipped: it follows no readable request

      Whole log: ok
        US 20.00  x 1  US 20.00
        Total     x 1  US 20.00

      """,
    args: "--crc -",
  )
}

test "late replies around a bag line put both counts in doubt" with scenarios {
  var counter = Feeder {}
  log = [
    counter.id(twenty),
    counter.scale(us),
    counter.poll(),
    "bag Till 1",
    "declared US 40",
    counter.feed([twenty]),
    request(:poll),
    counter.poll(),
    "bag Till 2",
    "declared US 20",
    counter.reply(fed([twenty])),
    counter.poll(),
    counter.feed([twenty]),
  ]
  expect_report(log, 1, """
    Bag Till 1 (line 7): CHECK
      US 20.00  x 1  US 20.00
      Total     x 1  US 20.00
      Declared US 40.00: short US 20.00 (count in doubt)
      remark     line 13      a frame was skipped: it may be a late answer to an earlier request
      uncertain  lines 10-18  the bag changed without a good reply, so notes may be in the wrong bag

    Bag Till 2 (line 14): CHECK
      US 20.00  x 2  US 40.00
      Total     x 2  US 40.00
      Declared US 20.00: over US 20.00 (count in doubt)
      remark     line 16      a frame was skipped: it follows no readable request
      uncertain  lines 10-18  the bag changed without a good reply, so notes may be in the wrong bag

    Whole log: CHECK
      US 20.00  x 3  US 60.00
      Total     x 3  US 60.00
      Declared US 60.00: over US 20.00, short US 20.00, undeclared US 0.00 (count in doubt)

    """)
}

test "a reply isn't used if a refusal follows it, even after a bag line" with scenarios {
  var counter = Feeder {}
  log = [
    counter.opening(),
    "bag Till 1",
    "declared US 20",
    counter.feed([twenty, five]),
    "bag Till 2",
    "declared US 0",
    busy(),
  ]
  expect_table(log, 1, [
    "Till 1,US,1,20.00,20.00,balanced (count in doubt)",
    "Till 2,US,0,0.00,0.00,balanced (count in doubt)",
  ])
}
