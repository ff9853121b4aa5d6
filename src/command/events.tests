// What each of the counter's events does to a bag.

import server/scenarios
import ../helpers/command { expect_report }
import ../helpers/events {
  coded, held, jam, rejected, returned, routine, stacked, stacker_full, stacker_jam, tampering,
  unknown_code, unknown_note,
}
import ../helpers/feeder { Feeder, fed }
import ../helpers/prices { five, twenty, us }
import ../helpers/wire { answer, echo }
import ../status { Event }

test "each remark, jam, fault and unknown event is listed under its bag" with scenarios {
  var counter = Feeder {}
  log = [
    counter.opening(),
    "bag Remarks",
    counter.poll([coded(11), coded(12), stacker_full, coded(20)]),
    counter.feed([twenty]),
    "bag Jams",
    counter.poll([held(twenty), jam, coded(7), stacker_jam, stacked(twenty)]),
    "bag Faults",
    counter.poll([coded(8), tampering, coded(13), coded(19)]),
    "bag Unknown",
    counter.poll([unknown_note, unknown_code, Event { channel: five, code: 2 }]),
  ]
  expect_report(log, 1, """
    Bag Remarks (line 9): ok
      US 20.00  x 1  US 20.00
      Total     x 1  US 20.00
      remark  line 11  the stacker was removed
      remark  line 11  the stacker was inserted
      remark  line 11  the stacker is full
      remark  line 11  the device saw a barcode

    Bag Jams (line 14): CHECK
      US 20.00  x 1  US 20.00
      Total     x 1  US 20.00
      jam  line 16  a note jammed in the transport
      jam  line 16  a note jammed in the stacker
      jam  line 16  the stacker jammed

    Bag Faults (line 17): CHECK
      No notes credited
      fault  line 19  a note was pulled backwards
      fault  line 19  the device detected tampering
      fault  line 19  the stacker is faulty
      fault  line 19  the anti-string mechanism is faulty

    Bag Unknown (line 20): CHECK
      No notes credited
      uncertain  line 22  a note of unknown value was stacked, and isn't credited
      uncertain  line 22  unknown event 0, 99
      uncertain  line 22  unknown event 1, 2

    Whole log: CHECK
      US 20.00  x 2  US 40.00
      Total     x 2  US 40.00

    """)
}

test "notes that are returned or rejected outside any bag are shown there" with scenarios {
  var counter = Feeder {}
  log = [
    counter.opening(),
    counter.poll([held(twenty), returned, rejected]),
    "bag Till 1",
    counter.feed([five]),
  ]
  expect_report(log, 0, """
    Outside any bag: ok
      No notes credited
      1 returned, 1 rejected

    Bag Till 1 (line 11): ok
      US 5.00  x 1  US 5.00
      Total    x 1  US 5.00

    Whole log: ok
      US 5.00  x 1  US 5.00
      Total    x 1  US 5.00

    """)
}

test "a held note is followed into the next bag, and listed if its end isn't seen" with scenarios {
  var counter = Feeder {}
  log = [
    counter.opening(),
    "bag Till 1",
    counter.poll([held(twenty)]),
    "bag Till 2",
    counter.request(:reset),
    counter.poll([stacked(twenty)]),
    "bag Till 3",
    counter.poll([held(five)]),
    counter.poll([stacked(twenty)]),
    "bag Till 4",
    counter.poll([held(five)]),
    counter.unanswered_polls(1),
  ]
  expect_report(log, 1, """
    Bag Till 1 (line 9): CHECK
      US 20.00  x 1  US 20.00
      Total     x 1  US 20.00
      uncertain  lines 11-15  a reset went unanswered, so the device may have restarted

    Bag Till 2 (line 12): CHECK
      No notes credited
      uncertain  lines 11-15  a reset went unanswered, so the device may have restarted

    Bag Till 3 (line 16): CHECK
      US 20.00  x 1  US 20.00
      Total     x 1  US 20.00
      uncertain  lines 18-20  lost track of a held note (US 5.00)

    Bag Till 4 (line 21): CHECK
      No notes credited
      uncertain  lines 23-24  the log ends without a good reply, so events may be missing
      uncertain  lines 23-24  a note is still held (US 5.00)

    Whole log: CHECK
      US 20.00  x 2  US 40.00
      Total     x 2  US 40.00

    """)
}

test "a first reply inside a bag earns no credit, but its jam and its held note count"
    with scenarios {
  var counter = Feeder { history: List.filled(7, routine) }
  log = [
    counter.id(twenty),
    counter.scale(us),
    "bag Till 1",
    counter.poll(fed([twenty]) + [jam, held(twenty)]),
    "bag Till 2",
    counter.request(:poll),
    echo(:poll),
    answer([0; 11], from: 2),
    counter.reply([stacked(twenty)]),
    counter.request(:poll),
    "< 01 0B 2",
    counter.feed([twenty]),
  ]
  expect_report(log, 1, """
    Bag Till 1 (line 5): CHECK
      US 20.00  x 1  US 20.00
      Total     x 1  US 20.00
      uncertain  lines 1-7  the first reply shows earlier events; stacked but not credited: US 20.00
      jam        line 7     a note jammed in the transport

    Bag Till 2 (line 8): ok
      US 20.00  x 1  US 20.00
      Total     x 1  US 20.00
      remark  line 14  a frame was skipped: it isn't a row of hex bytes

    Whole log: CHECK
      US 20.00  x 2  US 40.00
      Total     x 2  US 40.00

    """)
}
