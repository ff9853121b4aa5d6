test "reads the event count and five events" {
  status = decode([7, 3, 0, 3, 1, 0, 1, 2, 1, 0, 10]) else panic("that's a status")
  expect status.event_count == 7
  expect status.events.map(event => (event.channel, event.code))
    == [(3, 0), (3, 1), (0, 1), (2, 1), (0, 10)]
}

expect decode(List.filled(each(0, 10, 12), u8(0))) is none

fn meaning(channel: u8, code: u8) -> Meaning { Event { channel, code }.meaning() }

test "says what an event means" {
  expect meaning(3, 0) == :stacked(3)
  expect meaning(255, 1) == :held(255)
  expect meaning(0, 1) == :returned
  expect meaning(0, each(2, 3, 4, 5)) == :rejected
  expect meaning(0, each(0, 10)) == :routine
  expect meaning(0, 22) == :unknown and meaning(3, 2) == :unknown
}

test "labels jams and faults" {
  (label, codes) = each(
    (Label.jam, [6, 7, 15, 16][..]),
    (Label.fault, [8, 9, 13, 17, 18, 19][..]),
    (Label.uncertain, [21][..]),
    (Label.remark, [11, 12, 14, 20][..]),
  )
  for code in codes {
    expect meaning(0, u8(code)) is :notice(notice) and notice.label == label
  }
}
