test "reads the count and five events" {
  status = decode([7, 3, 0, 3, 1, 0, 1, 2, 1, 0, 10]) else panic("that's a status")
  expect status.count == 7
  expect status.events.map(event => (event.channel, event.code))
    == [(3, 0), (3, 1), (0, 1), (2, 1), (0, 10)]
}

expect decode(List.filled(each(0, 10, 12), u8(0))) is none
