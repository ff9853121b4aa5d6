import ./helpers/wire

test "reads a frame with a simple checksum" {
  poll = Frame { destination: 40, source: 1, header: 159, payload: [] }
  expect parse(each("28 00 01 9F 38", "2800019f38", " 28\t00 019F 38 "), :sum) == poll
  expect parse("28 01 01 9D 03 36", :sum).payload == [3]
}

test "reads a frame with a CRC" {
  expect parse("28 00 46 01 3F", :crc)
    == Frame { destination: 40, source: none, header: 1, payload: [] }
  expect parse("01 00 30 00 37", :crc).header == 0
  expect parse("28 00 01 9F 38", :crc) fails Damage.wrong_checksum(5)
}

test "says how a frame is damaged" {
  expect parse(
    each("28 00 01 9F 3", "28 00 01 9F ZZ", "2 8 00 01 9F 38"),
    :sum,
  ) fails Damage.not_hex
  expect parse("", :sum) fails Damage.wrong_size(0)
  expect parse("28 00 01 9F", :sum) fails Damage.wrong_size(4)
  expect parse("28 00 01 9F 38 00", :sum) fails Damage.wrong_size(6)
  expect parse("28 00 01 9F 39", :sum) fails Damage.wrong_checksum(5)
}

test "no frame survives a change to one of its bytes" {
  checksum = each(Checksum.all)
  intact: List<u8> = if checksum is :sum { [40, 0, 1, 159, 56] } else { [40, 0, 70, 1, 63] }
  for at in 0..intact.size {
    for flipped in 1..=255 {
      var bytes = copy intact
      bytes[at] ^= u8(flipped)
      expect decode(bytes, checksum) fails _
    }
  }
}

type Payload = List<u8> where it.size <= 255

test "reads back any frame, and none with a digit changed" (
  checksum: Checksum,
  destination: u8,
  header: u8,
  payload: Payload,
  digit: u8,
) {
  line = wire.frame_line("<", destination, 40, header, payload, checksum)
  source: u8? = if checksum is :sum { 40 } else { none }
  expect parse(line[1..], checksum) == Frame { destination, source, header, payload }
  expect parse(wire.damaged(line, digit)[1..], checksum) fails _
}
