import ./bus { Bus }
import ./channels { BillId, Scale }
import ./clerk { BadLine }
import ./frame { Checksum }
import ./helpers/wire { answer, busy, echo, refusal, request, status_reply }
import ./status { Status }

// What the last of these lines tells us, if the log ends with it.
fn last_entry(lines: [Text], checksum: Checksum = :sum) -> Entry {
  bus = Bus { counter: wire.counter_address, checksum }
  var reader = Reader.new()
  for at, text in lines {
    if bus.read(text) is some(line) { _ = reader.read(at, line) }
  }

  reader.end_turn().first_where(((at, _)) => at == lines.size - 1)?.1 else :nothing
}

fn poll() -> Text { request(:poll) }

fn idle() -> Text { status_reply(0, []) }

test "comments and blank lines tell us nothing" {
  expect last_entry([each("", "  ", "# bag 3")]) == :nothing
}

test "a clerk's line may have spaces around it, and a frame has to have its marker" {
  expect last_entry([" bag  Till 3 "]) == :bag("Till 3")
  expect last_entry([" recount\t Till 3 "]) == :recount("Till 3")
  expect last_entry([" declared\tUS  1250 "]) == :declared(['U', 'S'], 125_000)
  expect last_entry([each("bag ", "recount ")]) fails BadLine.unnamed_bag
  expect last_entry(["declared "]) fails BadLine.bad_slip
  expect last_entry(["28 00 01 9F 38"]) fails BadLine.unknown
}

test "nothing comes out of a turn until the host's next frame" {
  bus = Bus { counter: wire.counter_address, checksum: :sum }
  var reader = Reader.new(), given = List<List<Int>>()
  for at, text in [poll(), idle(), "bag a", each(poll(), "> 28"), idle()] {
    given.push(reader.read(at, try bus.read(text)).map(((number, _)) => number))
  }

  expect given == [[], [], [], [0, 1, 2], []]
  expect reader.end_turn().map(((number, _)) => number) == [3, 4]
}

test "a reply means what its request asked" {
  expect last_entry([poll()]) == :poll
  expect last_entry([poll(), status_reply(3, [])]) is :status(Status { event_count: 3, .. })
  expect last_entry([request(:reset)]) == :reset_requested
  expect last_entry([request(:reset), answer()]) == :reset_confirmed
  expect last_entry([request(:bill_id, [3]), answer("US0020A")])
    == :bill_id(3, BillId { country: ['U', 'S'], units: 20 })
  expect last_entry([request(:scale, "US"), answer([100, 0, 2])])
    == :scale(['U', 'S'], Scale { factor: 100, places: 2 })
  expect last_entry(["> 28 00 46 01 3F", "< 01 00 30 00 37"], :crc) == :reset_confirmed
}

test "other requests, unused channels and refusals tell us nothing" {
  expect last_entry([request(:product_code), answer("NoteCount11")]) == :nothing
  expect last_entry([request(:bill_id, [9]), answer(".......")]) == :nothing
  expect last_entry([request(:bill_id, [0]), answer("US0020A")]) == :nothing
  expect last_entry([request(:bill_id, [1, 2]), answer("US0020A")]) == :nothing
  expect last_entry([request(:scale, "XX"), answer([0, 0, 0])]) == :nothing
  expect last_entry([request(:scale, each("U", "USA", "us")), answer([100, 0, 2])]) == :nothing
  expect last_entry([request(:reset), each(refusal(), busy())]) == :nothing
}

test "echoes and other devices are passed over" {
  expect last_entry([poll(), echo(:poll), idle()]) is :status(_)
  expect last_entry([poll(), answer([0; 11], from: 41)]) == :nothing
  expect last_entry([poll(), request(:poll, to: 41), idle()]) == :nothing
}

test "a reply is used only if it's whole and its request is known" {
  unpaired = Entry.unusable("it follows no readable request")
  expect last_entry([idle()]) == unpaired
  expect last_entry([poll(), idle(), idle()]) == unpaired
  expect last_entry([request(:bill_id, [1]), "> 28 01 01", answer("US0020A")]) == unpaired
  expect last_entry([poll(), "< 01 0B 2"]) == :unusable("it isn't a row of hex bytes")
  expect last_entry([poll(), answer([1, 1, 0])]) == :unusable("it isn't a list of five events")
  expect last_entry([request(:reset), idle()]) == :unusable("it doesn't fit a reset")
}

test "a late id or scale isn't taken for the next request's" {
  late = Entry.unusable("it may be a late answer to an earlier request")
  (first, second, third) = (request(:bill_id, [1]), request(:bill_id, [2]), request(:bill_id, [3]))
  (five, ten) = (answer("US0005A"), answer("US0010A"))
  expect last_entry([first, second, five]) == late
  expect last_entry([first, second, five, third, ten]) == late
  expect last_entry([first, first, five, second, five]) == late
  expect last_entry([poll(), first, idle(), second, five]) == late
  expect last_entry([request(:scale, "JP"), request(:scale, "US"), answer([100, 0, 0])]) == late
}

test "a broadcast resets the counter, and only an answer that names it confirms that" {
  expect last_entry([request(:reset, to: 0)]) == :reset_requested
  expect last_entry([request(:reset, to: 0), answer()]) == :reset_confirmed
  expect last_entry([request(:reset, to: 0), answer(from: 2)]) == :nothing
  expect last_entry([request(:reset, checksum: :crc, to: 0)], :crc) == :reset_requested
  expect last_entry([request(:reset, checksum: :crc, to: 0), answer(checksum: :crc)], :crc)
    == :nothing
  expect last_entry([request(:reset, to: 2)]) == :nothing
}

test "a bag line that was joined to a cut-off frame isn't skipped" {
  expect last_entry([
    poll(),
    each("< 01 0B 28bag Till 2", "> bag Till 2"),
  ]) fails BadLine.bag_in_frame
}

test "wherever a frame's line is cut off, a bag line after it begins a bag or stops the program" (
  payload: [u8; 11],
) {
  line = each(poll(), answer(payload))
  for size in 0..=line.size {
    entry = last_entry(["{line[..size]}bag Till 2"]) catch _ { continue }
    expect entry == :bag("Till 2")
  }
}

test "a declared line doesn't come between a request and its answer" {
  expect last_entry([request(:bill_id, [3]), "declared US 5", answer("US0020A")]) is :bill_id(3, _)
}

test "a declared line or a recount that was joined to a frame isn't skipped" {
  line = each(poll(), idle())
  for size in 1..=line.size {
    expect last_entry(["{line[..size]}declared US 5"]) fails BadLine.slip_in_frame
    expect last_entry(["{line[..size]}recount Till 2"]) fails BadLine.recount_in_frame
  }
}

test "a damaged line stands for an answer only if it has exactly as many hex bytes" {
  (earlier, size, next, data) = each(
    (request(:bill_id, [1]), 12, request(:bill_id, [2]), answer("US0020A")),
    (request(:scale, "JP"), 8, request(:scale, "US"), answer([100, 0, 2])),
    (request(:serial_number), 8, request(:scale, "US"), answer([100, 0, 2])),
    (request(:comms_revision), 8, request(:scale, "US"), answer([100, 0, 2])),
  )
  late = Entry.unusable("it may be a late answer to an earlier request")
  for bytes in 0..20 {
    for byte in [" FF", "FF"] {
      entry = last_entry([earlier, "<" + byte.repeat(bytes), next, data])
      expect if bytes == size { entry is :bill_id(_, _) | :scale(_, _) } else { entry == late }
    }

    expect last_entry([earlier, "< ??" + " FF".repeat(bytes), next, data]) == late
  }
}
