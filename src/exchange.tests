import ./wire { frame_line, reply, request, status_reply }

// What the last of these lines tells us.
fn last_entry(lines: [Text], checksum: Checksum = :sum) -> Entry {
  var reader = Reader.new(40, checksum), entry = Entry.nothing
  for line in lines { entry = reader.read(line) }
  entry
}

fn poll() -> Text { request(159, []) }

fn idle() -> Text { status_reply(0, []) }

test "reads bags, comments and blank lines" {
  expect last_entry([" bag  Till 3 "]) == :bag("Till 3")
  expect last_entry([each("", "  ", "# bag 3")]) == :nothing
  expect last_entry([each("bga 3", "baggage", "28 00 01 9F 38")]) fails BadLine.unknown
  expect last_entry(["bag "]) fails BadLine.unnamed_bag
}

test "a reply means what its request asked" {
  expect last_entry([poll()]) == :poll
  expect last_entry([poll(), status_reply(3, [])]) is :status(Status { count: 3, .. })
  expect last_entry([request(1, [])]) == :reset_requested
  expect last_entry([request(1, []), reply([])]) == :reset_confirmed
  expect last_entry([request(157, [3]), reply("US0020A")])
    == :bill_id(3, BillId { country: ['U', 'S'], units: 20 })
  expect last_entry([request(156, "US"), reply([100, 0, 2])])
    == :scale(['U', 'S'], Scale { factor: 100, places: 2 })
  expect last_entry(["> 28 00 46 01 3F", "< 01 00 30 00 37"], :crc) == :reset_confirmed
}

test "other requests, unused channels and refusals tell us nothing" {
  expect last_entry([request(244, []), reply("NoteCount11")]) == :nothing
  expect last_entry([request(157, [9]), reply(".......")]) == :nothing
  expect last_entry([request(157, [0]), reply("US0020A")]) == :nothing
  expect last_entry([request(157, [1, 2]), reply("US0020A")]) == :nothing
  expect last_entry([request(156, "XX"), reply([0, 0, 0])]) == :nothing
  expect last_entry([request(156, each("U", "USA", "us")), reply([100, 0, 2])]) == :nothing
  expect last_entry([request(1, []), frame_line("<", 1, 40, each(5, 6), [])]) == :nothing
}

test "echoes and other devices are passed over" {
  expect last_entry([poll(), frame_line("<", 40, 1, 159, []), idle()]) is :status(_)
  expect last_entry([poll(), frame_line("<", 1, 41, 0, [0; 11])]) == :nothing
  expect last_entry([poll(), frame_line(">", 41, 1, 159, []), idle()]) == :nothing
}

test "a reply is used only if it's whole and its request is known" {
  unpaired = Entry.unusable("it follows no readable request")
  expect last_entry([idle()]) == unpaired
  expect last_entry([poll(), idle(), idle()]) == unpaired
  expect last_entry([request(157, [1]), "> 28 01 01", reply("US0020A")]) == unpaired
  expect last_entry([poll(), "< 01 0B 2"]) == :unusable("it isn't a row of hex bytes")
  expect last_entry([poll(), reply([1, 1, 0])]) == :unusable("it isn't a list of five events")
  expect last_entry([request(1, []), idle()]) == :unusable("it doesn't fit a reset")
}

test "a late id or scale isn't taken for the next request's" {
  late = Entry.unusable("it may be a late answer to an earlier request")
  (first, second, third) = (request(157, [1]), request(157, [2]), request(157, [3]))
  (five, ten) = (reply("US0005A"), reply("US0010A"))
  expect last_entry([first, second, five]) == late
  expect last_entry([first, second, five, third, ten]) == late
  expect last_entry([first, first, five, second, five]) == late
  expect last_entry([poll(), first, idle(), second, five]) == late
  expect last_entry([request(156, "JP"), request(156, "US"), reply([100, 0, 0])]) == late
}

test "a broadcast resets the counter, and only an answer that names it confirms that" {
  expect last_entry([frame_line(">", 0, 1, 1, [])]) == :reset_requested
  expect last_entry([frame_line(">", 0, 1, 1, []), reply([])]) == :reset_confirmed
  expect last_entry([frame_line(">", 0, 1, 1, []), frame_line("<", 1, 2, 0, [])]) == :nothing
  expect last_entry([frame_line(">", 0, 1, 1, [], :crc)], :crc) == :reset_requested
  expect last_entry([frame_line(">", 0, 1, 1, [], :crc), reply([], :crc)], :crc) == :nothing
  expect last_entry([frame_line(">", 2, 1, 1, [])]) == :nothing
}

test "a bag line that was joined to a cut-off frame isn't skipped" {
  expect last_entry([
    poll(),
    each("< 01 0B 28bag Till 2", "> bag Till 2"),
  ]) fails BadLine.bag_in_frame
}

test "wherever a frame's line is cut off, a bag line after it begins a bag or stops the program" (
  payload: [u8; 11],
) {
  line = each(poll(), reply(payload))
  for size in 0..=line.size {
    entry = last_entry(["{line[..size]}bag Till 2"]) catch _ { continue }
    expect entry == :bag("Till 2")
  }
}

test "reads a declared amount" {
  expect last_entry([each("declared US 1,250.00", " declared\tUS  1250 ")])
    == :declared(['U', 'S'], 125_000)
  expect last_entry([each("declaredUS 5", "Declared US 5")]) fails BadLine.unknown
  rest = each("", "US", "5", "US5", "us 5", "USA 5", "5 US", "US 5 EU 5", "US 5 # a", "US 20,00")
  expect last_entry(["declared {rest}"]) fails BadLine.bad_slip
}

test "a declared line doesn't come between a request and its answer" {
  expect last_entry([request(157, [3]), "declared US 5", reply("US0020A")]) is :bill_id(3, _)
}

test "reads a recount" {
  expect last_entry([" recount\t Till 3 "]) == :recount("Till 3")
  expect last_entry([each("recounted", "Recount Till 3")]) fails BadLine.unknown
  expect last_entry(["recount "]) fails BadLine.unnamed_bag
}

test "a declared line or a recount that was joined to a frame isn't skipped" {
  line = each(poll(), idle())
  for size in 1..=line.size {
    expect last_entry(["{line[..size]}declared US 5"]) fails BadLine.slip_in_frame
    expect last_entry(["{line[..size]}recount Till 2"]) fails BadLine.recount_in_frame
  }
}

test "a damaged line stands for an answer only if it has exactly as many hex bytes" {
  (earlier, size, next, data) = each(
    (request(157, [1]), 12, request(157, [2]), reply("US0020A")),
    (request(156, "JP"), 8, request(156, "US"), reply([100, 0, 2])),
    (request(242, []), 8, request(156, "US"), reply([100, 0, 2])),
    (request(4, []), 8, request(156, "US"), reply([100, 0, 2])),
  )
  late = Entry.unusable("it may be a late answer to an earlier request")
  for bytes in 0..20 {
    for byte in [" FF", "FF"] {
      entry = last_entry([earlier, "<" + byte.repeat(bytes), next, data])
      expect if bytes == size { entry is :bill_id(_, _) | :scale(_, _) } else { entry == late }
    }

    expect last_entry([earlier, "< ??" + " FF".repeat(bytes), next, data]) == late
  }
}
