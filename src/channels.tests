import ./helpers/prices { us }

// The value of channel 1, after these answers about it and about the US.
fn value_after(ids: [Str], scales: [(u16, u8)]) -> Value {
  var channels = Channels.new()
  for id in ids {
    channels.learn_id(1, decode_id(id) else panic("that's an id"))
  }

  for (factor, places) in scales { channels.learn_scale(us, Scale { factor, places }) }
  channels.value(1)
}

fn us_cents(cents: Int) -> Value { :priced(Price { country: us, cents }) }

test "reads a bill id, and finds none in an unused channel" {
  expect decode_id("US0020A") == BillId { country: us, units: 20 }
  expect decode_id(each(".......", "       ", "US0000A", "US-020A", "..0020A", "US0020", ""))
    is none
}

test "reads a scale, low byte first" {
  expect decode_scale([0xe8, 0x03, 2]) == Scale { factor: 1000, places: 2 }
  expect decode_scale([0, 0, 0]) is none
  expect decode_scale([100, 0]) is none
}

test "a value is in cents, however the device scales it" {
  expect value_after(["US0020A"], [each((100, 2), (1, 0), (1000, 3))]) == us_cents(2000)
  expect value_after(["US9999A"], [(65535, 0)]) == us_cents(65_528_446_500)
}

test "an answer may be repeated, and a new issue of a note is worth the same" {
  expect value_after(["US0020A", "US0020B"], [(100, 2), (100, 2)]) == us_cents(2000)
}

test "no value is guessed or rounded" {
  expect value_after([], [(100, 2)]) == :unpriced(:no_id)
  expect value_after(["US0020A"], []) == :unpriced(:no_scale)
  expect value_after(["EU0020A"], [(100, 2)]) == :unpriced(:no_scale)
  expect value_after(["US0020A", "US0050A"], [(100, 2)]) == :unpriced(:conflicting_ids)
  expect value_after(["US0020A"], [(100, 2), (10, 2)]) == :unpriced(:conflicting_scales)
  expect value_after(["US0025A"], [(1, each(3, 255))]) == :unpriced(:not_whole_cents)
}
