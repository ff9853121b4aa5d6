// Says what a line holds, byte by byte, for the claims on reading it.

part of bus

// The bytes of the line's frame, if it has this marker and passes its checks.
spec fn Bus.frame_on(self, line: [u8], marker: u8) -> [u8]? {
  text = line.trim()
  if text.size > 0 and text[0] == marker { frame.checked_bytes(text[1..], @checksum) } else { none }
}

// The same, if it's from the counter to the host.
spec fn Bus.counters_frame_on(self, line: [u8]) -> [u8]? {
  bytes = try @frame_on(line, '<')
  if bytes[0] == 1 and (@checksum is :crc or bytes[2] == @counter) { bytes } else { none }
}

// Whether the line is a good frame that makes this request.
spec fn Bus.asks(self, line: [u8], request: Request) -> Bool {
  bytes = @frame_on(line, '>') else return false
  (header, payload) = (bytes[3], bytes[4..bytes.size - 1])
  is_to_counter = bytes[0] == @counter
  match request {
    :poll => is_to_counter and header == 159
    :reset => (is_to_counter or bytes[0] == 0 and @checksum is :sum) and header == 1
    :unconfirmable_reset => bytes[0] == 0 and @checksum is :crc and header == 1
    :bill_id(channel) => is_to_counter and header == 157 and payload == [channel]
    :scale(country) =>
      is_to_counter and header == 156 and channels.decode_country(payload) == country
    :serial_number => is_to_counter and header == 242
    :comms_revision => is_to_counter and header == 4
    :other => false
  }
}

spec fn Bus.is_damaged(self, line: [u8]) -> Bool {
  line.trim().first() is some(marker) and marker is '>' | '<' and @frame_on(line, marker) is none
}

spec fn has_clerks_word(line: [u8]) -> Bool {
  text = line.trim()
  text.contains("bag") or text.contains("recount") or text.contains("declared")
}

// Whether this is a damaged frame with as many hex bytes as the line has.
spec fn Line.is_damage_in(self, line: [u8]) -> Bool {
  text = line.trim()
  text.size > 0 and match self {
    :damaged_request(damage) | :damaged_answer(damage) =>
      damage.size() == frame.spelled_bytes(text[1..])?.size
    :request(_) | :answer(_) | :clerks(_) => false
  }
}
