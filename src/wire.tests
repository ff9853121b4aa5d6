// Writes the lines of an exchange for tests, without using the code that reads them.

import codec

pub fn frame_line(marker: Str, destination: u8, source: u8, header: u8, payload: [u8]) -> Text {
  var bytes: List<u8> = [destination, u8(payload.size), source, header]
  bytes.extend(payload)
  bytes.push(u8((256 - bytes.sum(byte => Int(byte)) % 256) % 256))
  "{marker} {codec.hex(bytes)}"
}

pub fn request(header: u8, payload: [u8]) -> Text { frame_line(">", 40, 1, header, payload) }

pub fn reply(payload: [u8]) -> Text { frame_line("<", 1, 40, 0, payload) }

// Takes the events as pairs of bytes, newest first, and fills the list with blanks.
pub fn status_reply(count: u8, events: [(u8, u8)]) -> Text {
  var payload: List<u8> = [count]
  for (channel, code) in events { payload.extend([channel, code]) }
  payload.grow_to(11, 0)
  reply(payload)
}
