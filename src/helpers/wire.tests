// Writes the lines of an exchange for tests, without using the code that reads them.

import codec
import ../frame { Checksum }

// CRC-16/XMODEM, a bit at a time.
fn slow_crc(bytes: [u8]) -> u16 {
  var register: u16 = 0
  for byte in bytes {
    register ^= u16(byte) << 8
    for _ in 0..8 {
      register = (register <<% 1) ^ (if register >= 0x8000 { 0x1021 } else { 0 })
    }
  }

  register
}

expect slow_crc("123456789") == 0x31c3  // This is the published check value.

pub fn frame_line(
  marker: Str,
  destination: u8,
  source: u8,
  header: u8,
  payload: [u8],
  checksum: Checksum = :sum,
) -> Text {
  var bytes: List<u8> = [destination, u8(payload.size), header]
  bytes.extend(payload)
  match checksum {
    :sum => {
      bytes.insert(2, source)
      bytes.push(u8((256 - bytes.sum(byte => Int(byte)) % 256) % 256))
    }
    :crc => {
      [low, high] = slow_crc(bytes).le_bytes()
      bytes.insert(2, low)
      bytes.push(high)
    }
  }

  "{marker} {codec.hex(bytes)}"
}

// The ccTalk requests that the tests make.
pub table Header | code: u8 {
  reset          | 1
  comms_revision | 4
  scale          | 156
  bill_id        | 157
  poll           | 159
  base_year      | 170
  build_code     | 192
  coin_poll      | 229
  serial_number  | 242
  product_code   | 244
  simple_poll    | 254
}

pub const counter_address = 40
const host_address = 1

pub fn request(
  header: Header,
  payload: [u8] = [],
  checksum: Checksum = :sum,
  to: u8 = counter_address,
) -> Text {
  frame_line(">", to, host_address, header.code, payload, checksum)
}

// The host hears its own request.
pub fn echo(header: Header, payload: [u8] = []) -> Text {
  frame_line("<", counter_address, host_address, header.code, payload)
}

pub fn answer(payload: [u8] = [], checksum: Checksum = :sum, from: u8 = counter_address) -> Text {
  frame_line("<", host_address, from, 0, payload, checksum)
}

pub fn refusal() -> Text { frame_line("<", host_address, counter_address, 5, []) }

pub fn busy() -> Text { frame_line("<", host_address, counter_address, 6, []) }

// Takes the events as pairs of bytes, newest first, and fills the list with blanks.
pub fn status_reply(
  event_count: u8,
  events: [(u8, u8)],
  checksum: Checksum = :sum,
  from: u8 = counter_address,
) -> Text {
  var payload: List<u8> = [event_count]
  for (channel, code) in events { payload.extend([channel, code]) }
  payload.grow_to(11, 0)
  answer(payload, checksum, from)
}

// Changes one of the hex digits in a frame's line.
pub fn damaged(line: Str, digit: u8) -> Text {
  var bytes = copy line.bytes
  at = 2 + Int(digit) % (bytes.size - 2)
  bytes[at] = if bytes[at] == '1' { '2' } else { '1' }
  bytes.utf8_lossy()
}

// Drops the last byte of a frame's line.
pub fn cut_short(line: Str) -> Text { line[..line.size - 2] }
