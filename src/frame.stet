// Checks ccTalk frames. A frame is laid out in one of two ways:
//
//   destination, data size, source,       header, data..., checksum
//   destination, data size, CRC low byte, header, data..., CRC high byte

import codec
import crc

pub type Checksum = sum | crc

pub data Frame {
  destination: u8,
  source: u8?,  // A frame with a CRC has no room for it.
  header: u8,
  payload: List<u8>,
}

// `size` is the number of bytes on the line.
pub type Damage = not_hex | wrong_size(size: Size) | wrong_checksum(size: Size)

pub fn Damage.message(self) -> Str {
  match self {
    :not_hex => "it isn't a row of hex bytes"
    :wrong_size(_) => "its length is wrong"
    :wrong_checksum(_) => "its checksum is wrong"
  }
}

pub fn Damage.size(self) -> Size? {
  if self is :wrong_size(size) | :wrong_checksum(size) { size } else { none }
}

// The bytes of a frame that aren't data.
const overhead = 5

const ccitt = crc.HighCrc.of(0x1021, 16)

fn has_valid_sum(bytes: [u8]) -> Bool {
  claim result == (bytes.sum(byte => Int(byte)) % 256 == 0)

  var total: u8 = 0
  for at, byte in bytes {
    invariant total == bytes[..at].sum(each => Int(each)) % 256

    total = total +% byte
  }

  total == 0
}

fn has_valid_crc(bytes: [u8]) -> Bool {
  require bytes.size >= overhead

  last = bytes.size - 1
  actual = ccitt.update_raw(ccitt.update_raw(0, bytes[..2]), bytes[3..last])
  actual == u32(bytes[last]) * 256 + u32(bytes[2])
}

// Whether the bytes have the right length and checksum.
pub spec fn is_intact(bytes: [u8], checksum: Checksum) -> Bool {
  bytes.size >= 5 and bytes.size == Int(bytes[1]) + 5 and match checksum {
    :sum => bytes.sum(byte => Int(byte)) % 256 == 0
    :crc => has_valid_crc(bytes)
  }
}

pub spec fn Frame.is_read_from(self, bytes: [u8], checksum: Checksum) -> Bool {
  bytes.size >= 5
    and @destination == bytes[0]
    and (if checksum is :sum { @source == bytes[2] } else { @source is none })
    and @header == bytes[3]
    and @payload == bytes[4..bytes.size - 1]
}

pub fn decode(bytes: [u8], checksum: Checksum) -> Frame {
  claim succeeds == is_intact(bytes, checksum)
  claim if succeeds { result.is_read_from(bytes, checksum) }
  claim if fails Damage(damage) { damage.size() == bytes.size }

  if bytes.size < overhead or bytes.size - overhead != bytes[1] {
    fail Damage.wrong_size(bytes.size)
  }

  is_intact = match checksum {
    :sum => has_valid_sum(bytes)
    :crc => has_valid_crc(bytes)
  }

  if not is_intact { fail Damage.wrong_checksum(bytes.size) }
  Frame {
    destination: bytes[0],
    source: if checksum is :sum { bytes[2] } else { none },
    header: bytes[3],
    payload: copy bytes[4..bytes.size - 1],
  }
}

// The bytes that the text spells, if it's all in hex.
pub spec fn spelled_bytes(text: [u8]) -> [u8]? {
  words = text.word_list()
  bytes = words.flat_map(word => codec.hex_decoded(word) else [])
  if words.all(word => codec.is_hex(word)) { bytes } else { none }
}

// The same, if they pass a frame's checks.
pub spec fn checked_bytes(text: [u8], checksum: Checksum) -> [u8]? {
  claim if result is some(bytes) { 5 <= bytes.size <= 260 }

  bytes = try spelled_bytes(text)
  if is_intact(bytes, checksum) { bytes } else { none }
}

fn hex_bytes(text: [u8]) -> List<u8>? {
  claim if spelled_bytes(text) is some(bytes) {
    result is some(found) and found == bytes
  } else {
    result is none
  }

  var bytes = List<u8>()
  for word in text.words() {
    // Most words are one byte, which needs no list of its own.
    if word is [high, low] {
      bytes.push(u8(16 * (try high.to_digit(16)) + (try low.to_digit(16))))
    } else {
      bytes.append(try codec.from_hex(word))
    }
  }

  bytes
}

// Whether the line had as many hex bytes as a frame with this much data has.
pub fn Damage.has_size_for(self, data_size: Int) -> Bool {
  @size() is some(size) and size - overhead == data_size
}

// Reads a frame that's written as in "28 00 01 9F 38". The spaces are optional.
pub fn parse(text: [u8], checksum: Checksum) -> Frame {
  claim if checked_bytes(text, checksum) is some(bytes) {
    succeeds and result.is_read_from(bytes, checksum)
  } else {
    fails Damage(damage) and damage.size() == spelled_bytes(text)?.size
  }

  decode(hex_bytes(text) else fail Damage.not_hex, checksum)
}
