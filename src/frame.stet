// Checks ccTalk frames. A frame is laid out in one of two ways:
//
//   destination, data size, source,       header, data..., checksum
//   destination, data size, CRC low byte, header, data..., CRC high byte

import codec
import crc

pub type Checksum = sum | crc

pub data Frame {
  destination: u8,
  source: u8?,  // A frame with a CRC has no room for it.
  header: u8,
  payload: List<u8>,
}

pub table Damage | message: Str {
  not_hex        | "it isn't a row of hex bytes"
  wrong_size     | "its length is wrong"
  wrong_checksum | "its checksum is wrong"
}

// The bytes of a frame that aren't data.
const overhead = 5

const ccitt = crc.HighCrc.of(0x1021, 16)

fn has_valid_sum(bytes: [u8]) -> Bool {
  claim result == (bytes.sum(byte => Int(byte)) % 256 == 0)

  var total: u8 = 0
  for at, byte in bytes {
    invariant total == bytes[..at].sum(each => Int(each)) % 256

    total = total +% byte
  }

  total == 0
}

fn has_valid_crc(bytes: [u8]) -> Bool {
  require bytes.size >= overhead

  last = bytes.size - 1
  actual = ccitt.update_raw(ccitt.update_raw(0, bytes[..2]), bytes[3..last])
  actual == u32(bytes[last]) * 256 + u32(bytes[2])
}

pub fn decode(bytes: [u8], checksum: Checksum) -> Frame {
  spec is_whole = bytes.size >= 5 and bytes.size == Int(bytes[1]) + 5
  claim if checksum is :sum {
    succeeds == (is_whole and bytes.sum(byte => Int(byte)) % 256 == 0)
  }

  claim if checksum is :crc { succeeds == (is_whole and has_valid_crc(bytes)) }
  claim if succeeds {
    result.destination == bytes[0]
      and result.header == bytes[3]
      and result.payload == bytes[4..bytes.size - 1]
  }

  if bytes.size < overhead or bytes.size - overhead != bytes[1] { fail Damage.wrong_size }
  is_intact = match checksum {
    :sum => has_valid_sum(bytes)
    :crc => has_valid_crc(bytes)
  }

  if not is_intact { fail Damage.wrong_checksum }
  Frame {
    destination: bytes[0],
    source: if checksum is :sum { bytes[2] } else { none },
    header: bytes[3],
    payload: copy bytes[4..bytes.size - 1],
  }
}

// Reads a frame that's written as in "28 00 01 9F 38". The spaces are optional.
pub fn parse(text: [u8], checksum: Checksum) -> Frame {
  var bytes = List<u8>()
  for word in text.words() { bytes.append(codec.from_hex(word) else fail Damage.not_hex) }
  decode(bytes, checksum)
}
