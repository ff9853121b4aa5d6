// Reads each line of a log by itself, and picks out the frames that concern the counter.

part bus_proofs

import ./channels
import ./clerk { ClerksEntry }
import ./frame { Checksum, Damage, Frame }
import ./requests { Request }

const broadcast_address = 0
const host_address = 1

pub type Address = u8 where it >= 2  // any other

pub data Bus { counter: Address, checksum: Checksum }

pub type Line =
  | request(Request)
  | damaged_request(Damage)
  | answer(Frame)           // a good frame from the counter to the host, even a refusal
  | damaged_answer(Damage)  // It may only be noise.
  | clerks(ClerksEntry)

fn Bus.request_in(self, sent: Frame) -> Request {
  if sent.destination == broadcast_address and sent.header == requests.reset_device {
    // Any device may answer, and a frame with a CRC doesn't say which.
    return if @checksum is :sum { :reset } else { :unconfirmable_reset }
  }

  if sent.destination == @counter { requests.decode(sent) else :other } else { :other }
}

// The bus has one wire, so the host hears its own requests, as well as any other device.
fn Bus.is_counters_answer(self, received: Frame) -> Bool {
  received.destination == host_address and (received.source is none or received.source == @counter)
}

// Returns none for a comment, a blank line, an echo or another device's frame.
pub fn Bus.read(self, text: [u8]) -> Line? {
  // Each of the host's frames is read as one, even if it's damaged, and no other line is.
  claim if succeeds {
    (result is some(:request(_) | :damaged_request(_))) == text.trim().starts_with(">")
  }

  // A request that matters is read exactly from a good frame that makes it.
  claim every request: Request {
    request is :other
      or @asks(text, request) == (succeeds and result is some(:request(sent)) and sent == request)
  }

  // Each good frame from the counter to the host is an answer, and nothing else is.
  claim if @counters_frame_on(text) is some(bytes) {
    succeeds and result is some(:answer(received)) and received.is_read_from(bytes, @checksum)
  } else {
    fails or result is not some(:answer(_))
  }

  // A damaged frame is reported with its size, unless it may hide one of the clerk's lines.
  claim if @is_damaged(text) {
    if has_clerks_word(text) {
      fails
    } else {
      succeeds and result is some(line) and line.is_damage_in(text)
    }
  } else {
    fails or result is not some(:damaged_request(_) | :damaged_answer(_))
  }

  trimmed = text.trim()
  marker = trimmed.first() else return none
  if marker == '#' { return none }
  if marker is not '>' | '<' { return :clerks(clerk.read(trimmed)) }

  checked = frame.parse(trimmed[1..], @checksum) catch damage {
    clerk.refuse_if_joined(trimmed)
    return if marker == '>' { :damaged_request(damage) } else { :damaged_answer(damage) }
  }

  if marker == '>' { return :request(@request_in(checked)) }
  if @is_counters_answer(checked) { :answer(checked) } else { none }
}
