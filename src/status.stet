// The device's answer to a poll: its event count, and its five most recent events.

// The number by which the device names a denomination. ccTalk calls it a bill type.
pub type Channel = u8 where it > 0

// An event as it's sent. Channel 0 is for events that name no note.
pub data Event { channel: u8, code: u8 }

// What a restart leaves in the list. The device also sends it as a real event, to say that it's
// taking no notes, so it doesn't prove that a place in the list is unused.
pub const blank = Event { channel: 0, code: 0 }

pub const shown = 5

// The count is 0 only after a restart, and goes from 255 to 1. The newest event comes first.
pub data Status { count: u8, events: [Event; shown] }

pub fn decode(payload: [u8]) -> Status? {
  claim (result is not none) == (payload.size == 11)
  claim if result is some(status) {
    status.count == payload[0] and every i in 0..5 {
      status.events[i] == Event { channel: payload[1 + 2 * i], code: payload[2 + 2 * i] }
    }
  }

  if payload.size != 1 + 2 * shown { return none }
  var events = [blank; shown]
  for i in 0..shown {
    events[i] = Event { channel: payload[1 + 2 * i], code: payload[2 + 2 * i] }
  }

  Status { count: payload[0], events }
}
