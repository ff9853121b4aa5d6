// The events that the tests use, and the replies that show them.

import ../entry { Entry }
import ../status { Event, Status, blank, shown }

pub fn held(channel: u8) -> Event { Event { channel, code: 1 } }

pub fn stacked(channel: u8) -> Event { Event { channel, code: 0 } }

// An event that names no channel.
pub fn coded(code: u8) -> Event { Event { channel: 0, code } }

pub const returned = coded(1)
pub const rejected = coded(2)
pub const jam = coded(6)
pub const tampering = coded(9)
pub const routine = coded(10)
pub const stacker_full = coded(14)
pub const stacker_jam = coded(15)
pub const unknown_note = coded(21)
pub const unknown_code = coded(99)

// The rest of the list is blank.
pub fn status_of(event_count: u8, newest_first: [Event] = []) -> Status {
  var events = [blank; shown]
  for i, event in newest_first { events[i] = event }
  Status { event_count, events }
}

pub fn reply(event_count: u8, newest_first: [Event] = []) -> Entry {
  :status(status_of(event_count, newest_first))
}
