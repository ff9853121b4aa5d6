// The device's answer to a poll: its event count, and its five most recent events.

// The number by which the device names a denomination. ccTalk calls it a bill type.
pub type Channel = u8 where it > 0

// An event as it's sent. Channel 0 is for events that name no note.
pub data Event { channel: u8, code: u8 }

// What a restart leaves in the list. The device also sends it as a real event, to say that it's
// taking no notes, so it doesn't prove that a place in the list is unused.
pub const blank = Event { channel: 0, code: 0 }

pub const shown = 5

// The event count is 0 only after a restart, and goes from 255 to 1. The newest event comes first.
pub data Status { event_count: u8, events: [Event; shown] }

pub fn decode(payload: [u8]) -> Status? {
  claim (result is not none) == (payload.size == 11)
  claim if result is some(status) {
    status.event_count == payload[0] and every i in 0..5 {
      status.events[i] == Event { channel: payload[1 + 2 * i], code: payload[2 + 2 * i] }
    }
  }

  if payload.size != 1 + 2 * shown { return none }
  var events = [blank; shown]
  for i in 0..shown {
    events[i] = Event { channel: payload[1 + 2 * i], code: payload[2 + 2 * i] }
  }

  Status { event_count: payload[0], events }
}

pub type Meaning =
  | held(Channel)
  | stacked(Channel)
  | returned
  | rejected
  | notice(Notice)
  | routine
  | unknown

// How a line of the report is labeled. All but a remark ask the clerk to check the bag.
pub type Label = jam | fault | uncertain | remark

pub table Notice    | label: Label | message: Str {
  transport_jam     | :jam         | "a note jammed in the transport"
  stacker_note_jam  | :jam         | "a note jammed in the stacker"
  stacker_jam       | :jam         | "the stacker jammed"
  pulled_back       | :fault       | "a note was pulled backwards"
  tampering         | :fault       | "the device detected tampering"
  stacker_fault     | :fault       | "the stacker is faulty"
  anti_string_fault | :fault       | "the anti-string mechanism is faulty"
  unknown_note      | :uncertain   | "a note of unknown value was stacked, and isn't credited"
  stacker_removed   | :remark      | "the stacker was removed"
  stacker_inserted  | :remark      | "the stacker was inserted"
  stacker_full      | :remark      | "the stacker is full"
  barcode           | :remark      | "the device saw a barcode"
}

// ccTalk's event codes for channel 0.
table meaning_of_code(code: u8) -> Meaning {
  0 or 10       => :routine
  1             => :returned
  2..=5         => :rejected
  6 or 16       => :notice(:transport_jam)
  7             => :notice(:stacker_note_jam)
  8             => :notice(:pulled_back)
  9 or 17 or 18 => :notice(:tampering)
  11            => :notice(:stacker_removed)
  12            => :notice(:stacker_inserted)
  13            => :notice(:stacker_fault)
  14            => :notice(:stacker_full)
  15            => :notice(:stacker_jam)
  19            => :notice(:anti_string_fault)
  20            => :notice(:barcode)
  21            => :notice(:unknown_note)
  else          => :unknown
}

pub fn Event.meaning(self) -> Meaning {
  channel = Channel.of(@channel) else return meaning_of_code(@code)
  match @code {
    0 => :stacked(channel)
    1 => :held(channel)
    else => :unknown
  }
}

// Whether the event could change a count's total, or mark it CHECK.
pub fn Event.affects_count(self) -> Bool {
  match @meaning() {
    :held(_) | :stacked(_) | :unknown => true
    :notice(notice) => notice.label is not :remark
    :returned | :rejected | :routine => false
  }
}
