// What the host asks the counter, and what an answer to each request means.

import ./channels { Country }
import ./entry { Entry }
import ./frame { Frame }
import ./status { Channel }

// The ccTalk headers that matter here.
pub const reset_device = 1
const request_comms_revision = 4
const request_country_scaling_factor = 156
const request_bill_id = 157
const read_buffered_bill_events = 159
const request_serial_number = 242

pub type Request =
  | poll
  | reset
  | unconfirmable_reset  // It's a broadcast, and an answer wouldn't say who sent it.
  | bill_id(Channel)
  | scale(Country)
  // These two matter only because their answers can pass for a scale.
  | serial_number
  | comms_revision
  | other

// Takes a frame that was sent to the counter.
pub fn decode(sent: Frame) -> Request? {
  match sent.header {
    requests.read_buffered_bill_events => :poll
    requests.reset_device => :reset
    requests.request_bill_id => {
      [channel] = sent.payload else return none
      :bill_id(try Channel.of(channel))
    }
    requests.request_country_scaling_factor => :scale(try channels.decode_country(sent.payload))
    requests.request_serial_number => :serial_number
    requests.request_comms_revision => :comms_revision
    else => none
  }
}

// What the request tells us by itself.
pub fn Request.entry(self) -> Entry {
  match self {
    :poll => :poll
    :reset | :unconfirmable_reset => :reset_requested
    :bill_id(_) | :scale(_) | :serial_number | :comms_revision | :other => :nothing
  }
}

// How many bytes of data its answer has. It's none if the size can't tell the answer from an echo.
pub fn Request.answer_size(self) -> Int? {
  match self {
    :poll => 11
    :bill_id(_) => 7
    :scale(_) | :serial_number | :comms_revision => 3
    :reset | :unconfirmable_reset | :other => none
  }
}

// What the data says, if it really is the answer to this request.
pub fn Request.read_answer(self, payload: [u8]) -> Entry {
  match self {
    :poll => :status(status.decode(payload) else return :unusable("it isn't a list of five events"))
    :reset => if payload.is_empty() {
      :reset_confirmed
    } else {
      :unusable("it doesn't fit a reset")
    }
    :bill_id(channel) => :bill_id(channel, channels.decode_id(payload) else return :nothing)
    :scale(country) => :scale(country, channels.decode_scale(payload) else return :nothing)
    :unconfirmable_reset | :serial_number | :comms_revision | :other => :nothing
  }
}
