// Reads the lines of a saved exchange. A reply doesn't say what it answers, so each is paired with
// the request before it.

import ./channels { BillId, Country, Scale }
import ./frame { Checksum, Frame }
import ./status { Channel, Status }

// Address 0 is for broadcasts, and 1 is the host's.
pub type Address = u8 where it >= 2

const host_address = 1

// The ccTalk headers that matter here.
const answer = 0
const reset_device = 1
const request_country_scaling_factor = 156
const request_bill_id = 157
const read_buffered_bill_events = 159

// What a line tells us.
pub type Entry =
  | bag(name: Text)
  | poll
  | status(Status)
  | reset_requested
  | reset_confirmed
  | bill_id(Channel, BillId)
  | scale(Country, Scale)
  | unusable(reason: Text)
  | nothing

// A line that can't be skipped, since it may have been meant to begin a bag.
pub table BadLine | message: LogLine {
  unknown         | "expected a line that begins with >, <, # or bag"
  unnamed_bag     | "this bag has no name"
}

type Request = poll | reset | bill_id(Channel) | scale(Country) | other

pub type Reader { address: Address, checksum: Checksum, unanswered: Request? = none }

pub fn Reader.new(address: Address, checksum: Checksum) -> Reader { Reader { address, checksum } }

fn request_in(sent: Frame) -> Request? {
  match sent.header {
    exchange.read_buffered_bill_events => :poll
    exchange.reset_device => :reset
    exchange.request_bill_id => {
      [channel] = sent.payload else return none
      :bill_id(try Channel.of(channel))
    }
    exchange.request_country_scaling_factor => :scale(try channels.decode_country(sent.payload))
    else => none
  }
}

fn Reader.read_request(edit self, sent: Frame) -> Entry {
  request: Request = if sent.destination == @address {
    request_in(sent) else :other
  } else {
    :other
  }

  @unanswered = request
  match request {
    :poll => :poll
    :reset => :reset_requested
    :bill_id(_) | :scale(_) | :other => :nothing
  }
}

fn answer_to(request: Request, payload: [u8]) -> Entry {
  match request {
    :poll => :status(status.decode(payload) else return :unusable("it isn't a list of five events"))
    :reset => if payload.is_empty() {
      :reset_confirmed
    } else {
      :unusable("it doesn't fit a reset")
    }
    :bill_id(channel) => :bill_id(channel, channels.decode_id(payload) else return :nothing)
    :scale(country) => :scale(country, channels.decode_scale(payload) else return :nothing)
    :other => :nothing
  }
}

fn Reader.read_reply(edit self, received: Frame) -> Entry {
  // The bus has one wire, so the host hears its own requests, as well as any other device.
  if received.destination != host_address { return :nothing }
  if received.source is some(source) and source != @address { return :nothing }

  request = @unanswered.take() else return :unusable("it follows no readable request")

  // Any other header says that the device is busy, or refuses.
  if received.header == answer { answer_to(request, received.payload) } else { :nothing }
}

pub fn Reader.read(edit self, line: [u8]) -> Entry {
  text = line.trim()
  marker = text.first() else return :nothing
  if marker == '#' { return :nothing }
  if marker is not '>' | '<' { return :bag(bag_name(text)) }

  checked = frame.parse(text[1..], @checksum) catch damage {
    // This may have been a new request, so the next reply can't be paired with an older one.
    @unanswered = none
    return :unusable(damage.message)
  }

  if marker == '>' { @read_request(checked) } else { @read_reply(checked) }
}

fn bag_name(text: [u8]) -> Text {
  rest = text.strip_prefix("bag") else fail BadLine.unknown
  separator = rest.first() else fail BadLine.unnamed_bag
  if not separator.is_space() { fail BadLine.unknown }
  rest.trim().utf8_lossy()
}
