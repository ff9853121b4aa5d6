// Reads the lines of a saved exchange. A reply doesn't say what it answers, so each is paired with
// the request before it. An id or a scale is dropped if it may be a late answer to another.
//
// A *turn* is one of the host's frames, even a damaged one, and the lines up to its next. An answer
// can't be trusted until its turn has ended with no different one.

import ./channels { BillId, Country, Scale }
import ./clerk
import ./entry { Entry }
import ./frame { Checksum, Frame }
import ./overdue { Overdue }
import ./requests { Request }
import ./status { Channel, Status }

const broadcast_address = 0
const host_address = 1

pub type Address = u8 where it >= 2  // any other

const answer_header = 0

const may_be_late_remark = "it may be a late answer to an earlier request"

// What the entry comes to if its turn's answers differ.
pub fn without_answer(entry: Entry) -> Entry {
  match entry {
    :status(_) | :reset_confirmed | :bill_id(_, _) | :scale(_, _) => :unusable(may_be_late_remark)
    :bag(_) | :recount(_) | :declared(_, _) | :poll | :reset_requested | :unusable(_) | :nothing =>
      entry
  }
}

// A request and its first answer. The payload is none for a refusal or a damaged frame.
type Answered { request: Request, payload: List<u8>? }

pub type Reader {
  address: Address,
  checksum: Checksum,

  // This turn's request, before and after it gets an answer, and all of the turn's good answers,
  // refusals included.
  unanswered: Request? = none,
  answered: Answered? = none,
  answers: List<Frame> = [],

  overdue: Overdue = Overdue.new(),
}
  claim @unanswered is none or @answered is none

pub fn Reader.new(address: Address, checksum: Checksum) -> Reader { Reader { address, checksum } }

pub fn begins_turn(line: [u8]) -> Bool { line.trim().starts_with(">") }

pub fn Reader.answers_differ(self) -> Bool {
  claim result == any first in @answers {
    any second in @answers { first != second }
  }

  @answers.any(received => received != @answers[0])
}

// Call this when the open request's answer may still be to come, and can no longer be used.
fn Reader.give_up(edit self) {
  request = @unanswered.take() else return
  @overdue.add(request)
}

// Call this at the open request's first answer.
fn Reader.close(edit self, take payload: List<u8>?) {
  request = @unanswered.take() else return
  @answered = Answered { request, payload }
}

// Works out which answers are still overdue, now that this one's turn is over.
fn Reader.settle(edit self, first: Answered) {
  request = first.request
  if @answers_differ() {
    @overdue.add(request)
    return
  }

  if @overdue.is_empty() { return }
  if first.payload is some(payload) and not @overdue.may_be_late(request, payload) {
    @overdue.catch_up(request, payload)
  } else {
    @overdue.add(request)
  }
}

fn Reader.end_turn(edit self) {
  @give_up()
  if @answered.take() is some(first) { @settle(first) }
  @answers.clear()
}

// A damaged line may be noise, so it stands for the answer only if it has the answer's size.
fn Reader.read_damaged_reply(edit self, text: [u8]) {
  request = @unanswered else return
  if request.answer_size() is some(size) and frame.has_size_for(text, size) {
    @close(none)
  } else {
    @give_up()
  }
}

fn Reader.read_request(edit self, sent: Frame) -> Entry {
  @end_turn()
  if sent.destination == broadcast_address and sent.header == requests.reset_device {
    // Any device may answer, and a frame with a CRC doesn't say which.
    @unanswered = if @checksum is :sum { Request.reset } else { Request.other }
    return :reset_requested
  }

  request: Request = if sent.destination == @address {
    requests.decode(sent) else :other
  } else {
    :other
  }

  @unanswered = request
  match request {
    :poll => :poll
    :reset => :reset_requested
    :bill_id(_) | :scale(_) | :serial_number | :comms_revision | :other => :nothing
  }
}

fn Reader.read_reply(edit self, take received: Frame) -> Entry {
  // The bus has one wire, so the host hears its own requests, as well as any other device.
  if received.destination != host_address { return :nothing }
  if received.source is some(source) and source != @address { return :nothing }

  entry = if @unanswered is some(request) {
    @read_first_answer(request, received)
  } else {
    Entry.unusable("it follows no readable request")
  }

  @answers.push(received)
  entry
}

fn Reader.read_first_answer(edit self, request: Request, received: Frame) -> Entry {
  // Any other header says that the device is busy, or refuses.
  if received.header != answer_header {
    @close(none)
    return :nothing
  }

  @close(received.payload)

  // A late list of events is still true, and the next reply carries on from it.
  entry = request.read_answer(received.payload)
  if entry is :bill_id(_, _) | :scale(_, _) and @overdue.may_be_late(request, received.payload) {
    return :unusable(may_be_late_remark)
  }

  entry
}

// The bytes of the line's frame, if it has this marker and passes its checks.
spec fn Reader.frame_on(self, line: [u8], marker: u8) -> [u8]? {
  text = line.trim()
  if text.size > 0 and text[0] == marker { frame.checked_bytes(text[1..], @checksum) } else { none }
}

// The same, if it's from the counter to the host.
spec fn Reader.counters_frame_on(self, line: [u8]) -> [u8]? {
  bytes = try @frame_on(line, '<')
  if bytes[0] == 1 and (@checksum is :crc or bytes[2] == @address) { bytes } else { none }
}

// The data in that frame, unless it's a refusal.
spec fn Reader.answer_on(self, line: [u8]) -> [u8]? {
  bytes = try @counters_frame_on(line)
  if bytes[3] == 0 { bytes[4..bytes.size - 1] } else { none }
}

// Whether the line is a good frame that resets the counter, alone or with every other device.
spec fn Reader.resets(self, line: [u8]) -> Bool {
  @frame_on(line, '>') is some(bytes) and bytes[3] == 1 and (bytes[0] == @address or bytes[0] == 0)
}

// Whether the line is a good frame that makes this request, and the counter's answer to it can be
// told from another device's.
spec fn Reader.asks(self, line: [u8], request: Request) -> Bool {
  if request is :reset and @checksum is :sum { return @resets(line) }
  @frame_on(line, '>') is some(bytes) and bytes[0] == @address and match request {
    :poll => bytes[3] == 159
    :reset => bytes[3] == 1
    :bill_id(channel) => bytes[3] == 157 and bytes[4..bytes.size - 1] == [channel]
    :scale(country) =>
      bytes[3] == 156 and channels.decode_country(bytes[4..bytes.size - 1]) == country
    :serial_number => bytes[3] == 242
    :comms_revision => bytes[3] == 4
    :other => false
  }
}

// Whether the line is a good answer to the open request, and says what the entry says.
spec fn Reader.is_told(self, line: [u8], entry: Entry) -> Bool {
  @answer_on(line) is some(payload) and @unanswered is some(request) and match entry {
    :status(reply) => request is :poll and status.decode(payload) == reply
    :reset_confirmed => request is :reset and payload.size == 0
    :bill_id(channel, id) => request == :bill_id(channel) and channels.decode_id(payload) == id
    :scale(country, scale) => request == :scale(country) and channels.decode_scale(payload) == scale
    else => false
  }
}

// Whether the line was received damaged, and can't be this request's answer, going by its size.
spec fn Reader.is_noise(self, line: [u8], request: Request) -> Bool {
  text = line.trim()
  if not text.starts_with("<") or @frame_on(line, '<') is not none { return false }
  bytes = frame.spelled_bytes(text[1..]) else return true
  match request {
    :poll => bytes.size != 16
    :bill_id(_) => bytes.size != 12
    :scale(_) | :serial_number | :comms_revision => bytes.size != 8
    :reset | :other => true
  }
}

// Whether an answer to this other request could be taken for the entry.
spec fn can_pass_for(request: Request, entry: Entry) -> Bool {
  match entry {
    :bill_id(channel, _) => request is :bill_id(other) and other != channel
    :scale(country, _) =>
      request is :serial_number | :comms_revision or request is :scale(other) and other != country
    else => false
  }
}

pub fn Reader.read(edit self, line: [u8]) -> Entry {
  // Only a good answer to the open request becomes a reply, a reset, a bill id or a scale.
  claim if succeeds and result is :status(_) | :reset_confirmed | :bill_id(_, _) | :scale(_, _) {
    (old self).is_told(line, result) and @unanswered is none
  }

  // And every such answer does, except for an id or a scale while an earlier answer is overdue.
  claim every entry: Entry {
    if (old self).is_told(line, entry)
        and (entry is :status(_) | :reset_confirmed or (old @overdue).is_empty()) {
      succeeds and result == entry
    }
  }

  // No answer is overdue until the host hears noise in its place, goes on without one, or goes on
  // after two that differ.
  claim if (old @overdue).is_empty() and not @overdue.is_empty() {
    if old @unanswered is some(request) {
      line.trim().starts_with(">") or @is_noise(line, request)
    } else {
      line.trim().starts_with(">") and (old self).answers_differ()
    }
  }

  // If it goes on, the answer is overdue whatever it may hold, even if the next request is damaged.
  claim if old @unanswered is some(request) and line.trim().starts_with(">") {
    every payload: [u8] { @overdue.awaits(request, payload) }
  }

  // Noise is no answer, so the real one may still come.
  claim if old @unanswered is some(request) and @is_noise(line, request) {
    every payload: [u8] { @overdue.awaits(request, payload) }
  }

  // So it may after answers that differ.
  claim if old @answered is some(first)
      and (old self).answers_differ()
      and line.trim().starts_with(">") {
    every payload: [u8] { @overdue.awaits(first.request, payload) }
  }

  // It stays overdue until a turn ends in which the counter gave a good answer to the open request,
  // and no different one.
  claim if not line.trim().starts_with(">")
      or old @answered?.payload is none
      or (old self).answers_differ() {
    every request: Request {
      every payload: [u8] {
        if (old @overdue).awaits(request, payload) { @overdue.awaits(request, payload) }
      }
    }
  }

  // Only a good answer to the open request is kept as one, and only for its turn.
  claim if line.trim().starts_with(">") { @answered is none }
  claim if @answered is some(first) and first.payload is some(payload) {
    old @answered == first or (old @unanswered == first.request and @answer_on(line) == payload[..])
  }

  // Until its turn ends, a request is open, answered or overdue.
  claim if not line.trim().starts_with(">") {
    if old @unanswered is some(request) {
      @unanswered == request or @answered?.request == request or @is_noise(line, request)
    } else {
      @answered == old @answered
    }
  }

  // Each good frame from the counter to the host is among its turn's answers, and nothing else is.
  claim if @counters_frame_on(line) is some(bytes) {
    @answers.size == (old @answers).size + 1
      and @answers[..@answers.size - 1] == old @answers
      and @answers[@answers.size - 1].is_read_from(bytes, @checksum)
  } else if line.trim().starts_with(">") {
    @answers.is_empty()
  } else {
    @answers == old @answers
  }

  // No id or scale is kept if it could be an overdue answer about something else.
  claim if succeeds and @answer_on(line) is some(payload) {
    every request: Request {
      not (can_pass_for(request, result) and (old @overdue).awaits(request, payload))
    }
  }

  // The open request is the last one sent, and was in a good frame.
  claim every request: Request {
    if @asks(line, request) { succeeds and @unanswered == request }
  }

  claim if @unanswered is some(request) and request is not :other {
    @asks(line, request) or (old @unanswered == request and not line.trim().starts_with(">"))
  }

  claim if succeeds {
    (result is :poll) == @asks(line, :poll) and (result is :reset_requested) == @resets(line)
  }

  // A damaged frame is reported, and no later answer is paired with a request from before it. It's
  // never skipped if it may hide one of the clerk's lines.
  claim if line.trim().first() is some(marker)
      and marker is '>' | '<'
      and @frame_on(line, marker) is none {
    if line.trim().contains("bag")
        or line.trim().contains("recount")
        or line.trim().contains("declared") {
      fails
    } else {
      succeeds and result is :unusable(_) and @unanswered is none
    }
  }

  claim @address == old @address and @checksum == old @checksum

  text = line.trim()
  marker = text.first() else return :nothing
  if marker == '#' { return :nothing }
  if marker is not '>' | '<' { return clerk.read(text) }

  checked = frame.parse(text[1..], @checksum) catch damage {
    // This may have been a new request, so the next reply can't be paired with an older one.
    if marker == '>' { @end_turn() } else { @read_damaged_reply(text[1..]) }
    clerk.refuse_if_joined(text)
    return :unusable(damage.message)
  }

  if marker == '>' { @read_request(checked) } else { @read_reply(checked) }
}
