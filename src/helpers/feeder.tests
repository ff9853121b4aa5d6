// A working counter and its host, which write the lines of a log.

import ../channels { Country }
import ../frame { Checksum }
import ../status { Channel, Event }
import ./events { held, stacked }
import ./prices { five, id_of, twenty, us }
import ./wire { Header, answer, counter_address, request, status_reply }

pub data Feeder {
  checksum: Checksum = :sum,
  address: u8 = counter_address,
  history: List<Event> = [],  // since it last restarted, oldest first
}

// Each note is held and then stacked.
pub fn fed(notes: [Channel]) -> List<Event> { notes.flat_map(note => [held(note), stacked(note)]) }

pub fn Feeder.request(self, header: Header, payload: [u8] = []) -> Text {
  request(header, payload, @checksum, to: @address)
}

pub fn Feeder.answer(self, payload: [u8] = []) -> Text {
  answer(payload, @checksum, from: @address)
}

pub fn Feeder.id_answer(self, channel: Channel) -> Text {
  id = id_of(channel)
  @answer("{id.country.utf8_lossy()}{id.units.zero_pad(4)}A")
}

pub fn Feeder.scale_answer(self) -> Text { @answer([100, 0, 2]) }

// These events come to pass, oldest first, and the counter gives its reply to a poll.
pub fn Feeder.reply(edit self, events: [Event] = []) -> Text {
  @history.extend(events)
  event_count = if @history.is_empty() { 0 } else { (@history.size - 1) % 255 + 1 }
  newest_first = @history.last_items(5).reversed().map(event => (event.channel, event.code))
  status_reply(u8(event_count), newest_first, @checksum, from: @address)
}

pub fn Feeder.restart(edit self) { @history.clear() }

// Each of these writes two lines: a request and its answer.

pub fn Feeder.id(self, channel: Channel) -> Text {
  "{@request(:bill_id, [channel])}\n{@id_answer(channel)}"
}

pub fn Feeder.scale(self, country: Country) -> Text {
  "{@request(:scale, country)}\n{@scale_answer()}"
}

pub fn Feeder.poll(edit self, events: [Event] = []) -> Text {
  "{@request(:poll)}\n{@reply(events)}"
}

pub fn Feeder.reset(edit self, is_slow: Bool = false) -> Text {
  if not is_slow { @restart() }
  "{@request(:reset)}\n{@answer()}"
}

// The rest write several.

// The ids of a five and a twenty, and their scale, in six lines.
pub fn Feeder.prices(self) -> Text { [@id(five), @id(twenty), @scale(us)].join("\n") }

// A log begins with these eight lines, unless the test is about how it begins.
pub fn Feeder.opening(edit self) -> Text { "{@prices()}\n{@poll()}" }

// The counter is polled after each note.
pub fn Feeder.feed(edit self, notes: [Channel]) -> Text {
  var polls = List<Text>()
  for note in notes { polls.push(@poll(fed([note]))) }
  polls.join("\n")
}

pub fn Feeder.unanswered_polls(self, polls: Int) -> Text {
  List.filled(polls, @request(:poll)).join("\n")
}
