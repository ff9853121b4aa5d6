// Says what a turn's lines show, for the claims on it.

part of turn

spec fn Turn.asks(self, request: Request) -> Bool {
  @lines.size > 0 and @lines[0].1 is :request(sent) and sent == request
}

// Whether two of the counter's good answers differ, refusals included.
spec fn Turn.is_disputed(self) -> Bool {
  any (_, one) in @lines {
    any (_, other) in @lines {
      one is :answer(first) and other is :answer(second) and first != second
    }
  }
}

// Whether no answer comes before this position, not even a damaged one.
spec fn Turn.is_silent_until(self, end: Int) -> Bool {
  every at, (_, line) in @lines { at >= end or line is not :answer(_) | :damaged_answer(_) }
}

// The line's data, if it's the first thing heard after a good request, isn't a refusal, and no
// answer differs from it.
spec fn Turn.good_answer_at(self, at: Int) -> [u8]? {
  if not (0 <= at < @lines.size and @lines[0].1 is :request(_)) { return none }
  :answer(received) = @lines[at].1 else return none
  if received.header == 0 and @is_silent_until(at) and not @is_disputed() {
    received.payload
  } else {
    none
  }
}

// Whether the line is such an answer, and says what the entry says.
spec fn Turn.tells(self, at: Int, entry: Entry) -> Bool {
  @good_answer_at(at) is some(payload) and match entry {
    :status(reply) => @asks(:poll) and status.decode(payload) == reply
    :reset_confirmed => @asks(:reset) and payload.size == 0
    :bill_id(channel, id) => @asks(:bill_id(channel)) and channels.decode_id(payload) == id
    :scale(country, scale) => @asks(:scale(country)) and channels.decode_scale(payload) == scale
    else => false
  }
}

// Whether the line was received damaged, and can't be this request's answer, going by its size.
spec fn is_noise(line: Line, request: Request) -> Bool {
  line is :damaged_answer(damage) and match request {
    :poll => damage.size() != 16
    :bill_id(_) => damage.size() != 12
    :scale(_) | :serial_number | :comms_revision => damage.size() != 8
    :reset | :unconfirmable_reset | :other => true
  }
}

// Whether the turn makes this request, and nothing is heard, noise comes first or answers differ.
spec fn Turn.leaves_unanswered(self, request: Request) -> Bool {
  @asks(request)
    and (@is_silent_until(@lines.size)
      or @is_disputed()
      or any at, (_, line) in @lines { is_noise(line, request) and @is_silent_until(at) })
}

// Whether the entry is of the kind that this line gives.
spec fn may_stand_for(entry: Entry, line: Line) -> Bool {
  match line {
    :request(:poll) => entry is :poll
    :request(:reset | :unconfirmable_reset) => entry is :reset_requested
    :request(_) => entry is :nothing
    :answer(_) => entry is not :poll | :reset_requested | :bag(_) | :recount(_) | :declared(_, _)
    :damaged_request(_) | :damaged_answer(_) => entry is :unusable(_)
    :clerks(written) => entry == written
  }
}

// Whether an answer to this other request could be taken for the entry.
spec fn can_pass_for(request: Request, entry: Entry) -> Bool {
  match entry {
    :bill_id(channel, _) => request is :bill_id(other) and other != channel
    :scale(country, _) =>
      request is :serial_number | :comms_revision or request is :scale(other) and other != country
    else => false
  }
}
