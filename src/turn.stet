// A *turn* is one of the host's frames, even a damaged one, and the lines up to its next. An answer
// doesn't say what it's for, so the first thing that's heard in a turn is paired with its request.

part turn_proofs

import ./bus { Line }
import ./channels
import ./entry { Entry }
import ./frame { Frame }
import ./overdue { Overdue }
import ./requests { Request }
import ./status

// Any other header says that the device is busy, or refuses.
const answer_header = 0

// Each line has its number. The log's first turn is whatever comes before the host's first frame.
pub data Turn { lines: List<(Int, Line)> = [] }

// What came of a turn's request.
type Outcome =
  // Nothing was heard, noise came first, or the answers differ. The real one may still come.
  | unanswered
  // A refusal came, or a damaged line with the answer's size.
  | answered_in_vain
  | answered(payload: [u8])

// It's none unless the turn begins with a good frame.
fn Turn.request(self) -> Request? {
  if @lines.first() is some((_, :request(request))) { request } else { none }
}

fn Turn.first_heard(self) -> Size? {
  @lines.find_where(((_, line)) => line is :answer(_) | :damaged_answer(_))
}

fn Turn.answers_differ(self) -> Bool {
  claim result == @is_disputed()

  at = @lines.find_where(((_, line)) => line is :answer(_)) else return false
  @lines[at + 1..].any(((_, line)) => line is :answer(_) and line != @lines[at].1)
}

fn Turn.outcome_of(self, request: Request) -> Outcome {
  at = @first_heard() else return :unanswered
  if @answers_differ() { return :unanswered }
  match @lines[at].1 {
    :answer(received) if received.header == answer_header => :answered(received.payload)
    :answer(_) => :answered_in_vain
    :damaged_answer(damage) if request.answer_size() is some(size) and damage.has_size_for(size) =>
      :answered_in_vain
    else => :unanswered
  }
}

// What the turn's first answer tells us. `overdue` is as the turn found it.
fn Turn.read_answer(self, request: Request, received: Frame, overdue: Overdue) -> Entry {
  if received.header != answer_header { return :nothing }
  entry = request.read_answer(received.payload)
  may_be_late = match entry {
    // A late list of events is still true, and the next reply carries on from it.
    :status(_) | :reset_confirmed => @answers_differ()
    :bill_id(_, _) | :scale(_, _) =>
      @answers_differ() or overdue.may_be_late(request, received.payload)
    else => false
  }

  if may_be_late { :unusable("it may be a late answer to an earlier request") } else { entry }
}

fn Turn.entry_for(self, line: Line, is_first_heard: Bool, overdue: Overdue) -> Entry {
  match line {
    :request(request) => request.entry()
    :answer(received) if is_first_heard and @request() is some(request) =>
      @read_answer(request, received, overdue)
    :answer(_) => :unusable("it follows no readable request")
    :damaged_request(damage) | :damaged_answer(damage) => :unusable(damage.message())
    :clerks(entry) => entry
  }
}

// What each of the lines tells us, once the turn has ended.
pub fn Turn.entries(self, overdue: Overdue) -> List<(Int, Entry)> {
  // Each line gives one entry, in order.
  claim result.size == @lines.size
  claim every at, (number, entry) in result {
    number == @lines[at].0 and may_stand_for(entry, @lines[at].1)
  }

  // Only a good answer to the request becomes a reply, a reset, a bill id or a scale, and only if
  // the turn has no different one.
  claim every at, (_, entry) in result {
    if entry is :status(_) | :reset_confirmed | :bill_id(_, _) | :scale(_, _) { @tells(at, entry) }
  }

  // And every such answer does, except for an id or a scale while an earlier answer is overdue.
  claim every at, (_, found) in result {
    every entry: Entry {
      if @tells(at, entry) and (entry is :status(_) | :reset_confirmed or overdue.is_empty()) {
        found == entry
      }
    }
  }

  // No id or scale is kept if it could be an overdue answer about something else.
  claim every at, (_, entry) in result {
    every earlier: Request {
      if @lines[at].1 is :answer(received) and overdue.awaits(earlier, received.payload) {
        not can_pass_for(earlier, entry)
      }
    }
  }

  first_heard = @first_heard()
  List.filled_by(@lines.size, at => {
    (number, line) = @lines[at]
    (number, @entry_for(line, is_first_heard: at == first_heard, overdue))
  })
}

// Works out which answers are overdue, once the turn has ended.
pub fn Turn.update_overdue(self, edit overdue: Overdue) {
  // If the request went unanswered, its answer is overdue, whatever it may hold.
  claim every request: Request {
    if @leaves_unanswered(request) {
      every payload: [u8] { overdue.awaits(request, payload) }
    }
  }

  // No answer is overdue until that happens.
  claim if (old overdue).is_empty() and not overdue.is_empty() {
    any request: Request { @leaves_unanswered(request) }
  }

  // It stays overdue until a request gets a good answer, and no different one.
  claim if not any at in 0..@lines.size { @good_answer_at(at) is not none } {
    every request: Request {
      every payload: [u8] {
        if (old overdue).awaits(request, payload) { overdue.awaits(request, payload) }
      }
    }
  }

  request = @request() else return
  match @outcome_of(request) {
    :unanswered => overdue.add(request)
    _ if overdue.is_empty() => {}
    :answered(payload) if not overdue.may_be_late(request, payload) =>
      overdue.catch_up(request, payload)
    // What came may have been for an earlier request.
    :answered(_) | :answered_in_vain => overdue.add(request)
  }
}
