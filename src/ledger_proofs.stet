// Proves what a ledger says at the end of a whole day, by joining the claims about one reply.

part of ledger

spec fn credited(ledger: Ledger, channel: Int) -> Int {
  ledger.counts.credits.count(credit => credit.channel == channel)
}

// Reads a day's log as the command does. The ledger sees only the lines.
pub fn ledger_after(steps: [Step], last_line: Int) -> Ledger {
  spec day = day_after(steps)

  // Only a line of the clerk's can stop the ledger, and then there's no report.
  claim if fails {
    steps.any(step => step is :line(_, :declared(_, _) | :recount(_)))
  }

  // A note is credited at most once, however slow a reset is, and only after a reply has shown it
  // stacked.
  claim if succeeds and day.is_truthful {
    every channel in 1..=255 {
      credited(result, channel) <= notes_in(day.shown, channel) <= notes_in(day.happened, channel)
    }
  }

  // On a steady day, each note that a reply showed is credited.
  claim if succeeds and day.is_truthful and day.is_steady {
    every channel in 1..=255 { credited(result, channel) == notes_in(day.shown, channel) }
  }

  // And if no count has a warning, no note was lost before the last reply.
  claim if succeeds
      and day.is_truthful
      and day.is_steady
      and day.has_begun()
      and not result.counts.all.any(count => count.has_warning()) {
    every channel in 1..=255 {
      credited(result, channel) + notes_in(day.unpolled, channel) == notes_in(day.happened, channel)
    }
  }

  // Each gap, restart and whole turn is listed under the count that was open, which then has a
  // warning.
  claim if succeeds and day.is_truthful {
    every upset in day.upsets {
      upset.is_listed(result.counts) and result.counts.all[upset.count_id].has_warning()
    }
  }

  var ledger = Ledger.new()
  for at, step in steps {
    invariant if day_after(steps[..at]).is_truthful { follows(ledger, day_after(steps[..at])) }

    ledger.take_step(step, proof_only(day_after(steps[..at])))
    prove identical(day_after(steps[..at + 1]), day_after(steps[..at]).after(step))
  }

  spec before = ledger.counts
  ledger.finish(last_line)
  prove if day_after(steps).is_truthful {
    every upset in day_after(steps).upsets {
      upset.is_listed(ledger.counts) and ledger.counts.all[upset.count_id].has_warning()
    }
  } by {
    stay_listed(day_after(steps).upsets, before, ledger.counts)
    warn(day_after(steps).upsets, ledger.counts)
  }

  ledger
}

// Whether the ledger will compare the next reply with the right one.
spec fn is_in_step(ledger: Ledger, day: Day) -> Bool {
  seen = day.history.size - day.unpolled.size
  seen >= 0
    and day.unpolled == day.history[seen..]
    and ledger.last_reply == day.last_reply
    and ledger.was_reset == day.was_reset
    and ledger.counts.all.size == day.count_id + 1
    and (day.has_restarted or not day.was_reset or not day.is_steady)
    and (not day.is_steady or not day.has_restarted or day.last_reply is none)
    and if not day.has_restarted and day.last_reply is some(last) {
      shows(last, day.history, seen)
    } else {
      seen == 0
    }
}

// Whether the ledger has counted a poll for every five events that are waiting for a reply.
spec fn has_counted_polls(ledger: Ledger, day: Day) -> Bool {
  ledger.polls >= 0
    and day.events_since_poll >= 0
    and (not day.has_kept_up
      or day.was_reset
      or day.unpolled.size <= 5 * ledger.polls + day.events_since_poll)
}

spec fn has_right_credits(ledger: Ledger, day: Day) -> Bool {
  every channel in 1..=255 {
    credited(ledger, channel) <= notes_in(day.shown, channel)
      and (not day.is_steady or credited(ledger, channel) == notes_in(day.shown, channel))
  }
}

// Each note has been shown, is still to be polled, or was lost in a restart or a gap.
spec fn is_accounted_for(day: Day) -> Bool {
  every channel in 1..=255 {
    found = notes_in(day.shown, channel)
      + if day.has_begun() { notes_in(day.unpolled, channel) } else { 0 }
    found <= notes_in(day.happened, channel)
      and (not day.is_steady or day.upsets.size > 0 or found == notes_in(day.happened, channel))
  }
}

spec fn follows(ledger: Ledger, day: Day) -> Bool {
  is_in_step(ledger, day)
    and has_counted_polls(ledger, day)
    and has_right_credits(ledger, day)
    and is_accounted_for(day)
    and every upset in day.upsets { upset.is_listed(ledger.counts) }
}

// One step of the induction: a ledger that has followed the day so far follows it a step further.
fn Ledger.take_step(edit self, step: Step, day: ProofOnly<Day>) {
  proved require if day.is_truthful { follows(self, day) }
  spec next = day.after(step)
  claim if fails { step is :line(_, :declared(_, _) | :recount(_)) }
  claim if succeeds and next.is_truthful { is_in_step(self, next) }
  claim if next.is_truthful { has_counted_polls(self, next) }
  claim if next.is_truthful { has_right_credits(self, next) }
  claim if next.is_truthful { is_accounted_for(next) }
  claim if next.is_truthful {
    every upset in next.upsets { upset.is_listed(@counts) }
  }

  spec before = self
  if step is :line(number, entry) { @add(entry, number) }
  if step is :slow_reset(number) { @add(:reset_confirmed, number) }
  proof if day.after(step).is_truthful {
    stay_listed(day.upsets, before.counts, @counts)
    stays_accounted_for(before, day, step)
    if step is :line(number, :status(reply)) and day.has_begun() {
      new_events_are_shown(before, day, reply)
      prove if day.trouble_at(reply) is some(:whole_turn) {
        @counts.lists(day.count_id, number, :silence(before.polls - 1))
      }
    }
  }
}

proof fn stays_accounted_for(ledger: Ledger, day: Day, step: Step) {
  require is_in_step(ledger, day), is_accounted_for(day)
  claim is_accounted_for(day.after(step))
}

proof fn stay_listed(upsets: [Upset], before: Counts, after: Counts) {
  require after.keeps_findings(before), every upset in upsets { upset.is_listed(before) }
  claim every upset in upsets { upset.is_listed(after) }
}

proof fn warn(upsets: [Upset], counts: Counts) {
  require every upset in upsets { upset.is_listed(counts) }
  claim every upset in upsets {
    0 <= upset.count_id < counts.all.size and counts.all[upset.count_id].has_warning()
  }
}

// The start of a reply's list is the end of the device's history, backwards.
proof fn list_is_end_of_history(reply: Status, history: [Event], size: Int, channel: Int) {
  require shows(reply, history, history.size), 0 <= size <= min(history.size, 5)
  claim notes_in(reply.events[..size], channel) == notes_in(history[history.size - size..], channel)

  if size > 0 { list_is_end_of_history(reply, history, size - 1, channel) }
}

proof fn new_events_are_shown(ledger: Ledger, day: Day, reply: Status) {
  require is_in_step(ledger, day), day.has_begun(), shows(reply, day.history, day.history.size)

  spec newest = day.unpolled[max(day.unpolled.size - 5, 0)..]
  spec new = reply.events[..new_events(ledger, reply)]
  claim every channel in 1..=255 { notes_in(new, channel) <= notes_in(newest, channel) }
  claim if day.is_steady and day.unpolled.size < 255 {
    every channel in 1..=255 { notes_in(new, channel) == notes_in(newest, channel) }
  }

  size = min(day.unpolled.size, 5)

  // With no restart, only the events since the last reply can be new.
  if not day.has_restarted and day.last_reply is some(last) {
    seen = day.history.size - day.unpolled.size
    progress.nothing_is_new_twice(day.history, seen, last, reply)
  }

  prove every channel in 1..=255 {
    notes_in(reply.events[..size], channel) == notes_in(newest, channel)
  } by {
    list_is_end_of_history(reply, day.history, size, channel)
  }
}
