// Proves what `between` and `after_reset` say about a working device. The device is described by
// its history: all of its events since it last restarted, oldest first.

part of progress

// Whether this is how a device answers after the first `size` events of its history.
pub spec fn shows(reply: Status, history: [Event], size: Int) -> Bool {
  0 <= size <= history.size
    and reply.event_count == (if size == 0 { 0 } else { (size - 1) % 255 + 1 })
    and every i in 0..5 {
      reply.events[i]
        == (if i < size { history[size - 1 - i] } else { Event { channel: 0, code: 0 } })
    }
}

// However long the wait between two polls, an event that the first one covered is never new again,
// even if the device has confirmed a reset that it hasn't carried out.
pub proof fn nothing_is_new_twice(history: [Event], seen: Int, last: Status, now: Status) {
  require shows(last, history, seen), shows(now, history, history.size)
  claim between(last, now).new_events <= history.size - seen
  claim after_reset(last, now).new_events <= history.size - seen
}

// Short of a whole turn of the event count, each event since the last poll is either new or counted
// as missing. The exception is an event count that wraps to a list which a restart could have left.
pub proof fn nothing_is_lost(history: [Event], seen: Int, last: Status, now: Status) {
  require shows(last, history, seen), shows(now, history, history.size)
  require history.size - seen < 255

  spec happened = history.size - seen
  spec progress = between(last, now)
  claim match progress.link {
    :advanced(missing) | :restarted_or_wrapped(_, missing) =>
      progress.new_events == min(happened, 5) and missing == happened - progress.new_events
    :restarted(_) => now.event_count < last.event_count
      and now.event_count < 5
      and every i in Int(now.event_count)..5 { now.events[i] == Event { channel: 0, code: 0 } }
    :contradicted => false
  }
}

// If a restart made the event count fall, that's never taken for a plain wraparound, whatever came
// before.
pub proof fn restart_is_no_wraparound(history: [Event], last: Status, now: Status) {
  require shows(now, history, history.size), history.size <= 255, now.event_count < last.event_count

  spec progress = between(last, now)
  claim match progress.link {
    :restarted(missing) | :restarted_or_wrapped(missing, _) =>
      progress.new_events == min(history.size, 5) and missing == history.size - progress.new_events
    :advanced(_) | :contradicted => false
  }

  // Until the list fills up, there's no doubt.
  claim (progress.link is :restarted(_)) == (history.size < 5)
}

// After any restart, the blanks in the list are never taken for events.
pub proof fn restart_invents_nothing(history: [Event], last: Status, now: Status) {
  require shows(now, history, history.size)
  claim between(last, now).new_events <= history.size
}

// Whatever a device sends, a reply that's taken to carry on from the last shows only new events and
// ones that the last showed.
pub proof fn nothing_is_passed_over(last: Status, now: Status) {
  spec progress = between(last, now)
  claim if progress.link is :advanced(_) {
    every i in progress.new_events..5 { now.events[i] == last.events[i - progress.new_events] }
  }
}

// The same goes for a reply that's taken to follow a restart, confirmed or not. Once it has counted
// an event, all that it lists is new or blank.
pub proof fn nothing_is_passed_over_at_a_restart(last: Status?, now: Status) {
  require now.event_count > 0
  claim leaves_only_blanks(after_reset(last, now), now)
  claim if last is some(before) { leaves_only_blanks(between(before, now), now) }
}

spec fn leaves_only_blanks(progress: Progress, now: Status) -> Bool {
  progress.link is not :restarted(_)
    or every i in progress.new_events..5 { now.events[i] == Event { channel: 0, code: 0 } }
}

// Whether a device that gave the first reply could give the second after up to four more events.
spec fn carries_on(last: Status, now: Status) -> Bool {
  any events in 0..5 {
    now.event_count == (last.event_count + events + 254) % 255 + 1
      and every i in events..5 { now.events[i] == last.events[i - events] }
  }
}

// Whether the event count is 1 to 4, and the reply lists an event beyond it.
spec fn lists_too_many(now: Status) -> Bool {
  1 <= now.event_count <= 4
    and any i in Int(now.event_count)..5 { now.events[i] != Event { channel: 0, code: 0 } }
}

// Whatever a device sends, a reply after a reset is a contradiction exactly if it carries on from a
// count above 0, or lists too many events.
pub proof fn reset_may_be_contradicted(last: Status?, now: Status) {
  claim (after_reset(last, now).link is :contradicted)
    == (lists_too_many(now)
      or last is some(before) and before.event_count > 0 and carries_on(before, now))
}

// After a reset, each event is new or counted as missing, or else none is trusted.
pub proof fn reset_counts_from_zero(history: [Event], last: Status?, now: Status) {
  require shows(now, history, history.size), history.size <= 255

  spec progress = after_reset(last, now)
  claim match progress.link {
    :restarted(missing) =>
      progress.new_events == min(history.size, 5) and missing == history.size - progress.new_events
    :contradicted => progress.new_events == 0
      and (history.size >= 5
        or last is some(before) and before.event_count > 0 and carries_on(before, now))
    :advanced(_) | :restarted_or_wrapped(_, _) => false
  }
}
