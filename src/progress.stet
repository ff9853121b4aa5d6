// Works out which of a reply's events are new, by comparing it with the reply before.

part progress_proofs

import ./status { Event, Status, blank, shown }

// How a reply follows from the one before. Each number is of events that no reply showed.
pub type Link =
  | advanced(missing: Size)
  | restarted(missing: Size)
  // The event count fell, and the list has filled up since, so nothing tells the two apart.
  | restarted_or_wrapped(missing_if_restarted: Size, missing_if_wrapped: Size)
  // The replies can't both be right about one run of events, so no event is known to be new.
  | contradicted

// The first `new_events` of the reply's events are new.
pub data Progress { link: Link, new_events: Int where 0 <= it <= shown }

// The number of events that take the event count from `last` to `now`, if the device doesn't
// restart.
fn distance(last: Status, now: Status) -> Int {
  ahead = Int(now.event_count) - Int(last.event_count)
  if ahead >= 0 { ahead } else { ahead + 255 }
}

// Whether the events that both replies should show are the same in each.
fn agree(last: Status, now: Status) -> Bool {
  shift = distance(last, now)
  every i in 0..shown { i < shift or now.events[i] == last.events[i - shift] }
}

// Whether the list is blank beyond the event count, as it is soon after a restart.
fn looks_restarted(now: Status) -> Bool {
  now.event_count < shown and every i in 0..shown { i < now.event_count or now.events[i] == blank }
}

fn beyond_shown(events: Int) -> Size {
  require events <= 255

  if events > shown { events - shown } else { 0 }
}

fn since_restart(now: Status) -> Progress {
  Progress {
    link: :restarted(beyond_shown(now.event_count)),
    new_events: min(Int(now.event_count), shown),
  }
}

pub fn between(last: Status, now: Status) -> Progress {
  if now.event_count == 0 and last.event_count > 0 { return since_restart(now) }

  has_fallen = now.event_count < last.event_count
  is_agreed = agree(last, now)

  // This comes first, so that a restart which could pass for a wraparound is still a restart.
  if looks_restarted(now) and (has_fallen or not is_agreed) { return since_restart(now) }
  if not is_agreed { return Progress { link: :contradicted, new_events: 0 } }

  advance = distance(last, now)
  link: Link = if has_fallen and now.event_count >= shown {
    :restarted_or_wrapped(beyond_shown(now.event_count), beyond_shown(advance))
  } else {
    :advanced(beyond_shown(advance))
  }

  Progress { link, new_events: min(advance, shown) }
}

// For the first reply after the device agreed to a reset. `last` is the reply before that, if any.
pub fn after_reset(last: Status?, now: Status) -> Progress {
  // A restart empties the list, so it can't have left more events than the event count says.
  is_overfull = now.event_count < shown and not looks_restarted(now)

  // If the reply carries on from the last, the reset may not have happened yet. That does no harm
  // if the event count was 0.
  may_be_slow = last is some(before)
    and before.event_count > 0
    and distance(before, now) < shown
    and agree(before, now)
  if now.event_count > 0 and (is_overfull or may_be_slow) {
    return Progress { link: :contradicted, new_events: 0 }
  }

  since_restart(now)
}
