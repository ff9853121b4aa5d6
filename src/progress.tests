import ./helpers/events { routine, stacked, status_of }

// A reply whose events are notes stacked from these channels, newest first.
fn showing(event_count: u8, channels: [u8]) -> Status {
  status_of(event_count, channels.map(stacked))
}

fn full(event_count: u8) -> Status { showing(event_count, [5, 4, 3, 2, 1]) }

fn step(link: Link, new_events: Int) -> Progress { Progress { link, new_events } }

test "a repeated reply has nothing new" {
  same = each(showing(0, []), showing(2, [2, 1]), full(2), full(255))
  expect between(same, same) == step(:advanced(0), 0)
}

test "the event count says how many events are new, even if they all look alike" {
  expect between(showing(0, []), showing(2, [2, 1])) == step(:advanced(0), 2)
  expect between(full(9), showing(11, [7, 6, 5, 4, 3])) == step(:advanced(0), 2)
  expect between(showing(9, [1; 5]), showing(12, [1; 5])) == step(:advanced(0), 3)
}

test "the event count wraps from 255 to 1" {
  expect between(full(255), showing(1, [6, 5, 4, 3, 2])) == step(:advanced(0), 1)
  expect between(full(253), showing(2, [9, 8, 7, 6, 5])) == step(:advanced(0), 4)
}

test "events beyond the five shown are missing" {
  expect between(full(10), full(15)) == step(:advanced(0), 5)
  expect between(full(10), full(16)) == step(:advanced(1), 5)
  expect between(showing(0, []), full(255)) == step(:advanced(250), 5)
  expect between(full(250), full(3)) == step(:advanced(3), 5)
}

test "a restart is found, whether or not a poll saw the event count at 0" {
  expect between(full(each(1, 200, 255)), showing(0, [])) == step(:restarted(0), 0)
  expect between(full(each(1, 2, 200, 255)), showing(2, [7, 6])) == step(:restarted(0), 2)
  expect between(showing(255, []), showing(1, [7])) == step(:restarted(0), 1)
}

test "a fall to a full list may be a restart or a wraparound" {
  expect between(full(200), full(7)) == step(:restarted_or_wrapped(2, 57), 5)
  expect between(full(255), full(5)) == step(:restarted_or_wrapped(0, 0), 5)
}

test "nothing is new in a reply that contradicts the last" {
  expect between(full(40), showing(each(40, 41, 44), [9; 5])) == step(:contradicted, 0)
}

test "after a reset, the event count starts from 0" {
  expect after_reset(none, showing(2, [2, 1])) == step(:restarted(0), 2)
  expect after_reset(showing(0, []), showing(1, [1])) == step(:restarted(0), 1)
  expect after_reset(showing(1, [1]), showing(1, [2])) == step(:restarted(0), 1)
  expect after_reset(showing(1, [1]), showing(6, [1; 5])) == step(:restarted(1), 5)
  expect after_reset(full(250), full(8)) == step(:restarted(3), 5)
}

test "a reset doesn't make an old reply new" {
  expect after_reset(full(40), full(40)) == step(:contradicted, 0)
  expect after_reset(showing(1, [1]), each(showing(1, [1]), showing(2, [2, 1]), full(5)))
    == step(:contradicted, 0)
}

test "after a reset, an event count of 1 to 4 can't have an event beyond it" {
  last = each(none, some(showing(0, [])), some(full(40)))
  for event_count in 1..=4 {
    for at in 0..shown {
      var now = showing(u8(event_count), [])
      now.events[at] = routine
      expect after_reset(last, now)
        == if at < event_count { step(:restarted(0), event_count) } else { step(:contradicted, 0) }
    }
  }

  expect after_reset(last, full(0)) == step(:restarted(0), 0)
  expect after_reset(last, full(5)) == step(:restarted(0), 5)
}

test "an event count of 0 never carries on across a reset" {
  expect after_reset(showing(each(0, 1, 252, 255), []), showing(0, [])) == step(:restarted(0), 0)
}
