import ./helpers/events { held, jam, rejected, returned, stacked, unknown_note }
import ./helpers/prices { fifty, ten }

// Applies the events of each bag in turn, one to a line.
fn counts_after(first: [Event], second: [Event] = []) -> Counts {
  var counts = Counts.new(), line = 0
  for events in [first, second] {
    counts.open_bag("till", line)
    for event in events {
      line += 1
      counts.apply(event, line)
    }
  }

  counts.finish(line)
  counts
}

fn lines(first: Int, last: Int) -> Stretch { Stretch { first, last } }

test "a note is credited when it's stacked, whether or not it was held" {
  counts = counts_after([held(ten), stacked(ten)], [stacked(ten)])
  expect counts.credits
    == [Credit { count_id: 1, channel: ten }, Credit { count_id: 2, channel: ten }]
  expect counts.all.all(count => count.findings.is_empty())
}

test "returned and rejected notes are counted, and not credited" {
  counts = counts_after([held(ten), returned, rejected, returned])
  expect counts.credits.is_empty()
  expect counts.all[1] == Count { name: "till", line: 0, returned: 2, rejected: 1 }
}

test "a note stays with the bag that was open when it was held" {
  expect counts_after([held(ten)], [stacked(ten)]).credits == [Credit { count_id: 1, channel: ten }]
  expect counts_after([held(ten)], [returned]).all.map(count => count.returned) == [0, 1, 0]
}

test "a jam is listed, and the note may still be stacked" {
  counts = counts_after([held(ten), jam, stacked(ten)])
  expect counts.credits.size == 1
  expect counts.all[1].findings == [(lines(2, 2), :notice(:transport_jam))]
}

test "a held note whose end isn't seen is listed under its bag" {
  next = each(held(ten), stacked(fifty), unknown_note)
  counts = counts_after([held(ten)], [next])
  expect counts.all[1].findings == [(lines(1, 2), :lost_note(ten))]
  expect counts.credits.all(credit => credit == Credit { count_id: 2, channel: fifty })
  expect counts_after([held(ten)]).all[1].findings == [(lines(1, 1), :still_held(ten))]
}

test "an unknown event is listed, and not credited" {
  event = Event { channel: ten, code: 2 }
  counts = counts_after([event])
  expect counts.credits.is_empty()
  expect counts.all[1].findings == [(lines(1, 1), :unknown_event(event))]
}
