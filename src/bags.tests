import ./helpers/events { held, jam, rejected, returned, stacked, unknown_note }
import ./helpers/prices { fifty, ten }

// Applies the events of each bag in turn, one to a line.
fn bags_after(first: [Event], second: [Event] = []) -> Bags {
  var bags = Bags.new(), line = 0
  for events in [first, second] {
    bags.open("till", line)
    for event in events {
      line += 1
      bags.apply(event, line)
    }
  }

  bags.finish(line)
  bags
}

fn lines(first: Int, last: Int) -> Stretch { Stretch { first, last } }

test "a note is credited when it's stacked, whether or not it was held" {
  bags = bags_after([held(ten), stacked(ten)], [stacked(ten)])
  expect bags.credits == [Credit { bag: 1, channel: ten }, Credit { bag: 2, channel: ten }]
  expect bags.all.all(bag => bag.findings.is_empty())
}

test "returned and rejected notes are counted, and not credited" {
  bags = bags_after([held(ten), returned, rejected, returned])
  expect bags.credits.is_empty()
  expect bags.all[1] == Bag { name: "till", line: 0, returned: 2, rejected: 1 }
}

test "a note stays with the bag that was open when it was held" {
  expect bags_after([held(ten)], [stacked(ten)]).credits == [Credit { bag: 1, channel: ten }]
  expect bags_after([held(ten)], [returned]).all.map(bag => bag.returned) == [0, 1, 0]
}

test "a jam is listed, and the note may still be stacked" {
  bags = bags_after([held(ten), jam, stacked(ten)])
  expect bags.credits.size == 1
  expect bags.all[1].findings == [(lines(2, 2), :notice(:transport_jam))]
}

test "a held note whose end isn't seen is listed under its bag" {
  next = each(held(ten), stacked(fifty), unknown_note)
  bags = bags_after([held(ten)], [next])
  expect bags.all[1].findings == [(lines(1, 2), :lost_note(ten))]
  expect bags.credits.all(credit => credit == Credit { bag: 2, channel: fifty })
  expect bags_after([held(ten)]).all[1].findings == [(lines(1, 1), :still_held(ten))]
}

test "an unknown event is listed, and not credited" {
  event = Event { channel: ten, code: 2 }
  bags = bags_after([event])
  expect bags.credits.is_empty()
  expect bags.all[1].findings == [(lines(1, 1), :unknown_event(event))]
}
