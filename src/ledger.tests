import ./helpers/events { coded, held, jam, reply, returned, stacked, tampering, unknown_note }
import ./helpers/ledgers { ledger_of_entries }
import ./helpers/prices { fifty, ten, us }

// The count of each credited note.
fn Ledger.credited(self) -> List<Size> { @counts.credits.map(credit => credit.count_id) }

// Each finding, after its count and its first and last lines.
fn Ledger.listed(self) -> List<(Int, Int, Int, Finding)> {
  var rows = List<(Int, Int, Int, Finding)>()
  for i, count in @counts.all {
    for (stretch, finding) in count.findings {
      rows.push((i, stretch.first, stretch.last, finding))
    }
  }

  rows
}

test "a note is credited once, however often it's shown" {
  one = reply(2, [stacked(ten), held(ten)])
  ledger = ledger_of_entries([
    reply(0),
    :bag("a"),
    one,
    one,
    :bag("b"),
    one,
    reply(3, [stacked(fifty), stacked(ten), held(ten)]),
  ])
  expect ledger.credited() == [1, 2]
  expect ledger.listed().is_empty()
}

test "the events in the log's first reply aren't credited" {
  first = reply(3, [stacked(fifty), stacked(ten), held(ten)])
  expect ledger_of_entries([first, first]).credited().is_empty()
  expect ledger_of_entries([first]).listed() == [(0, 1, 1, :before_first_bag([ten, fifty]))]
  expect ledger_of_entries([:bag("a"), first]).listed()
    == [(1, 1, 2, :before_first_reply([ten, fifty]))]
}

test "after a reset at the start, the first reply's events are new" {
  ledger =
    ledger_of_entries([:reset_requested, :reset_confirmed, :bag("a"), reply(1, [stacked(ten)])])
  expect ledger.credited() == [1]
  expect ledger.listed().is_empty()
}

test "missing events are counted, and only the shown ones are credited" {
  ledger = ledger_of_entries([reply(0), reply(1, [held(ten)]), reply(9, [stacked(fifty); 5])])
  expect ledger.credited().size == 5
  expect ledger.listed() == [(0, 2, 3, :missing(3)), (0, 2, 3, :lost_note(ten))]
}

test "a restart is listed once, and ends a hold" {
  restart = each(reply(0), Entry.reset_confirmed)
  ledger = ledger_of_entries([reply(0), reply(1, [held(ten)]), restart, reply(1, [stacked(fifty)])])
  expect ledger.credited() == [0]
  expect ledger.listed() == [(0, 2, 3, :restart), (0, 2, 3, :lost_note(ten))]
}

test "events can be missing after a reset" {
  expect ledger_of_entries([:reset_confirmed, reply(7, [stacked(fifty); 5])]).listed()
    == [(0, 1, 2, :missing(2))]
}

test "a second reset is listed, even if no poll was answered" {
  expect ledger_of_entries([:reset_confirmed, :reset_confirmed]).listed() == [(0, 1, 2, :restart)]
}

test "a reset with no answer is listed, unless the next reply shows that it happened" {
  one = reply(1, [stacked(ten)])
  expect ledger_of_entries([reply(0), one, :reset_requested, one, one]).listed()
    == [(0, 2, 4, :unconfirmed_reset)]
  expect ledger_of_entries([reply(0), one, :reset_requested, reply(0)]).listed()
    == [(0, 2, 4, :restart)]
}

test "a reset with no answer is listed, even if it follows one that was confirmed" {
  expect ledger_of_entries([:reset_confirmed, :bag("a"), :reset_requested, reply(0)]).listed()
    == [(1, 1, 4, :unconfirmed_reset)]
}

test "before the first reply, a reset is listed under each bag that's waiting for one" {
  expect ledger_of_entries([:reset_requested, reply(0)]).listed().is_empty()
  (reset, line, finding) =
    each((Entry.reset_requested, 5, Finding.unconfirmed_reset), (:reset_confirmed, 4, :restart))
  expect ledger_of_entries([:bag("a"), :poll, :bag("b"), reset, reply(0)]).listed()
    == [(1, 1, line, finding), (2, 1, line, finding)]
}

test "a fall that may be a restart credits the shown notes, and gives both numbers" {
  ledger = ledger_of_entries([reply(200, [stacked(fifty); 5]), reply(7, [stacked(ten); 5])])
  expect ledger.credited().size == 5
  expect ledger.listed()[1..] == [(0, 1, 2, :restart_or_wrap(2, 57))]
}

test "a contradictory reply earns no credit, and counting goes on from it" {
  ledger = ledger_of_entries([
    reply(9, [held(ten); 5]),
    reply(9, [stacked(fifty); 5]),
    reply(10, [stacked(fifty); 5]),
  ])
  expect ledger.credited().size == 1
  expect ledger.listed()[1..]
    == [(0, 1, 2, :contradiction([fifty, fifty, fifty, fifty, fifty])), (0, 1, 2, :lost_note(ten))]
}

test "a note that's held in a first or a contradictory reply stays with its bag" {
  before = each(Entry.nothing, reply(9, [stacked(fifty); 5]))
  ledger = ledger_of_entries([
    before,
    :bag("a"),
    reply(9, [held(ten)]),
    :bag("b"),
    reply(10, [stacked(ten), held(ten)]),
  ])
  expect ledger.credited() == [1]
}

test "a hold that has ended in such a reply isn't followed" {
  end = each(stacked(ten), returned, unknown_note)
  ledger = ledger_of_entries([
    reply(2, [end, held(ten)]),
    :bag("a"),
    reply(3, [stacked(ten), end, held(ten)]),
  ])
  expect ledger.credited() == [1]
}

test "if a bag's last poll goes unanswered, the next notes put both bags in doubt" {
  start = [reply(0), :bag("a"), reply(0), :poll, :bag("b")]
  ledger = ledger_of_entries(start[..] + [reply(1, [stacked(ten)])])
  expect ledger.credited() == [2]
  expect ledger.listed() == [(1, 3, 6, :unclear_bag), (2, 3, 6, :unclear_bag)]
  expect ledger_of_entries(start[..] + [reply(0), reply(1, [stacked(ten)])]).listed().is_empty()
}

test "so does a jam, a fault or an unknown event, but not a remark or a routine one" {
  (code, is_in_doubt) =
    each((6, true), (9, true), (21, true), (99, true), (1, false), (10, false), (14, false))
  event = coded(u8(code))
  ledger = ledger_of_entries([reply(0), :bag("a"), reply(0), :poll, :bag("b"), reply(1, [event])])
  expect ledger.listed().has((1, 3, 6, :unclear_bag)) == is_in_doubt
}

test "a gap doesn't touch a bag whose last poll was answered" {
  ledger =
    ledger_of_entries([reply(0), :bag("a"), reply(0), :bag("b"), reply(6, [stacked(fifty); 5])])
  expect ledger.listed() == [(2, 3, 5, :missing(1))]
}

test "a log that ends without a good reply is in doubt" {
  expect ledger_of_entries([reply(0), :poll]).listed() == [(0, 1, 2, :unclear_end)]
  expect ledger_of_entries([reply(0), :bag("a")]).listed() == [(1, 1, 2, :unclear_end)]
  expect ledger_of_entries([reply(0), :unusable("cut")]).listed()
    == [(0, 2, 2, :unusable_frame("cut")), (0, 1, 2, :unclear_end)]
}

test "a reset inside a bag is listed, even before the log's first reply" {
  (reset, line, finding) =
    each((Entry.reset_requested, 4, Finding.unconfirmed_reset), (:reset_confirmed, 3, :restart))
  expect ledger_of_entries([:bag("a"), :poll, reset, reply(0)]).listed() == [(1, 1, line, finding)]
}

// Leaves out each entry that would stop the program.
fn accepted(entries: [Entry]) -> List<Entry> {
  var ledger = Ledger.new(), kept = List<Entry>()
  for entry in entries {
    ledger.add(entry, kept.size + 1) catch _ { continue }
    kept.push(entry)
  }

  kept
}

test "a bag is never ok if the counter was told to reset while it was open" (
  earlier: List<Entry>,
  later: List<Entry>,
) {
  before = accepted([Entry.bag("a")][..] + earlier)
  ledger =
    ledger_of_entries(accepted(before + [each(Entry.reset_requested, :reset_confirmed)] + later))
  expect ledger.counts.all[before.count(entry => entry is :bag(_) | :recount(_))].has_warning()
}

test "a reset with no answer may have ended an earlier bag's hold" {
  start = [reply(0), :bag("a"), reply(1, [held(ten)]), :bag("b"), :reset_requested]
  expect ledger_of_entries(start[..] + [reply(2, [stacked(ten), held(ten)])]).listed()
    == [(1, 3, 6, :unconfirmed_reset), (2, 3, 6, :unconfirmed_reset)]
}

test "a note that's still held after a reset with no answer stays with its bag" {
  start = [reply(0), :bag("a"), reply(1, [held(ten)]), :reset_requested, reply(1, [held(ten)])]
  expect ledger_of_entries(start[..] + [:bag("b"), reply(2, [stacked(ten), held(ten)])]).credited()
    == [1]
}

test "a note that's shown with an event count of 0 isn't passed over" {
  odd = reply(0, [stacked(ten), held(ten)])
  expect ledger_of_entries([reply(0), odd]).listed() == [(0, 1, 2, :contradiction([ten]))]
  expect ledger_of_entries([:bag("a"), odd]).listed() == [(1, 1, 2, :before_first_reply([ten]))]
}

test "a jam or a fault is listed, even in a bag's reply that earns no credit" {
  before = each(Entry.nothing, reply(9, [stacked(fifty); 5]))
  mishaps = [tampering, jam]
  ledger = ledger_of_entries([before, :bag("a"), reply(10, mishaps[..] + [stacked(ten); 3])])
  expect ledger.listed().last_items(2)
    == [(1, 3, 3, :notice(:transport_jam)), (1, 3, 3, :notice(:tampering))]
}

fn polls(number: Int) -> List<Entry> { List.filled(number, Entry.poll) }

test "a silence is listed first, under each bag that was waiting, and costs no credit" {
  start = [reply(0), :bag("a"), reply(0), :bag("b")][..] + polls(30) + [:bag("c"), :reset_requested]
  ledger = ledger_of_entries(start + polls(31) + [reply(6, [stacked(fifty); 5])])
  expect ledger.credited() == [3; 5]
  findings: List<Finding> = [Finding.silence(60), :unconfirmed_reset, :missing(1), :unclear_bag]
  expect ledger.listed()
    == [2, 3].flat_map(count_id => findings.map(finding => (count_id, 3, 68, finding)))
}

test "a held note is followed through a silence" {
  start = [reply(0), :bag("a"), reply(1, [held(ten)]), :bag("b")]
  ledger = ledger_of_entries(start[..] + polls(51) + [reply(2, [stacked(ten), held(ten)])])
  expect ledger.credited() == [1]
  expect ledger.listed() == [(2, 3, 56, :silence(50))]
}

test "a silence starts again at a reply or a confirmed reset, and at nothing else" {
  (middle, expected) = each(
    (reply(0), 50),
    (:reset_confirmed, 50),
    (:reset_requested, 60),
    (:unusable("cut"), 60),
    (:nothing, 60),
  )
  ledger = ledger_of_entries([reply(0)][..] + polls(10) + [middle] + polls(51) + [reply(0)])
  expect ledger.listed().filter(row => row.3 is :silence(_)).map(row => row.3)
    == [Finding.silence(expected)]
}

test "a declared amount goes to the open bag, and disturbs nothing" {
  declared = Entry.declared(us, 500)
  ledger = ledger_of_entries([
    reply(0),
    :bag("a"),
    reply(1, [held(ten)]),
    declared,
    :bag("b"),
    reply(2, [stacked(ten), held(ten)]),
    :bag("c"),
    reply(2, [stacked(ten), held(ten)]),
    declared,
  ])
  expect ledger.counts.all.map(count => count.slip.size) == [0, 1, 0, 1]
  expect ledger.credited() == [1]
  expect ledger.listed().is_empty()
}

test "a recount replaces the latest count of the latest bag with its name" {
  (a, again) = (Entry.bag("a"), Entry.recount("a"))
  ledger = ledger_of_entries([a, again, a, :bag("b"), again, again])
  expect ledger.counts.all[1..].map(count => count.replaced_by else 0) == [2, 0, 5, 0, 6, 0]
  expect ledger.counts.all[1..].map(count => count.replaces else 0) == [0, 1, 0, 0, 3, 5]
}

test "for notes and doubts, a recount acts as a bag line does" (entries: List<Entry>) {
  log = entries.filter(entry => entry is not :declared(_, _) | :recount(_))
  as_recounts = log.map(entry => if entry is :bag(_) { Entry.recount("a") } else { entry })
  plain = ledger_of_entries([Entry.bag("a")][..] + log)
  recounted = ledger_of_entries([Entry.bag("a")][..] + as_recounts)
  expect recounted.counts.credits == plain.counts.credits
  expect recounted.listed() == plain.listed()
}
