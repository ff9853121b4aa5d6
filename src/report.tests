import ./channels { BillId, Scale }
import ./entry { Entry }
import ./helpers/events {
  held, jam, rejected, reply, returned, routine, stacked, stacker_full, stacker_jam, tampering,
  unknown_code,
}
import ./helpers/ledgers { ledger_of_entries }
import ./helpers/prices { eu, five_euros, gb, price_entries, twenty, unpriced, us }

// The log gives the price of a twenty, but only at its end.
fn report_of(entries: [Entry], layout: Layout = :full) -> Report {
  var ledger = ledger_of_entries(entries)
  for entry in price_entries(twenty) { ledger.add(entry, entries.size) }
  write(ledger, layout)
}

expect money(us, 5) == "US 0.05"
expect money(us, 1_234_567_890_123_456_789_012) == "US 12,345,678,901,234,567,890.12"

test "gives each bag's total, and the whole log's" {
  report = report_of([
    reply(0),
    :bag("a"),
    reply(3, [stacked(twenty), returned, stacked(twenty)]),
    :bag("b"),
    reply(3, [stacked(twenty), returned, stacked(twenty)]),
  ])
  expect not report.needs_check
  expect report.text == """
    Bag a (line 2): ok
      US 20.00  x 2  US 40.00
      Total     x 2  US 40.00
      1 returned, 0 rejected

    Bag b (line 4): ok
      No notes credited

    Whole log: ok
      US 20.00  x 2  US 40.00
      Total     x 2  US 40.00

    """
}

test "what's outside any bag is shown exactly if something happened there" {
  (event, is_shown) = each(
    (routine, false),
    (stacked(twenty), true),
    (returned, true),
    (rejected, true),
    (stacker_full, true),
  )
  expect report_of([reply(0), reply(1, [event])]).text.starts_with("Outside any bag") == is_shown
}

test "a note with no known value is in no total, and calls for a check" {
  report = report_of([reply(0), reply(1, [stacked(unpriced)])])
  expect report.needs_check
  expect report.text.lines()[..2] == [
    "Outside any bag: CHECK",
    "  In no total: 1 stacked note of channel 9, as the device never said what this channel is",
  ]
}

test "each country has its own rows and total" {
  report = report_of([
    :bill_id(11, BillId { country: eu, units: 20 }),
    :bill_id(12, BillId { country: eu, units: 125 }),
    :scale(eu, Scale { factor: 1, places: 2 }),
    reply(0),
    :bag("a"),
    reply(5, [stacked(twenty), stacked(12), stacked(unpriced), stacked(11), stacked(12)]),
  ])
  rows = """
      EU 0.20   x 1   EU 0.20
      EU 1.25   x 2   EU 2.50
      Total     x 3   EU 2.70
      US 20.00  x 1  US 20.00
      Total     x 1  US 20.00
      In no total: 1 stacked note of channel 9, as the device never said what this channel is

    """
  expect report.text == "Bag a (line 5): CHECK\n{rows}\nWhole log: CHECK\n{rows}"
}

test "a bag's name can't control the terminal" {
  expect report_of([:bag("a\u{1b}[2J"), reply(0)]).text.starts_with("Bag a\u{fffd}[2J (line 1)")
}

// Expects the report to have this line, and to ask for a check unless it's a remark.
fn expect_listed(entries: [Entry], line: Str) {
  report = report_of(entries)
  expect report.text.contains("\n  {line}\n")
  expect report.needs_check == not line.starts_with("remark")
}

test "words each finding" {
  start = reply(0)
  full = reply(200, [stacked(twenty); 5])
  expect_listed([start, reply(1, [stacker_jam])], "jam  line 2  the stacker jammed")
  expect_listed([start, reply(1, [tampering])], "fault  line 2  the device detected tampering")
  expect_listed([start, reply(1, [stacker_full])], "remark  line 2  the stacker is full")
  expect_listed([start, reply(1, [unknown_code])], "uncertain  line 2  unknown event 0, 99")
  expect_listed(
    [start, reply(1, [held(twenty)])],
    "uncertain  line 2  a note is still held (US 20.00)",
  )
  expect_listed(
    [start, reply(2, [stacked(twenty), held(unpriced)])],
    "uncertain  line 2  lost track of a held note (channel 9)",
  )
  expect_listed([start, full], "uncertain  lines 1-2  195 events missing, value unknown")
  expect_listed(
    [start, :reset_confirmed],
    "uncertain  lines 1-2  the device restarted, which erases any events not yet polled",
  )
  expect_listed(
    [start, :reset_requested, start],
    "uncertain  lines 1-3  a reset went unanswered, so the device may have restarted",
  )
  expect_listed(
    [full, reply(6, [stacked(twenty); 5])],
    "uncertain  lines 1-2  the device restarted, with 1 event missing since, or its count wrapped, with 56 missing",
  )
  expect_listed(
    [full, reply(200, [stacked(twenty)])],
    "uncertain  lines 1-2  a reply contradicts the one before; stacked but not credited: US 20.00",
  )
  expect_listed([reply(1, [routine])], "remark  line 1  the first reply shows earlier events")
  expect_listed(
    [:bag("a"), reply(2, [stacked(unpriced), stacked(twenty)])],
    "uncertain  lines 1-2  the first reply shows earlier events; stacked but not credited: US 20.00, channel 9",
  )
  expect_listed(
    [start, :poll, :bag("a"), reply(1, [stacked(twenty)])],
    "uncertain  lines 1-4  the bag changed without a good reply, so notes may be in the wrong bag",
  )
  expect_listed(
    [start, :poll],
    "uncertain  lines 1-2  the log ends without a good reply, so events may be missing",
  )
  expect_listed([:unusable("it's cut"), start], "remark  line 1  a frame was skipped: it's cut")
}

test "a slip gives a row for each country, between the totals and the returned notes" {
  report = report_of(
    price_entries(five_euros) + [
      reply(0),
      :bag("a"),
      :declared(us, 2000),
      reply(3, [stacked(twenty), returned, stacked(five_euros)]),
      :declared(gb, 1000),
    ]
  )
  expect report.needs_check
  expect report.text.cut_text("\n\n").0 == """
    Bag a (line 4): CHECK
      EU 5.00   x 1   EU 5.00
      Total     x 1   EU 5.00
      US 20.00  x 1  US 20.00
      Total     x 1  US 20.00
      Declared EU 0.00: over EU 5.00
      Declared GB 10.00: short GB 10.00
      Declared US 20.00: balanced
      1 returned, 0 rejected
    """
}

test "a bag is ok only if it balances to the cent, and its count isn't in doubt" {
  (cents, row) = each(
    (2000, "20.00: balanced"),
    (1999, "19.99: over US 0.01"),
    (2001, "20.01: short US 0.01"),
    (0, "0.00: over US 20.00"),
  )

  // A full stacker is only a remark.
  (event, warning) =
    each((stacker_full, ""), (jam, " (count in doubt)"), (stacked(unpriced), " (count in doubt)"))
  events = [stacked(twenty), event]
  report = report_of([reply(0), :bag("a"), :declared(us, cents), reply(2, events)])
  expect report.text.contains("\n  Declared US {row}{warning}\n")
  expect report.needs_check == (cents != 2000 or warning != "")
  expect report.text.starts_with("Bag a (line 2): CHECK") == report.needs_check
}

test "a count in doubt warns the whole log, even with no slip or outside any bag" {
  jammed = reply(1, [jam])
  before = each(Entry.nothing, :bag("a"))
  report = report_of([reply(0), before, jammed, :bag("b"), :declared(us, 0), jammed])
  expect report.text.contains("\n  Declared US 0.00: balanced\n")
  expect report.text.ends_with(
    "\n  Declared US 0.00: over US 0.00, short US 0.00, undeclared US 0.00 (count in doubt)\n"
  )
}

test "shortfalls come first in a recount's findings, by country" {
  report = report_of(
    price_entries(five_euros) + [
      reply(0),
      :bag("a"),
      reply(1, [stacked(twenty)]),
      :recount("a"),
      reply(3, [stacked(five_euros), stacked(twenty), stacked(twenty)]),
      :recount("a"),
      reply(5, [stacker_jam, rejected, stacked(five_euros), stacked(twenty), stacked(twenty)]),
    ]
  )
  expect report.text.ends_with("""
    Recount a (line 8): CHECK
      No notes credited
      0 returned, 1 rejected
      uncertain  line 8  an earlier count found EU 5.00 more
      uncertain  line 8  an earlier count found US 20.00 more
      jam        line 9  the stacker jammed

    Whole log: CHECK
      No notes credited

    """)
}

expect plain_amount(1_234_567_890_123_456_789_012) == "12345678901234567890.12"
expect name_cell("\u{feff}=a; b") == "\u{feff}=a; b"

test "a log with no bags and no totals has just the table's heading" {
  expect report_of([reply(0)], :csv).text == "bag,country,notes,counted,declared,result\n"
}

test "a bag's name can't break the table's rows, or control the terminal" {
  expect report_of([reply(0), :bag(concat(["a\r\u{1b}", [0xe9]]))], :csv).text
    .ends_with("result\na\u{fffd}\u{fffd}\u{fffd},,0,0.00,,(count in doubt)\n")
}

test "a gap outside any bag is told beside the table" {
  entries = [reply(0), reply(6, [rejected; 5])]
  expect report_of(entries, :csv).gaps
    == ["Outside any bag: lines 1-2: 1 event missing, value unknown"]
  expect report_of(entries).gaps == []
}
