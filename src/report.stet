// Writes the clerk's report.

import printf
import unicode
import ./bags { Bag, Credit, Finding, Stretch }
import ./channels { Channels, Country }
import ./deposit { Deposit }
import ./ledger { Ledger }
import ./status { Channel, Label }

pub data Report { text: Text, needs_check: Bool }

fn money(country: Country, cents: i128) -> Text {
  whole = "{cents / 100}"
  "{country.utf8_lossy()} {whole.with_commas()}.{Int(cents % 100).zero_pad(2)}"
}

fn note_name(channel: Channel, channels: Channels) -> Text {
  match channels.value(channel) {
    :priced(price) => money(price.country, price.cents)
    :unpriced(_) => "channel {channel}"
  }
}

fn not_credited(notes: [Channel], channels: Channels) -> Text {
  if notes.is_empty() { return "" }
  names = notes.map(channel => note_name(channel, channels)).join(", ")
  "; stacked but not credited: {names}"
}

fn label(finding: Finding) -> Label {
  match finding {
    :notice(notice) => notice.label
    :before_first_bag(_) | :unusable_frame(_) => :remark
    :unknown_event(_) | :lost_note(_) | :still_held(_) => :uncertain
    :missing(_) | :restart | :restart_or_wrap(_, _) | :unconfirmed_reset => :uncertain
    :contradiction(_) | :before_first_reply(_) | :unclear_bag | :unclear_end => :uncertain
  }
}

fn describe(finding: Finding, channels: Channels) -> Text {
  match finding {
    :notice(notice) => notice.message
    :unknown_event(event) => "unknown event {event.channel}, {event.code}"
    :lost_note(channel) => "lost track of a held note ({note_name(channel, channels)})"
    :still_held(channel) => "a note is still held ({note_name(channel, channels)})"
    :missing(count) => "{count.with_noun("event", "events")} missing, value unknown"
    :restart => "the device restarted, which erases any events not yet polled"
    :restart_or_wrap(fewer, more) =>
      "the device restarted, with {fewer.with_noun("event", "events")}"
        + " missing since, or its count wrapped, with {more} missing"
    :unconfirmed_reset => "a reset went unanswered, so the device may have restarted"
    :contradiction(notes) => "a reply contradicts the one before" + not_credited(notes, channels)
    :before_first_bag(notes) | :before_first_reply(notes) =>
      "the first reply shows earlier events" + not_credited(notes, channels)
    :unclear_bag => "the bag changed without a good reply, so notes may be in the wrong bag"
    :unclear_end => "the log ends without a good reply, so events may be missing"
    :unusable_frame(reason) => "a frame was skipped: {reason}"
  }
}

fn place(stretch: Stretch) -> Text {
  if stretch.first == stretch.last { return "line {stretch.first}" }
  "lines {stretch.first}-{stretch.last}"
}

fn add_table(edit text: Text, rows: [List<Text>], alignments: [unicode.Align]) {
  for line in unicode.format_table(rows, alignments).lines() { text.add("  {line}\n") }
}

fn add_deposit(edit text: Text, counted: Deposit) {
  var rows = List<List<Text>>()
  for country, cents in counted.cents_by_country() {
    piles = counted.piles.filter(pile => pile.price.country == country)
    for pile in piles {
      rows.push([money(country, pile.price.cents), "x {pile.notes}", money(country, pile.cents())])
    }

    rows.push(["Total", "x {piles.sum(pile => pile.notes)}", money(country, cents)])
  }

  add_table(edit text, rows, [:left, :right, :right])
  for pile in counted.unpriced {
    notes = pile.notes.with_noun("stacked note", "stacked notes")
    text.add("  In no total: {notes} of channel {pile.channel}, as {pile.reason.message}\n")
  }

  if rows.is_empty() and counted.unpriced.is_empty() { text.add("  No notes credited\n") }
}

// Returns whether the clerk should check the bag.
fn add_bag(edit text: Text, bag: Bag, credits: [Credit], channels: Channels) -> Bool {
  counted = deposit.add_up(credits, channels)
  needs_check = not counted.unpriced.is_empty()
    or bag.findings.any(((_, finding)) => label(finding) is not :remark)

  text.add(match bag.name {
    some(name) => "Bag {printf.replace_control_chars(name)} (line {bag.line})"
    none => "Outside any bag"
  })

  text.add(if needs_check { ": CHECK\n" } else { ": ok\n" })
  add_deposit(edit text, counted)
  if bag.returned > 0 or bag.rejected > 0 {
    text.add("  {bag.returned} returned, {bag.rejected} rejected\n")
  }

  rows = bag.findings.map(((stretch, finding)) => {
    row: List<Text> = [label(finding).name, place(stretch), describe(finding, channels)]
    row
  })

  add_table(edit text, rows, [])
  text.add("\n")
  needs_check
}

pub fn write(ledger: Ledger) -> Report {
  var credits_by_bag = List.filled(ledger.bags.all.size, List<Credit>())
  for credit in ledger.bags.credits { credits_by_bag[credit.bag].push(credit) }

  var text = "", needs_check = false
  for i, bag in ledger.bags.all {
    credits = credits_by_bag[i]
    if bag == Bag { name: none, line: 0 } and credits.is_empty() { continue }
    if add_bag(edit text, bag, credits, ledger.channels) { needs_check = true }
  }

  text.add(if needs_check { "Whole log: CHECK\n" } else { "Whole log: ok\n" })
  add_deposit(edit text, deposit.add_up(ledger.bags.credits, ledger.channels))
  Report { text, needs_check }
}
