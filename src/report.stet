// Writes the clerk's report, or the table that takes its place.

part report_csv

import printf
import unicode
import ./balance { Balance }
import ./channels { Channels, Country }
import ./counts { Count, Counts, Finding, Stretch }
import ./deposit { Deposit }
import ./ledger { Ledger }
import ./sheet { Row }
import ./statement { Section, Statement }
import ./status { Channel, Label }

pub type Layout = full | csv

pub data Report {
  text: Text,
  gaps: List<Text> = [],  // missing events and silences that the text has no place for
  needs_check: Bool,
}

fn money(country: Country, cents: i128) -> Text {
  claim if cents >= 0 {
    result.bytes.ends_with(
      " ".bytes + decimal_with_commas(cents / 100) + ".".bytes + zero_padded(cents % 100, 2)
    )
  }

  whole = "{cents / 100}"
  "{country.utf8_lossy()} {whole.with_commas()}.{Int(cents % 100).zero_pad(2)}"
}

fn note_name(channel: Channel, channels: Channels) -> Text {
  match channels.value(channel) {
    :priced(price) => money(price.country, price.cents)
    :unpriced(_) => "channel {channel}"
  }
}

fn not_credited(notes: [Channel], channels: Channels) -> Text {
  if notes.is_empty() { return "" }
  names = notes.map(channel => note_name(channel, channels)).join(", ")
  "; stacked but not credited: {names}"
}

fn describe(finding: Finding, channels: Channels) -> Text {
  match finding {
    :notice(notice) => notice.message
    :unknown_event(event) => "unknown event {event.channel}, {event.code}"
    :lost_note(channel) => "lost track of a held note ({note_name(channel, channels)})"
    :still_held(channel) => "a note is still held ({note_name(channel, channels)})"
    :missing(events) => "{events.with_noun("event", "events")} missing, value unknown"
    :silence(polls) => "{polls} polls had no good reply, so events may be missing"
    :restart => "the device restarted, which erases any events not yet polled"
    :restart_or_wrap(fewer, more) =>
      "the device restarted, with {fewer.with_noun("event", "events")}"
        + " missing since, or its count wrapped, with {more} missing"
    :unconfirmed_reset => "a reset went unanswered, so the device may have restarted"
    :contradiction(notes) => "a reply contradicts the one before" + not_credited(notes, channels)
    :before_first_bag(notes) | :before_first_reply(notes) =>
      "the first reply shows earlier events" + not_credited(notes, channels)
    :unclear_bag => "the bag changed without a good reply, so notes may be in the wrong bag"
    :unclear_end => "the log ends without a good reply, so events may be missing"
    :unusable_frame(reason) => "a frame was skipped: {reason}"
  }
}

fn place(stretch: Stretch) -> Text {
  if stretch.first == stretch.last { return "line {stretch.first}" }
  "lines {stretch.first}-{stretch.last}"
}

fn add_table(edit text: Text, rows: [List<Text>], alignments: [unicode.Align]) {
  for line in unicode.format_table(rows, alignments).lines() { text.add("  {line}\n") }
}

fn add_deposit(edit text: Text, counted: Deposit) {
  var rows = List<List<Text>>()
  for country, cents in counted.cents_by_country() {
    for pile in counted.piles.filter(pile => pile.price.country == country) {
      rows.push([money(country, pile.price.cents), "x {pile.notes}", money(country, pile.cents())])
    }

    rows.push(["Total", "x {counted.notes_from(country)}", money(country, cents)])
  }

  add_table(edit text, rows, [:left, :right, :right])
  for pile in counted.unpriced {
    notes = pile.notes.with_noun("stacked note", "stacked notes")
    text.add("  In no total: {notes} of channel {pile.channel}, as {pile.reason.message}\n")
  }

  if counted.is_empty() { text.add("  No notes credited\n") }
}

fn verdict(section: Section) -> Str {
  if section.needs_check { "CHECK" } else { "ok" }
}

fn over_or_short(figures: Balance, amount: fn(i128) -> Text) -> Text {
  if figures.over > 0 { return "over {amount(figures.over)}" }
  if figures.short > 0 { return "short {amount(figures.short)}" }
  "balanced"
}

fn count_result(country: Country, figures: Balance) -> Text {
  over_or_short(figures, cents => money(country, cents))
}

fn whole_log_sums(country: Country, sums: Balance) -> Text {
  "over {money(country, sums.over)}, short {money(country, sums.short)},"
    + " undeclared {money(country, sums.undeclared)}"
}

const doubt_warning = "(count in doubt)"

fn with_warning(take words: Text, is_in_doubt: Bool) -> Text {
  if is_in_doubt { "{words} {doubt_warning}" } else { words }
}

fn add_balances(edit text: Text, section: Section, wording: fn(Country, Balance) -> Text) {
  for row in section.balances.entry_list().sorted_by(entry => entry.key) {
    words = with_warning(wording(row.key, row.value), section.is_in_doubt)
    text.add("  Declared {money(row.key, row.value.declared)}: {words}\n")
  }
}

fn name_of(count: Count) -> Text {
  name = count.name else return "Outside any bag"
  printf.replace_control_chars(name.utf8_lossy())
}

fn title(count: Count) -> Text {
  if count.is_outside_any_bag() { return name_of(count) }
  kind = if count.replaces is none { "Bag" } else { "Recount" }
  "{kind} {name_of(count)} (line {count.line})"
}

fn add_count(edit text: Text, count: Count, section: Section, ledger: Ledger) {
  match count.replaced_by {
    some(next) => text.add("{title(count)}: replaced at line {ledger.counts.all[next].line}\n")
    none => text.add("{title(count)}: {verdict(section)}\n")
  }

  add_deposit(edit text, section.deposit)
  if not count.slip.is_empty() { add_balances(edit text, section, count_result) }
  if count.returned > 0 or count.rejected > 0 {
    text.add("  {count.returned} returned, {count.rejected} rejected\n")
  }

  var rows = List<List<Text>>()
  for shortfall in section.shortfalls.entry_list().sorted_by(entry => entry.key) {
    message = "an earlier count found {money(shortfall.key, shortfall.value)} more"
    rows.push([Label.uncertain.name, "line {count.line}", message])
  }

  for (stretch, finding) in count.findings {
    rows.push([finding.label().name, place(stretch), describe(finding, ledger.channels)])
  }

  add_table(edit text, rows, [])
  text.add("\n")
}

fn is_blank(count: Count, section: Section) -> Bool {
  section.deposit.is_empty()
    and count.returned == 0
    and count.rejected == 0
    and count.findings.is_empty()
}

fn full_text(figures: Statement, ledger: Ledger) -> Text {
  var text = ""
  for i, count in ledger.counts.all {
    section = figures.sections[i]

    // The clerk didn't ask for this section, and most logs have nothing to put in it.
    if count.is_outside_any_bag() and is_blank(count, section) { continue }
    add_count(edit text, count, section, ledger)
  }

  text.add("Whole log: {verdict(figures.whole_log)}\n")
  add_deposit(edit text, figures.whole_log.deposit)
  if figures.has_slips { add_balances(edit text, figures.whole_log, whole_log_sums) }
  text
}

pub fn write(ledger: Ledger, layout: Layout = :full) -> Report {
  claim result.needs_check == statement.is_check_due(ledger.counts, ledger.channels)

  figures = statement.draw_up(ledger.counts, ledger.channels)
  needs_check = figures.whole_log.needs_check
  match layout {
    :full => Report { text: full_text(figures, ledger), needs_check }
    :csv => {
      rows = sheet.rows_of(figures, ledger.counts)
      Report { text: csv_text(rows, ledger.counts), gaps: gaps_in(ledger), needs_check }
    }
  }
}
