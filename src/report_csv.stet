// Writes the day's figures as a table for a spreadsheet.

part of report

fn plain_amount(cents: i128) -> Text { "{cents / 100}.{Int(cents % 100).zero_pad(2)}" }

// Keeps a spreadsheet from running the name as a formula.
fn as_plain_text(name: Str) -> Text {
  if name.bytes.first() is some('=' | '+' | '-' | '@') { "'{name}" } else { name }
}

// The csv library would also quote a name that begins with a byte-order mark.
fn name_cell(name: Str) -> Text {
  if not name.has(',') and not name.has('"') { return name }
  "\"{name.replace(`"`, `""`)}\""
}

fn result_cell(row: Row) -> Text {
  claim if row.is_in_doubt {
    if row.balance is none {
      result == "(count in doubt)"
    } else {
      result.bytes.ends_with(" (count in doubt)".bytes)
    }
  }

  figures = row.balance else return if row.is_in_doubt { doubt_warning } else { "" }
  with_warning(over_or_short(figures, plain_amount), row.is_in_doubt)
}

fn csv_line(row: Row, count: Count) -> Text {
  name = name_cell(as_plain_text(name_of(count)))
  country = row.country?.utf8_lossy() else ""
  declared = row.balance.map(figures => plain_amount(figures.declared)) else ""
  "{name},{country},{row.notes},{plain_amount(row.counted)},{declared},{result_cell(row)}\n"
}

fn csv_text(rows: [Row], counts: Counts) -> Text {
  var text = "bag,country,notes,counted,declared,result\n"
  for row in rows { text.add(csv_line(row, counts.all[row.count_id])) }
  text
}

fn gap_line(count: Count, stretch: Stretch, finding: Finding, channels: Channels) -> Text {
  replaced = if count.stands() { "" } else { ", since replaced" }
  "{title(count)}{replaced}: {place(stretch)}: {describe(finding, channels)}"
}

// The clerk is always told of missing events, and of a silence that could hide them.
fn gaps_in(ledger: Ledger) -> List<Text> {
  var gaps = List<Text>()
  for count in ledger.counts.all {
    for (stretch, finding) in count.findings {
      if finding is :missing(_) | :restart_or_wrap(_, _) | :silence(_) {
        gaps.push(gap_line(count, stretch, finding, ledger.channels))
      }
    }
  }

  gaps
}
