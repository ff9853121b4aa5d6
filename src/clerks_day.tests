// Runs generated days of bags, slips and recounts, and compares the report and the table with a
// plain model of the clerk's rules. The model shares no code with the program.

import ./helpers/ledgers { ledger_of_log }
import ./helpers/wire { answer, request, status_reply }
import ./report

type Till = a | b
type Tens = Int where 0 <= it <= 3

// Each country has one note, which is worth 10.00.
table Land | code: Str | channel: u8 {
  eu       | "EU"      | 1
  us       | "US"      | 2
}

type Step = bag(Till) | recount(Till) | declare(Land, Tens) | stack(Land) | unpriced_note | jam

data Count {
  title: Text,
  line: Int,
  notes: List<Land> = [],
  declared: List<(Land, Int)> = [],
  has_trouble: Bool = false,
}

// A real bag, with its counts in order. The first takes what's outside any bag, and has no till.
data TillBag { till: Till?, counts: List<Count> }

type Office {
  bags: List<TillBag> = [
    TillBag { till: none, counts: [Count { title: "Outside any bag", line: 0 }] },
  ],
  open: Int = 0,
  events: List<(u8, u8)> = [],  // newest first
  log: List<Text> = [],
}

fn Office.poll(edit self) {
  count = if @events.is_empty() { 0 } else { (@events.size - 1) % 255 + 1 }
  @log.append([request(:poll), status_reply(u8(count), @events.first_items(5))])
}

fn Office.new() -> Office {
  var office = Office {}
  for land in Land.all {
    office.log.append([request(:bill_id, [land.channel]), answer("{land.code}0010A")])
    office.log.append([request(:scale, land.code), answer([100, 0, 2])])
  }

  office.poll()
  office
}

fn Office.count(self) -> edit Count { @bags[@open].counts[@bags[@open].counts.size - 1] }

// Logs the step, and returns whether the rules allow it. If not, only the log has changed.
fn Office.run(edit self, step: Step) -> Bool {
  line = @log.size + 1
  match step {
    :bag(till) => {
      @log.push("bag {till.name}")
      @open = @bags.size
      @bags.push(TillBag { till, counts: [Count { title: "Bag {till.name} (line {line})", line }] })
    }
    :recount(till) => {
      @log.push("recount {till.name}")
      @open = @bags.find_last_where(bag => bag.till == till) else return false
      @bags[@open].counts.push(Count { title: "Recount {till.name} (line {line})", line })
    }
    :declare(land, tens) => {
      @log.push("declared {land.code} {10 * tens}")
      if @open == 0 or @count().declared.any(entry => entry.0 == land) { return false }
      @count().declared.push((land, tens))
    }
    :stack(land) => {
      @events.insert(0, (land.channel, 0))
      @count().notes.push(land)
    }
    :unpriced_note | :jam => {
      @events.insert(0, if step is :jam { (0, 6) } else { (9, 0) })
      @count().has_trouble = true
    }
  }

  @poll()
  true
}

fn money(land: Land, tens: Int) -> Text { "{land.code} {(10 * tens).with_commas()}.00" }

fn Count.total(self, land: Land) -> Int { @notes.count(note => note == land) }

// These take a bag's counts so far, and are about the last of them.

fn total(counts: [Count], land: Land) -> Int { counts[counts.size - 1].total(land) }

fn declared(counts: [Count], land: Land) -> Int? {
  counts.flat_map(count => count.declared).last_where(entry => entry.0 == land)?.1
}

fn has_slip(counts: [Count]) -> Bool { counts.any(count => not count.declared.is_empty()) }

fn has_row(counts: [Count], land: Land) -> Bool {
  declared(counts, land) is not none or total(counts, land) > 0
}

fn excess(counts: [Count], land: Land) -> Int {
  if has_slip(counts) { total(counts, land) - (declared(counts, land) else 0) } else { 0 }
}

fn shortfall(counts: [Count], land: Land) -> Int? {
  earlier = counts[..counts.size - 1].map(count => count.total(land))
  (highest, now) = (try earlier.max(), total(counts, land))
  if now < highest and earlier.last() != now { highest - now } else { none }
}

fn is_in_doubt(counts: [Count]) -> Bool {
  counts[counts.size - 1].has_trouble or Land.all.any(land => shortfall(counts, land) is not none)
}

fn needs_check(counts: [Count]) -> Bool {
  is_in_doubt(counts) or Land.all.any(land => excess(counts, land) != 0)
}

fn total_rows(notes: [Land]) -> List<Text> {
  Land.all.filter(land => notes.has(land)).map(land => {
    tens = notes.count(note => note == land)
    "Total x {tens} {money(land, tens)}"
  })
}

fn count_rows(counts: [Count], next: Count?) -> List<Text> {
  count = counts[counts.size - 1]
  verdict: Text = match next {
    some(recount) => "replaced at line {recount.line}"
    none => if needs_check(counts) { "CHECK" } else { "ok" }
  }

  var rows: List<Text> = ["{count.title}: {verdict}"]
  rows.append(total_rows(count.notes))
  for land in Land.all {
    if not has_slip(counts) or not has_row(counts, land) { continue }
    outcome: Text = match excess(counts, land).sign() {
      0 => "balanced"
      1 => "over {money(land, excess(counts, land))}"
      else => "short {money(land, -excess(counts, land))}"
    }

    warning = if is_in_doubt(counts) { " (count in doubt)" } else { "" }
    rows.push("Declared {money(land, declared(counts, land) else 0)}: {outcome}{warning}")
  }

  for land in Land.all {
    tens = shortfall(counts, land) else continue
    rows.push("uncertain line {count.line} an earlier count found {money(land, tens)} more")
  }

  rows
}

fn whole_log_rows(bags: [TillBag]) -> List<Text> {
  verdict = if bags.any(bag => needs_check(bag.counts)) { "CHECK" } else { "ok" }
  warning = if bags.any(bag => is_in_doubt(bag.counts)) { " (count in doubt)" } else { "" }
  var rows: List<Text> = ["Whole log: {verdict}"]
  rows.append(total_rows(bags.flat_map(bag => bag.counts[bag.counts.size - 1].notes)))
  if not bags.any(bag => has_slip(bag.counts)) { return rows }
  for land in Land.all {
    if not bags.any(bag => has_row(bag.counts, land)) { continue }
    slips = money(land, bags.sum(bag => declared(bag.counts, land) else 0))
    over = money(land, bags.sum(bag => max(excess(bag.counts, land), 0)))
    short = money(land, bags.sum(bag => max(-excess(bag.counts, land), 0)))
    loose = bags.sum(bag => if has_slip(bag.counts) { 0 } else { total(bag.counts, land) })
    rows.push(
      "Declared {slips}: over {over}, short {short}, undeclared {money(land, loose)}{warning}"
    )
  }

  rows
}

fn Office.expected_rows(self) -> List<Text> {
  var sections = List<(Int, List<Text>)>()
  for bag in @bags {
    for at, count in bag.counts {
      if bag.till is none and count.notes.is_empty() and not count.has_trouble { continue }
      sections.push((count.line, count_rows(bag.counts[..at + 1], bag.counts.get(at + 1))))
    }
  }

  sections.sorted_by(section => section.0).flat_map(section => section.1) + whole_log_rows(@bags)
}

fn table_rows(bag: TillBag) -> List<Text> {
  name = bag.till?.name else "Outside any bag"
  lands = Land.all.filter(land => has_row(bag.counts, land))
  doubt = if is_in_doubt(bag.counts) { "(count in doubt)" } else { "" }
  if lands.is_empty() and (bag.till is not none or is_in_doubt(bag.counts)) {
    return ["{name},,0,0.00,,{doubt}"]
  }

  lands.map(land => {
    counted = "{name},{land.code},{total(bag.counts, land)},{10 * total(bag.counts, land)}.00"
    if not has_slip(bag.counts) { return "{counted},,{doubt}" }
    tens = excess(bag.counts, land)
    result: Text = match tens.sign() {
      0 => "balanced"
      1 => "over {10 * tens}.00"
      else => "short {-10 * tens}.00"
    }

    warning = if is_in_doubt(bag.counts) { " (count in doubt)" } else { "" }
    "{counted},{10 * (declared(bag.counts, land) else 0)}.00,{result}{warning}"
  })
}

fn Office.expected_table(self) -> Text {
  rows = @bags.sorted_by(bag => bag.counts[bag.counts.size - 1].line).flat_map(table_rows)
  "bag,country,notes,counted,declared,result\n" + rows.map(row => "{row}\n").join("")
}

fn report_on(log: [Text], layout: report.Layout = :full) -> report.Report {
  report.write(ledger_of_log(log), layout)
}

// The headings, totals, slips and uncertain findings, without their padding.
fn rows_in(text: Str) -> List<Text> {
  text.lines()
    .filter(line => {
      (not line.is_empty() and not line.starts_with(" "))
        or line.words().first() is some("Total" | "Declared" | "uncertain")
    })
    .map(line => line.words().list().join(" "))
}

fn expect_as_modeled(steps: [Step]) {
  var office = Office.new()
  for step in steps {
    if office.run(step) { continue }
    expect report_on(office.log) fails _
    _ = office.log.pop()
  }

  written = report_on(office.log)
  expect rows_in(written.text) == office.expected_rows()
  expect written.needs_check == office.bags.any(bag => needs_check(bag.counts))
  sheet = report_on(office.log, :csv)
  expect sheet.needs_check == ["over", "short", "in doubt"].any(word => sheet.text.contains(word))
  expect sheet == report.Report { text: office.expected_table(), needs_check: written.needs_check }
}

test "the report on a day of slips and recounts is the model's" (steps: List<Step>) {
  expect_as_modeled(steps)
}

test "and so it is for any five steps after a bag with a note" {
  choices: [Step] = [:bag(:a), :recount(:a), :declare(:us, 1), :stack(:us), :jam]
  for number in 0..choices.size.pow(5) {
    steps = List.filled_by(5, i => choices[number / choices.size.pow(i) % choices.size])
    expect_as_modeled([Step.bag(:a), :stack(:us)][..] + steps)
  }
}
