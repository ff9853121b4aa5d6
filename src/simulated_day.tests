// Runs generated days on a simulated note counter, reads the logs that they leave, and compares the
// credits with what the counter really stacked. The counter shares no code with the program.

import ./exchange
import ./frame { Checksum }
import ./ledger { Ledger }
import ./report
import ./wire { damaged }

// The counter's count at the first poll, and how its frames are checked.
data Setup { start: u8, checksum: Checksum }

type Note = u8 where 1 <= it <= 3

// An event that names no channel, and that the clerk has to hear of.
table Mishap   | code: u8 {
  jam          | 6
  tampering    | 9
  unknown_note | 21
  unknown_code | 99
}

type Step =
  | stack(Note)
  | hold_and_stack(Note, polls_while_held: Bool)
  | hold_and_return(Note, polls_while_held: Bool)
  | hold_jam_and_stack(Note, polls_while_held: Bool)
  | hold_into_next_bag(Note)
  | reject
  | mishap(Mishap)
  | routine_events(u8)
  | poll
  | unanswered_poll
  | damaged_poll(digit: u8)
  | damaged_poll_request(digit: u8, is_answered: Bool)
  | damaged_id_request(digit: u8)
  | next_bag

type Trouble = step(Step) | power_cut | reset

data Happening { bag: Int, channel: u8, code: u8 }

type Counter {
  checksum: Checksum,
  count: u8 = 0,
  recent: List<(u8, u8)> = [],     // newest first
  unpolled: List<Happening> = [],  // oldest first
  log: List<Text> = [],
  bag: Int = 0,

  // What the host knows.
  polled_count: u8 = 0,
  is_asked: Bool = false,     // whether it has tried to poll since the last event
  is_answered: Bool = false,  // whether the open bag has a good reply, with no trouble after it
  first_open_bag: Int = 0,    // the earliest bag that's still waiting for a good reply

  // What really happened. Each note is a bag and a channel.
  stacked: List<(Int, u8)> = [],
  shown_stacked: List<u8> = [],
  never_shown: Int = 0,
  troubled_bags: Set<Int> = Set(),  // These have to be marked CHECK,
  doubtful_bags: Set<Int> = Set(),  // and these may be.
}

fn Counter.request(self, header: u8, payload: [u8] = []) -> Text {
  wire.request(header, payload, @checksum)
}

fn Counter.reply(self, payload: [u8] = []) -> Text { wire.reply(payload, @checksum) }

fn Counter.status(self) -> Text { wire.status_reply(@count, @recent, @checksum) }

fn Counter.ask(edit self, lines: [Text]) {
  @log.extend(lines)
  @is_asked = true
  @is_answered = false
}

fn Counter.happen_for(edit self, bag: Int, channel: u8, code: u8) {
  @is_asked = false
  @count = if @count == 255 { 1 } else { @count + 1 }
  @recent.insert(0, (channel, code))
  @recent.truncate(5)
  @unpolled.push(Happening { bag, channel, code })
  if channel > 0 and code == 0 { @stacked.push((bag, channel)) }
}

fn Counter.happen(edit self, channel: u8, code: u8) { @happen_for(@bag, channel, code) }

fn Counter.have_mishap(edit self, mishap: Mishap) {
  @happen(0, mishap.code)
  @troubled_bags.add(@bag)
}

fn Counter.doubt_open_bags(edit self) {
  for bag in @first_open_bag..=@bag { @doubtful_bags.add(bag) }
  for event in @unpolled { @doubtful_bags.add(event.bag) }
}

fn Counter.catch_up(edit self) {
  @unpolled.clear()
  @polled_count = @count
  @is_answered = true
  @first_open_bag = @bag
}

fn Counter.poll(edit self) {
  @ask([@request(159), @status()])
  missed = max(@unpolled.size - 5, 0)
  @never_shown += missed
  for event in @unpolled[..missed] { @troubled_bags.add(event.bag) }
  for event in @unpolled[missed..] {
    if event.channel > 0 and event.code == 0 { @shown_stacked.push(event.channel) }
  }

  may_have_restarted = 5 <= @count < @polled_count
  spans_bags = @first_open_bag < @bag and not @unpolled.is_empty()
  if missed > 0 or may_have_restarted or spans_bags { @doubt_open_bags() }
  @catch_up()
}

fn Counter.restart(edit self) {
  @count = 0
  @recent.clear()
  @unpolled.clear()
}

// Like any host, this one polls before the count can make a whole turn.
fn Counter.make_room(edit self, events: Int) {
  if @unpolled.size + events >= 255 { @poll() }
}

fn Counter.next_bag(edit self) {
  // The clerk waits for a poll, though it may get no good reply.
  if not @is_asked { @poll() }
  @bag += 1
  @log.push("bag {@bag}")
  if @is_answered { @first_open_bag = @bag }
  @is_answered = false
}

fn Counter.run(edit self, step: Step) {
  @make_room(3)
  match step {
    :stack(note) => @happen(note, 0)
    :hold_and_stack(note, polls) | :hold_and_return(note, polls) => {
      @happen(note, 1)
      if polls { @poll() }
      if step is :hold_and_stack(_, _) { @happen(note, 0) } else { @happen(0, 1) }
    }
    :hold_jam_and_stack(note, polls) => {
      @happen(note, 1)
      @have_mishap(:jam)
      if polls { @poll() }
      @happen(note, 0)
    }
    :hold_into_next_bag(note) => {
      @happen(note, 1)
      @next_bag()
      @happen_for(@bag - 1, note, 0)
    }
    :reject => @happen(0, 2)
    :mishap(mishap) => @have_mishap(mishap)
    :routine_events(count) => for _ in 0..count {
      @make_room(1)
      @happen(0, 10)
    }
    :poll => @poll()
    :unanswered_poll => @ask([@request(159)])
    :damaged_poll(digit) => @ask([@request(159), damaged(@status(), digit)])
    :damaged_poll_request(digit, is_answered) => {
      @ask([damaged(@request(159), digit)])
      if is_answered { @log.push(@status()) }
    }
    // If this answer were paired with the request before the damaged one, channel 1 would be $20.
    :damaged_id_request(digit) => {
      @log.append([@request(157, [1]), damaged(@request(157, [2]), digit), @reply("US0020A")])
      @is_answered = false
    }
    :next_bag => @next_bag()
  }
}

// A counter that has been polled once.
fn counter_at(setup: Setup) -> Counter {
  var counter = Counter { checksum: setup.checksum }
  for _ in 0..setup.start { counter.happen(0, 10) }
  counter.unpolled.clear()
  counter.log.append([counter.request(156, "US"), counter.reply([100, 0, 2])])
  for note in 1..=3 {
    counter.log.append([counter.request(157, [u8(note)]), counter.reply("US00{note}0A")])
  }

  counter.poll()
  counter
}

fn read_back(counter: Counter) -> Ledger {
  var reader = exchange.Reader.new(40, counter.checksum), ledger = Ledger.new()
  for i, line in counter.log { ledger.add(reader.read(line), i + 1) }
  ledger.finish(counter.log.size)
  ledger
}

fn missing_in(ledger: Ledger) -> Int {
  var by_line = Map<Int, Int>()  // A gap may be listed under several bags.
  for bag in ledger.bags.all {
    for (stretch, finding) in bag.findings {
      if finding is :missing(count) | :restart_or_wrap(_, count) { by_line[stretch.last] = count }
    }
  }

  by_line.values().sum()
}

test "each shown note is credited once, and each other event is missing" (
  setup: Setup,
  steps: List<Step>,
) {
  var counter = counter_at(setup)
  for step in steps { counter.run(step) }
  counter.poll()

  ledger = read_back(counter)
  expect ledger.bags.credits.map(credit => u8(credit.channel)) == counter.shown_stacked
  expect missing_in(ledger) == counter.never_shown
}

// A section's last row, such as "Total x 2 US 40.00".
fn total_in(section: Str) -> Text? {
  section.lines().first_where(line => line.starts_with("  Total"))?.words().list().join(" ")
}

fn total_of(notes: [u8]) -> Text? {
  if notes.is_empty() { return none }
  "Total x {notes.size} US {notes.sum(channel => 10 * Int(channel)).with_commas()}.00"
}

// Compares what the clerk reads with what really happened.
fn expect_true_report(counter: Counter) {
  written = report.write(read_back(counter))
  sections = written.text.split_text("\n\n").list()
  for bag in 0..=counter.bag {
    title = if bag == 0 { "Outside any bag" } else { "Bag {bag} " }
    section = sections.first_where(each => each.starts_with(title)) else ""
    expect bag == 0 or not section.is_empty()
    if section.cut('\n').0.ends_with(": CHECK") {
      expect written.needs_check
      expect counter.troubled_bags.has(bag) or counter.doubtful_bags.has(bag)
    } else {
      notes = counter.stacked.filter(((owner, _)) => owner == bag).map(((_, channel)) => channel)
      expect not counter.troubled_bags.has(bag)
      expect total_in(section) == total_of(notes)
    }
  }

  expect total_in(sections[sections.size - 1]) == total_of(counter.shown_stacked)
}

test "a bag that's ok had no trouble, and has exactly its own notes" (
  setup: Setup,
  steps: List<Step>,
) {
  var counter = counter_at(setup)
  for step in steps { counter.run(step) }
  counter.poll()
  expect_true_report(counter)
}

test "restarts never earn a credit for a note that wasn't stacked" (
  setup: Setup,
  day: List<Trouble>,
) {
  var counter = counter_at(setup)
  for trouble in day {
    match trouble {
      :step(step) => counter.run(step)
      :power_cut => counter.restart()
      :reset => {
        counter.log.append([counter.request(1), counter.reply()])
        counter.restart()
      }
    }
  }

  counter.poll()
  credits = read_back(counter).bags.credits
  for note in 1..=3 {
    expect credits.count(credit => credit.channel == note)
      <= counter.shown_stacked.count(channel => channel == note)
  }
}
