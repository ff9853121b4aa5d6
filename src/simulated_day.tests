// Runs generated days on a simulated note counter, reads the logs that they leave, and compares the
// credits with what the counter really stacked. The counter shares no code with the program.

import ./bus { Bus }
import ./frame { Checksum }
import ./helpers/ledgers { ledger_of_log }
import ./helpers/wire { Header, damaged }
import ./intake { Intake }
import ./ledger { Ledger }
import ./report

// The counter's event count at the first poll, and how its frames are checked.
data Setup { start: u8, checksum: Checksum }

type Note = u8 where 1 <= it <= 3

// An event that names no channel, and that the clerk has to hear of.
table Mishap   | code: u8 {
  jam          | 6
  tampering    | 9
  unknown_note | 21
  unknown_code | 99
}

type Step =
  | stack(Note)
  | hold_and_stack(Note, polls_while_held: Bool)
  | hold_and_return(Note, polls_while_held: Bool)
  | hold_jam_and_stack(Note, polls_while_held: Bool)
  | hold_into_next_bag(Note)
  | reject
  | mishap(Mishap)
  | routine_events(u8)
  | poll
  | unanswered_poll
  | silence(polls: u8)
  | damaged_poll(digit: u8)
  | damaged_poll_request(digit: u8, is_answered: Bool)
  | damaged_id_request(digit: u8)
  | next_bag

type Few = Int where 0 <= it <= 6

type Trouble =
  | step(Step)
  | power_cut
  | reset
  | slow_reset(notes: Few)  // These are stacked, and a poll is answered, before the restart.
  | unanswered_reset(is_heard: Bool)
  | damaged_reset_request(digit: u8)

data Happening { bag: Int, channel: u8, code: u8 }

// What a good reply showed for the first time, and how many events it came too late for.
data Poll {
  line: Int,
  notes: List<u8>,
  missed: Int,
  follows_restart: Bool,
  may_pass_for_old: Bool,  // A restart has caught up with the old event count, or is still to come.
  is_contradiction: Bool,  // It carries on from an event count above 0, despite a confirmed reset.
}

type Counter {
  checksum: Checksum,
  event_count: u8 = 0,
  recent: List<(u8, u8)> = [],     // newest first
  unpolled: List<Happening> = [],  // oldest first
  log: List<Text> = [],
  bag: Int = 0,

  // What the host knows.
  polled_event_count: u8 = 0,
  polled_events: List<(u8, u8)> = [],
  was_reset: Bool = false,  // since the last good reply to a poll
  is_reset_unanswered: Bool = false,
  failed_polls: Int = 0,      // since the last good reply or confirmed reset
  is_asked: Bool = false,     // whether it has asked the counter anything since the last event
  is_answered: Bool = false,  // whether the open bag has a good reply, with no trouble after it
  first_open_bag: Int = 0,    // the earliest bag that's still waiting for a good reply

  // What really happened. Each note is a bag and a channel.
  stacked: List<(Int, u8)> = [],
  polls: List<Poll> = [],
  restarted_bags: Set<Int> = Set(),  // those hit by a restart that the host doesn't know of yet
  troubled_bags: Set<Int> = Set(),   // These have to be marked CHECK,
  doubtful_bags: Set<Int> = Set(),   // and these may be.
  first_blind_bag: Int? = none,      // the first one hit by a restart that no reply can show
}

fn Counter.shown_stacked(self) -> List<u8> { @polls.flat_map(poll => poll.notes) }

fn Counter.request(self, header: Header, payload: [u8] = []) -> Text {
  wire.request(header, payload, @checksum)
}

fn Counter.answer(self, payload: [u8] = []) -> Text { wire.answer(payload, @checksum) }

fn Counter.status(self) -> Text { wire.status_reply(@event_count, @recent, @checksum) }

fn Counter.ask(edit self, lines: [Text]) {
  @log.extend(lines)
  @is_asked = true
  @is_answered = false
}

fn Counter.poll_in_vain(edit self) {
  @ask([@request(:poll)])
  @failed_polls += 1
}

fn Counter.happen_for(edit self, bag: Int, channel: u8, code: u8) {
  @is_asked = false
  @event_count = if @event_count == 255 { 1 } else { @event_count + 1 }
  @recent.insert(0, (channel, code))
  @recent.truncate(5)
  @unpolled.push(Happening { bag, channel, code })
  if channel > 0 and code == 0 { @stacked.push((bag, channel)) }
}

fn Counter.happen(edit self, channel: u8, code: u8) { @happen_for(@bag, channel, code) }

fn Counter.doubt_open_bags(edit self) {
  for bag in @first_open_bag..=@bag { @doubtful_bags.add(bag) }
  for event in @unpolled { @doubtful_bags.add(event.bag) }
}

fn Counter.catch_up(edit self) {
  @unpolled.clear()
  @restarted_bags.clear()
  @is_reset_unanswered = false
  @failed_polls = 0
  @is_answered = true
  @first_open_bag = @bag
}

// Whether this many events could have turned the last reply's list into the present one.
fn Counter.fits_last_reply(self, advance: Int) -> Bool {
  every i in 0..5 {
    i < advance or (@recent.get(i) else (0, 0)) == (@polled_events.get(i - advance) else (0, 0))
  }
}

// Whether the log gives no hint of the latest restart: no reset is waiting for an answer, and the
// counter could have got to this event count and list without one.
fn Counter.hides_restart(self) -> Bool {
  if @restarted_bags.is_empty() or @is_reset_unanswered { return false }
  if @was_reset { return true }
  advance = Int(@event_count) - Int(@polled_event_count)
  advance >= 0 and @fits_last_reply(advance)
}

// Whether a reply would repeat one whose event count was above 0, or add up to four events to it.
fn Counter.carries_on(self) -> Bool {
  @polled_event_count > 0 and any advance in 0..5 {
    @event_count == (Int(@polled_event_count) + advance - 1) % 255 + 1 and @fits_last_reply(advance)
  }
}

// After a hidden restart, a note that an earlier bag left held may pass for one held before it.
fn Counter.can_trace(self, event: Happening) -> Bool {
  event.bag >= @first_open_bag or @first_blind_bag is none
}

fn Counter.poll(edit self) {
  @ask([@request(:poll), @status()])
  missed = max(@unpolled.size - 5, 0)
  notes = @unpolled[missed..].filter(event => event.channel > 0 and event.code == 0)
  follows_restart = @was_reset or not @restarted_bags.is_empty()
  may_pass_for_old = follows_restart
    and @event_count >= @polled_event_count
    and (@event_count >= 5 or not @was_reset)
  is_contradiction = @was_reset and @carries_on()
  @polls.push(Poll {
    line: @log.size,
    notes: notes.map(event => event.channel),
    missed,
    follows_restart,
    may_pass_for_old,
    is_contradiction,
  })

  if is_contradiction { @doubt_open_bags() }

  if @hides_restart() {
    first = @restarted_bags.keys().min() else panic("a restart hits the open bag")
    @first_blind_bag = min(@first_blind_bag else first, first)
  } else {
    @troubled_bags.add_all(@restarted_bags)
    for i, event in @unpolled {
      is_mishap = event.channel == 0 and Mishap.all.any(mishap => mishap.code == event.code)
      if (i < missed or is_mishap) and @can_trace(event) { @troubled_bags.add(event.bag) }
    }
  }

  if @failed_polls >= 50 {
    for bag in @first_open_bag..=@bag { @troubled_bags.add(bag) }
  }

  may_have_restarted = not @restarted_bags.is_empty() or 5 <= @event_count < @polled_event_count
  spans_bags = @first_open_bag < @bag and not @unpolled.is_empty()
  if missed > 0 or may_have_restarted or may_pass_for_old or spans_bags or @is_reset_unanswered {
    @doubt_open_bags()
  }

  @polled_event_count = @event_count
  @polled_events = @recent
  @was_reset = false
  @catch_up()
}

fn Counter.restart(edit self) {
  @restarted_bags.add(@bag)
  for event in @unpolled {
    if @can_trace(event) { @restarted_bags.add(event.bag) }
  }

  @doubt_open_bags()
  @is_asked = false
  @event_count = 0
  @recent.clear()
  @unpolled.clear()
}

// In a generated day, the host gets a reply before the event count can make a whole turn.
fn Counter.make_room(edit self, events: Int) {
  if @unpolled.size + events >= 255 { @poll() }
}

fn Counter.next_bag(edit self) {
  // The clerk waits for a poll, though it may get no good reply.
  if not @is_asked { @poll() }
  @bag += 1
  @log.push("bag {@bag}")
  if @is_answered { @first_open_bag = @bag }
  @is_answered = false
}

fn Counter.run(edit self, step: Step) {
  @make_room(3)
  match step {
    :stack(note) => @happen(note, 0)
    :hold_and_stack(note, polls) | :hold_and_return(note, polls) => {
      @happen(note, 1)
      if polls { @poll() }
      if step is :hold_and_stack(_, _) { @happen(note, 0) } else { @happen(0, 1) }
    }
    :hold_jam_and_stack(note, polls) => {
      @happen(note, 1)
      @happen(0, Mishap.jam.code)
      if polls { @poll() }
      @happen(note, 0)
    }
    :hold_into_next_bag(note) => {
      @happen(note, 1)
      @next_bag()
      @happen_for(@bag - 1, note, 0)
    }
    :reject => @happen(0, 2)
    :mishap(mishap) => @happen(0, mishap.code)
    :routine_events(events) => for _ in 0..events {
      @make_room(1)
      @happen(0, 10)
    }
    :poll => @poll()
    :unanswered_poll => @poll_in_vain()
    :silence(polls) => for _ in 0..polls { @poll_in_vain() }
    :damaged_poll(digit) => {
      @poll_in_vain()
      @log.push(damaged(@status(), digit))
    }
    :damaged_poll_request(digit, is_answered) => {
      @ask([damaged(@request(:poll), digit)])
      if is_answered { @log.push(@status()) }
    }
    // If this answer were paired with the request before the damaged one, channel 1 would be $20.
    :damaged_id_request(digit) => {
      @log.append([
        @request(:bill_id, [1]),
        damaged(@request(:bill_id, [2]), digit),
        @answer("US0020A"),
      ])
      @is_answered = false
    }
    :next_bag => @next_bag()
  }
}

fn Counter.confirm_reset(edit self) {
  @ask([@request(:reset), @answer()])
  @troubled_bags.add_all(@restarted_bags)
  @was_reset = true
  @catch_up()
}

fn Counter.suffer(edit self, trouble: Trouble) {
  match trouble {
    :step(step) => @run(step)
    :power_cut => @restart()
    :reset => {
      @restart()
      @confirm_reset()
    }
    :slow_reset(notes) => {
      @make_room(notes)
      @doubt_open_bags()
      @troubled_bags.add(@bag)
      kept = @unpolled
      @confirm_reset()
      @unpolled = kept
      for _ in 0..notes { @happen(1, 0) }
      @poll()
      @polls[@polls.size - 1].may_pass_for_old = true
      @restart()
    }
    :unanswered_reset(is_heard) => {
      if is_heard { @restart() }
      @ask([@request(:reset)])
      @is_reset_unanswered = true
      for bag in @first_open_bag..=@bag { @troubled_bags.add(bag) }
    }
    :damaged_reset_request(digit) => {
      @restart()
      @ask([damaged(@request(:reset), digit), @answer()])
    }
  }
}

// A counter that has been polled once.
fn counter_at(setup: Setup) -> Counter {
  var counter = Counter { checksum: setup.checksum }
  for _ in 0..setup.start { counter.happen(0, 10) }
  counter.unpolled.clear()
  counter.log.append([counter.request(:scale, "US"), counter.answer([100, 0, 2])])
  for note in 1..=3 {
    counter.log.append([counter.request(:bill_id, [u8(note)]), counter.answer("US00{note}0A")])
  }

  counter.poll()
  counter
}

fn counter_after(setup: Setup, day: [Trouble]) -> Counter {
  var counter = counter_at(setup)
  for trouble in day { counter.suffer(trouble) }
  counter.poll()
  counter
}

// Calls `after_line` with each line's number, and the ledger that the command would have if the log
// ended there.
fn read_back_with(counter: Counter, after_line: fn(Int, Ledger)) {
  var intake = Intake.new(Bus { counter: wire.counter_address, checksum: counter.checksum })
  for i, line in counter.log {
    intake.read(line)
    after_line(i + 1, intake.finish())
  }
}

fn read_back(counter: Counter) -> Ledger { ledger_of_log(counter.log, counter.checksum) }

fn credited_in(ledger: Ledger) -> List<u8> {
  ledger.counts.credits.map(credit => u8(credit.channel))
}

fn missing_in(ledger: Ledger) -> Int {
  var by_line = Map<Int, Int>()  // A gap may be listed under several bags.
  for count in ledger.counts.all {
    for (stretch, finding) in count.findings {
      if finding is :missing(events) | :restart_or_wrap(_, events) {
        by_line[stretch.last] = events
      }
    }
  }

  by_line.values().sum()
}

test "each shown note is credited once, and each other event is missing" (
  setup: Setup,
  steps: List<Step>,
) {
  counter = counter_after(setup, steps.map(step => Trouble.step(step)))
  ledger = read_back(counter)
  expect credited_in(ledger) == counter.shown_stacked()
  expect missing_in(ledger) == counter.polls.sum(poll => poll.missed)
}

// A section's last row, such as "Total x 2 US 40.00".
fn total_in(section: Str) -> Text? {
  section.lines().first_where(line => line.starts_with("  Total"))?.words().list().join(" ")
}

fn total_of(notes: [u8]) -> Text? {
  if notes.is_empty() { return none }
  "Total x {notes.size} US {notes.sum(channel => 10 * Int(channel)).with_commas()}.00"
}

// Compares what the clerk reads with what really happened.
fn expect_true_report(counter: Counter) {
  ledger = read_back(counter)
  written = report.write(ledger)
  sections = written.text.split_text("\n\n").list()
  for bag in 0..=counter.bag {
    title = if bag == 0 { "Outside any bag" } else { "Bag {bag} " }
    section = sections.first_where(each => each.starts_with(title)) else ""
    expect bag == 0 or not section.is_empty()
    if section.cut('\n').0.ends_with(": CHECK") {
      expect written.needs_check
      expect counter.troubled_bags.has(bag) or counter.doubtful_bags.has(bag)
    } else {
      notes = counter.stacked.filter(((owner, _)) => owner == bag).map(((_, channel)) => channel)
      expect not counter.troubled_bags.has(bag)
      is_blind = counter.first_blind_bag is some(first) and bag >= first
      expect is_blind or total_in(section) == total_of(notes)
    }
  }

  expect total_in(sections[sections.size - 1]) == total_of(credited_in(ledger))
  expect_same_in_table(written, report.write(ledger, :csv))
}

// The table has each of the report's totals, and they add up to the whole log's. No gap goes
// untold.
fn expect_same_in_table(full: report.Report, sheet: report.Report) {
  var totals = List<Text>(), notes = 0, cents = 0
  for row in sheet.text.lines()[1..] {
    [_, "US", number, counted, "", "" | "(count in doubt)"] = row.split(',').list() else continue
    totals.push("Total x {number} US {counted}")
    notes += number.to_int() else panic("not a number")
    cents += counted.replace(".", "").to_int() else panic("not an amount")
  }

  if notes > 0 {
    totals.push("Total x {notes} US {cents / 100}.{(cents % 100).zero_pad(2)}")
  }

  expect totals == full.text.replace(",", "").split_text("\n\n").filter_map(total_in)
  expect sheet.needs_check == full.needs_check

  // These days have no slips, so the bags to check are those in doubt.
  in_doubt = sheet.text.lines().filter(row => row.ends_with(",,(count in doubt)"))
  to_check =
    full.text.lines().filter(line => line.ends_with(": CHECK") and line != "Whole log: CHECK")
  expect in_doubt.map(row => row.cut(',').0)
    == to_check.map(title => title.trim_prefix("Bag ").cut(':').0.cut('(').0.trim())
  expect sheet.gaps.size
    == full.text.lines().count(line => line.contains(" missing") and not line.contains("log ends"))
}

test "a bag that's ok had no trouble, and has exactly its own notes" (
  setup: Setup,
  steps: List<Step>,
) {
  expect_true_report(counter_after(setup, steps.map(step => Trouble.step(step))))
}

test "with restarts, a bag that's ok is right, unless no reply could show one" (
  setup: Setup,
  day: List<Trouble>,
) {
  expect_true_report(counter_after(setup, day))
}

test "the report is true of every day of four steps" {
  troubles: [Trouble] = [
    :step(:stack(1)),
    :step(:hold_and_stack(1, polls_while_held: false)),
    :step(:hold_into_next_bag(1)),
    :step(:mishap(:jam)),
    :step(:poll),
    :step(:unanswered_poll),
    :step(:next_bag),
    :power_cut,
    :reset,
    :unanswered_reset(true),
  ]
  setup = Setup { start: each(0, 254), checksum: :sum }
  for number in 0..troubles.size.pow(4) {
    day = List.filled_by(4, i => troubles[number / troubles.size.pow(i) % troubles.size])
    expect_true_report(counter_after(setup, day))
  }
}

test "if the host keeps up, a whole turn of like notes never leaves an ok bag short" (
  setup: Setup,
  steps: List<Step>,
) {
  var counter = counter_after(setup, steps.map(step => Trouble.step(step)))
  counter.next_bag()
  for _ in 0..5 { counter.happen(2, 0) }
  counter.poll()

  (events, per_poll) = (each(255, 256, 260, 510), each(1, 5))
  for done in 0..events {
    if done > 0 and done % per_poll == 0 { counter.poll_in_vain() }
    counter.happen(2, 0)
  }

  counter.poll()
  expect read_back(counter).counts.all[counter.bag].has_warning()
}

// How many events the open bag lists as missing just before this poll.
fn missing_before(poll: Poll, ledger: Ledger) -> Int {
  for (stretch, finding) in ledger.counts.all[ledger.counts.current()].findings {
    if stretch.last != poll.line { continue }
    if finding is :missing(events) { return events }
    if finding is :restart_or_wrap(if_restarted, if_wrapped) {
      return if poll.follows_restart { if_restarted } else { if_wrapped }
    }
  }

  0
}

test "with restarts, each reply credits its own new notes, and counts what it missed" (
  setup: Setup,
  day: List<Trouble>,
) {
  counter = counter_after(setup, day)
  var credited = 0
  read_back_with(counter, (line, ledger) => {
    earned = credited_in(ledger).split_off(credited)
    credited += earned.size
    if counter.polls.first_where(poll => poll.line == line) is some(poll) {
      if poll.is_contradiction {
        expect earned.is_empty()
      } else if poll.may_pass_for_old {
        expect poll.notes.ends_with(earned)
      } else {
        expect earned == poll.notes
        expect missing_before(poll, ledger) == poll.missed
      }
    } else {
      expect earned.is_empty()
    }
  })
}
