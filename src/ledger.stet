// Takes a log's entries in order, passes each new event on to the counts, and lists the stretches
// where the log doesn't show what happened.

part ledger_proofs

import ./channels { BillId, Channels, Country, Scale }
import ./counts { CountId, Counts, Finding, Stretch }
import ./day_model { Day, Step, Upset, day_after, notes_in }
import ./entry { Entry }
import ./progress { Link, Progress, shows }
import ./status { Channel, Event, Status }

// A host that keeps up sees at most five events a poll, so a whole turn of the event count takes 51
// polls, of which this many get no good reply.
const long_silence = 50

// The last point at which the device's events were all accounted for. `count_id` is the earliest
// count that a later event could belong to.
type Checkpoint { line: Int, count_id: CountId }

pub type Ledger {
  pub readonly counts: Counts,
  pub readonly channels: Channels,
  pub readonly last_reply: Status? = none,
  checkpoint: Checkpoint = Checkpoint { line: 1, count_id: 0 },

  // These say what has happened since the last reply.
  was_reset: Bool = false,
  is_reset_unconfirmed: Bool = false,

  polls: Int = 0,  // since the last reply or confirmed reset

  // Whether the open count may have events that no reply has shown yet.
  is_behind: Bool = false,
}
  claim @checkpoint.count_id < @counts.all.size

pub fn Ledger.new() -> Ledger { Ledger { counts: Counts.new(), channels: Channels.new() } }

// Whether the finding is listed under this count and each one after it.
spec fn lists_from(counts: Counts, first: Int, line: Int, finding: Finding) -> Bool {
  every count_id in first..counts.all.size { counts.lists(count_id, line, finding) }
}

// Lists a finding under every count that it could affect. Its stretch runs from the checkpoint.
fn Ledger.list_since_checkpoint(edit self, line: Int, finding: Finding) {
  claim lists_from(@counts, @checkpoint.count_id, line, finding)
  claim @counts.keeps_counts(old @counts)

  stretch = Stretch { first: @checkpoint.line, last: line }
  for count_id in @checkpoint.count_id..@counts.all.size {
    @counts.list(count_id, stretch, finding)
  }
}

// The same, for a stretch in which a held note may have left unseen.
fn Ledger.list_gap(edit self, line: Int, finding: Finding) {
  claim lists_from(@counts, @checkpoint.count_id, line, finding)
  claim @counts.keeps_counts(old @counts)

  @list_since_checkpoint(line, finding)
  @counts.lose_track(line)
}

// A held note may have left in the reset, or be there still, so it's followed and its count is
// told.
fn Ledger.list_unconfirmed_reset(edit self, line: Int) {
  @list_since_checkpoint(line, :unconfirmed_reset)
  if @counts.holding_count() is some(count_id) and count_id < @checkpoint.count_id {
    @counts.list(count_id, Stretch { first: @checkpoint.line, last: line }, :unconfirmed_reset)
  }
}

// Call this at a reply. Before the log's first one, the counter may only have been starting up.
fn Ledger.list_silence(edit self, line: Int) {
  unanswered = @polls - 1  // This reply answers the last.
  if @last_reply is not none and unanswered >= long_silence {
    @list_since_checkpoint(line, :silence(unanswered))
  }
}

fn Ledger.catch_up(edit self, line: Int) {
  @checkpoint = Checkpoint { line, count_id: @counts.current() }
  @is_behind = false
  @is_reset_unconfirmed = false
  @polls = 0
}

// The channels of the notes that a reply shows as stacked, oldest first.
fn stacked_in(reply: Status) -> List<Channel> {
  reply.events.reversed().filter_map(event => {
    if event.meaning() is :stacked(channel) { channel } else { none }
  })
}

// Returns none if there's nothing to compare the reply with.
fn Ledger.progress_to(self, reply: Status) -> Progress? {
  if @was_reset { return progress.after_reset(@last_reply, reply) }
  progress.between(try @last_reply, reply)
}

// Whether a reset that got no answer has to be listed at this reply. It needn't be at the log's
// start, or if the reply's own restart or contradiction is listed.
fn Ledger.is_reset_in_doubt(self, progress: Progress?) -> Bool {
  if not @is_reset_unconfirmed { return false }
  link = progress?.link else return not @is_at_start()
  match link {
    :advanced(_) => true
    // An event count that starts again may be a confirmed reset's doing, and can't show a second.
    :restarted(_) => @was_reset
    :restarted_or_wrapped(_, _) | :contradicted => false
  }
}

// Whether each count that was waiting for a reply now lists what this one left in doubt.
spec fn lists_doubts(counts: Counts, before: Ledger, link: Link, line: Int) -> Bool {
  first = before.checkpoint.count_id
  match link {
    :advanced(missing) => missing == 0 or lists_from(counts, first, line, :missing(missing))
    :restarted(missing) => (missing == 0 or lists_from(counts, first, line, :missing(missing)))
      and (before.was_reset or lists_from(counts, first, line, :restart))
    :restarted_or_wrapped(fewer, more) =>
      lists_from(counts, first, line, :restart_or_wrap(fewer, more))
    :contradicted => any notes: List<Channel> {
      lists_from(counts, first, line, :contradiction(notes))
    }
  }
}

fn Ledger.list_doubts(edit self, reply: Status, progress: Progress, line: Int) {
  claim lists_doubts(@counts, old self, progress.link, line)
  claim if progress.link is :contradicted {
    every event in reply.events { @counts.lists_jam(event, line) }
  }

  claim @counts.keeps_counts(old @counts)

  match progress.link {
    :advanced(missing) => if missing > 0 { @list_gap(line, :missing(missing)) }
    :restarted(missing) => {
      if not @was_reset { @list_gap(line, :restart) }
      if missing > 0 { @list_gap(line, :missing(missing)) }
    }
    :restarted_or_wrapped(fewer, more) => @list_gap(line, :restart_or_wrap(fewer, more))
    :contradicted => {
      @list_gap(line, :contradiction(stacked_in(reply)))
      @counts.follow_hold(reply.events, line)
      @counts.list_jams_and_faults(reply.events, line)
    }
  }

  spans_counts = @checkpoint.count_id < @counts.current()
  if spans_counts and reply.events[..progress.new_events].any(event => event.affects_count()) {
    @list_since_checkpoint(line, :unclear_bag)
  }
}

// The events in the log's first reply may have been counted in an earlier log.
fn Ledger.list_earlier_events(edit self, reply: Status, line: Int) {
  if reply.event_count == 0 and reply.events.all(event => event == status.blank) { return }
  notes = stacked_in(reply)
  is_in_bag = @counts.is_in_bag()
  finding: Finding = if is_in_bag { :before_first_reply(notes) } else { :before_first_bag(notes) }
  @list_since_checkpoint(line, finding)
  @counts.follow_hold(reply.events, line)
  if is_in_bag { @counts.list_jams_and_faults(reply.events, line) }
}

// A reset at the start of the log can't have erased anything that the log is about.
fn Ledger.is_at_start(self) -> Bool {
  @last_reply is none and not @was_reset and not @counts.is_in_bag()
}

fn Ledger.add_reply(edit self, reply: Status, line: Int) {
  found = @progress_to(reply)
  @list_silence(line)
  if @is_reset_in_doubt(found) { @list_unconfirmed_reset(line) }
  if found is some(progress) {
    @list_doubts(reply, progress, line)
    @counts.apply_all(reply.events[..progress.new_events], line)
  } else {
    @list_earlier_events(reply, line)
  }

  @last_reply = reply
  @was_reset = false
  @catch_up(line)
}

fn Ledger.add_reset(edit self, line: Int) {
  if not @is_at_start() { @list_gap(line, :restart) }
  @was_reset = true
  @catch_up(line)
}

// Call this once a count has been opened. If the one before it has had its last reply, no later
// event can belong there.
fn Ledger.await_first_reply(edit self) {
  if not @is_behind { @checkpoint.count_id = @counts.current() }
  @is_behind = true
}

// How many of a reply's events are new to this ledger.
spec fn new_events(ledger: Ledger, reply: Status) -> Int {
  if ledger.was_reset {
    return progress.after_reset(ledger.last_reply, reply).new_events
  }

  if ledger.last_reply is some(last) { progress.between(last, reply).new_events } else { 0 }
}

pub fn Ledger.add(edit self, entry: Entry, line: Int) {
  // Only a reply's new events earn credits, and the next reply is compared with this one.
  claim if entry is :status(reply) {
    counts.credits_exactly(
      old @counts.credits,
      @counts.credits,
      reply.events[..new_events(old self, reply)],
    )
      and @last_reply == reply
      and not @was_reset
  } else {
    @counts.credits == old @counts.credits
      and @last_reply == old @last_reply
      and @was_reset == (old @was_reset or entry is :reset_confirmed)
  }

  // The same reply twice in a row never earns a second credit.
  claim if entry is :status(reply) and old @last_reply == reply and not old @was_reset {
    @counts.credits == old @counts.credits
  }

  // A reply's gap, restart or contradiction is listed under every count that was waiting for it,
  // and its new jams under the open one.
  claim if entry is :status(reply) and (old self).progress_to(reply) is some(progress) {
    lists_doubts(@counts, old self, progress.link, line)
      and every event in reply.events[..progress.new_events] { @counts.lists_jam(event, line) }
  }

  // So is a reset that got no answer, if the reply carries on or follows a confirmed one.
  claim if entry is :status(reply)
      and old @is_reset_unconfirmed
      and (old self).progress_to(reply) is some(progress)
      and (progress.link is :advanced(_) or progress.link is :restarted(_) and old @was_reset) {
    lists_from(@counts, old @checkpoint.count_id, line, :unconfirmed_reset)
  }

  // So are the polls that got no good reply, if there were 50 or more and this isn't the first.
  claim if entry is :status(_) and old @last_reply is not none and old @polls > 50 {
    lists_from(@counts, old @checkpoint.count_id, line, :silence(old @polls - 1))
  }

  claim @polls
    == if entry is :status(_) | :reset_confirmed { 0 } else { old @polls + Int(entry is :poll) }

  // If a reply doesn't show which of its jams are new, all are listed. The exception is the log's
  // first reply, if it comes before any bag.
  claim if entry is :status(reply)
      and (if (old self).progress_to(reply) is some(progress) {
        progress.link is :contradicted
      } else {
        @counts.all.size > 1
      }) {
    every event in reply.events { @counts.lists_jam(event, line) }
  }

  // A confirmed reset is listed, once the log has a bag, a reply or a reset before it.
  claim if entry is :reset_confirmed
      and (@counts.all.size > 1 or old @last_reply is not none or old @was_reset) {
    lists_from(@counts, old @checkpoint.count_id, line, :restart)
  }

  claim @counts.keeps_findings(old @counts)
  claim @counts.all.size
    == (old @counts.all).size + Int(succeeds and entry is :bag(_) | :recount(_))

  // A bag line begins a first count, and a recount line begins a recount.
  claim if entry is :bag(name) { @counts.has_open(name, is_recount: false) }
  claim if succeeds and entry is :recount(name) { @counts.has_open(name, is_recount: true) }
  claim if fails { entry is :recount(_) | :declared(_, _) }

  // Prices come from the device's answers, and from nothing else.
  claim every channel: Channel {
    every id: BillId {
      @channels.has_id(channel, id)
        == ((old @channels).has_id(channel, id) or entry == :bill_id(channel, id))
    }
  }

  claim every country: Country {
    every scale: Scale {
      @channels.has_scale(country, scale)
        == ((old @channels).has_scale(country, scale) or entry == :scale(country, scale))
    }
  }

  match entry {
    :bag(name) => {
      @counts.open_bag(name, line)
      @await_first_reply()
    }
    :recount(name) => {
      @counts.open_recount(name, line)
      @await_first_reply()
    }
    :declared(country, cents) => @counts.declare(country, cents)
    :poll => {
      @polls += 1
      @is_behind = true
    }
    :status(reply) => @add_reply(reply, line)
    :reset_requested => {
      @is_reset_unconfirmed = true
      @is_behind = true
    }
    :reset_confirmed => @add_reset(line)
    :bill_id(channel, id) => @channels.learn_id(channel, id)
    :scale(country, scale) => @channels.learn_scale(country, scale)
    :unusable(reason) => {
      @counts.list_here(line, :unusable_frame(reason))
      @is_behind = true
    }
    :nothing => {}
  }
}

// Call this after the log's last line.
pub fn Ledger.finish(edit self, line: Int) {
  claim @counts.credits == old @counts.credits and identical(@channels, old @channels)
  claim @counts.keeps_counts(old @counts)
  claim if old @is_behind {
    lists_from(@counts, old @checkpoint.count_id, line, :unclear_end)
  }

  if @is_behind { @list_since_checkpoint(line, :unclear_end) }
  @counts.finish(line)
}
