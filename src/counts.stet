// Follows each note from being held to being stacked or returned, and keeps each count's record.

import ./channels { Country }
import ./slip { Cents, Slip }
import ./status { Channel, Event, Label, Notice }

// A run of the log's lines.
pub data Stretch { first: Int, last: Int }

// Something that the report lists under a count.
pub type Finding =
  | notice(Notice)
  | unknown_event(Event)
  | lost_note(Channel)
  | still_held(Channel)
  | missing(events: Size)
  | silence(polls: Int)
  | restart
  | restart_or_wrap(missing_if_restarted: Size, missing_if_wrapped: Size)
  | unconfirmed_reset
  // These three give the stacked notes that a reply showed, and that weren't credited.
  | contradiction(List<Channel>)
  | before_first_bag(List<Channel>)
  | before_first_reply(List<Channel>)
  | unclear_bag
  | unclear_end
  | unusable_frame(reason: Text)

pub fn Finding.label(self) -> Label {
  // All but these ask the clerk to check the bag.
  claim (result is :remark)
    == (self is :before_first_bag(_) | :unusable_frame(_)
      or self is :notice(:stacker_removed | :stacker_inserted | :stacker_full | :barcode))

  match self {
    :notice(notice) => notice.label
    :before_first_bag(_) | :unusable_frame(_) => :remark
    :unknown_event(_) | :lost_note(_) | :still_held(_) => :uncertain
    :missing(_) | :silence(_) => :uncertain
    :restart | :restart_or_wrap(_, _) | :unconfirmed_reset => :uncertain
    :contradiction(_) | :before_first_reply(_) | :unclear_bag | :unclear_end => :uncertain
  }
}

// It's kept as bytes, so that two names which aren't UTF-8 can still be told apart.
pub type Name = List<u8>

// A position in the list of counts.
pub type CountId = Size

// One pass of a till bag through the counter. A recount is a Count of its own.
pub data Count {
  name: Name?,  // its bag's
  line: Int,

  // The same bag's counts just before and after this one.
  replaces: CountId? = none,
  replaced_by: CountId? = none,

  slip: Slip = Map(),
  returned: Size = 0,
  rejected: Size = 0,
  findings: List<(Stretch, Finding)> = [],
}

// Whatever comes before the log's first bag line is kept as a count too, which has no bag.
pub fn Count.is_outside_any_bag(self) -> Bool { @name is none }

// Whether this count is in the deposit.
pub fn Count.stands(self) -> Bool { @replaced_by is none }

// Whether a jam, a fault or an uncertain stretch is listed under the count.
pub fn Count.has_warning(self) -> Bool {
  claim result == @findings.any(((_, finding)) => finding.label() is :jam | :fault | :uncertain)

  @findings.any(((_, finding)) => finding.label() is not :remark)
}

// A line that's well formed, and doesn't fit those above it.
pub table Refusal | message: LogLine {
  slip_before_bag | "an amount is declared before the first bag"
  declared_twice  | "this count already has a declared amount for this country"
  no_such_bag     | "no bag above has this name"
}

// One stacked note.
pub data Credit { count_id: CountId, channel: Channel }

type HeldNote { count_id: CountId, channel: Channel, line: Int }

pub type Counts {
  pub readonly all: List<Count> where it.size > 0,
  pub readonly credits: List<Credit> = [],
  held: HeldNote? = none,              // The device holds one note at a time.
  latest: Map<Name, CountId> = Map(),  // the last count with each name
  declared: Set<Country> = Set(),      // in the open count's own lines, and not inherited
}
  // Only the first count is outside any bag.
  claim every at, count in @all { count.is_outside_any_bag() == (at == 0) }

  // Every note is in a count that exists.
  claim every credit in @credits { credit.count_id < @all.size }
  claim if @held is some(note) { note.count_id < @all.size }

  // A recount replaces the last count above it with its name, and nothing else replaces a count.
  claim every at, count in @all {
    if count.replaces is some(earlier) {
      earlier < at
        and @all[earlier].replaced_by == at
        and @all[earlier].name == count.name
        and every between in earlier + 1..at { @all[between].name != count.name }
    }
  }

  claim every at, count in @all {
    if count.replaced_by is some(later) { at < later < @all.size and @all[later].replaces == at }
  }

  claim every name, at in @latest { at < @all.size and @all[at].name == name }
  claim every at, count in @all {
    if count.name is some(name) { @latest.get(name) is some(last) and at <= last }
  }

pub fn Counts.new() -> Counts { Counts { all: [Count { name: none, line: 0 }] } }

pub fn Counts.current(self) -> CountId { @all.size - 1 }

pub fn Counts.is_in_bag(self) -> Bool { not @all[@current()].is_outside_any_bag() }

// The count whose note the device is holding.
pub fn Counts.holding_count(self) -> CountId? { @held?.count_id }

// Whether the finding is listed under the count, for a stretch that ends at this line.
pub spec fn Counts.lists(self, count_id: Int, line: Int, finding: Finding) -> Bool {
  opaque

  0 <= count_id < @all.size
    and @all[count_id].findings.any(
      ((stretch, listed)) => stretch.last == line and listed == finding
    )
}

// Whether all that was listed before is listed still.
pub spec fn Counts.keeps_findings(self, before: Counts) -> Bool {
  every count_id: Int {
    every line: Int {
      every finding: Finding {
        if before.lists(count_id, line, finding) { @lists(count_id, line, finding) }
      }
    }
  }
}

// The same, with no count opened since.
pub spec fn Counts.keeps_counts(self, before: Counts) -> Bool {
  @keeps_findings(before) and @all.size == before.all.size
}

// Whether the open count has this name, and is a recount or else a first count.
pub spec fn Counts.has_open(self, name: [u8], is_recount: Bool) -> Bool {
  count = @all[@all.size - 1]
  count.name is some(own) and own == name and (count.replaces is not none) == is_recount
}

// A recount starts with the slip of the count that it replaces.
fn Counts.open(edit self, name: [u8], line: Int, replaces: CountId?) {
  proved require replaces is none or replaces == @latest.get(name)

  var count = Count { name, line, replaces }
  if replaces is some(earlier) {
    count.slip = @all[earlier].slip
    @all[earlier].replaced_by = @all.size
  }

  @latest[name] = @all.size
  @declared.clear()
  @all.push(count)
}

pub fn Counts.open_bag(edit self, name: [u8], line: Int) {
  claim @has_open(name, is_recount: false)
  claim @keeps_findings(old self)

  @open(name, line, replaces: none)
}

pub fn Counts.open_recount(edit self, name: [u8], line: Int) {
  claim succeeds == (old @all).any(count => count.name is some(own) and own == name)
  claim if succeeds { @has_open(name, is_recount: true) }
  claim @keeps_findings(old self)

  earlier = @latest.get(name) else fail Refusal.no_such_bag
  @open(name, line, replaces: earlier)
}

pub fn Counts.declare(edit self, country: Country, cents: Cents) {
  claim @keeps_counts(old self)

  if not @is_in_bag() { fail Refusal.slip_before_bag }
  if @declared.has(country) { fail Refusal.declared_twice }
  @declared.add(country)
  count_id = @current()
  @all[count_id].slip[country] = cents
}

pub fn Counts.list(edit self, count_id: CountId, stretch: Stretch, finding: Finding) {
  claim @lists(count_id, stretch.last, finding) and @keeps_findings(old self)

  @all[count_id].findings.push((stretch, finding))
}

pub fn Counts.list_here(edit self, line: Int, finding: Finding) {
  @list(@current(), Stretch { first: line, last: line }, finding)
}

// Call this when the log can no longer show what became of a held note.
pub fn Counts.lose_track(edit self, line: Int) {
  claim @keeps_counts(old self)

  note = @held.take() else return
  @list(note.count_id, Stretch { first: note.line, last: line }, :lost_note(note.channel))
}

fn Counts.hold(edit self, channel: Channel, line: Int) {
  @lose_track(line)
  @held = HeldNote { count_id: @current(), channel, line }
}

// Ends the hold, if there is one, and returns the count of the note that's leaving. A note belongs
// to the count that was open when it was fed in.
fn Counts.release(edit self) -> CountId { @held.take()?.count_id else @current() }

// Whether the open count lists a jam on this line, if the event has one of ccTalk's codes for one.
pub spec fn Counts.lists_jam(self, event: Event, line: Int) -> Bool {
  event.channel > 0 or match event.code {
    6 | 16 => @lists(@all.size - 1, line, :notice(:transport_jam))
    7 => @lists(@all.size - 1, line, :notice(:stacker_note_jam))
    15 => @lists(@all.size - 1, line, :notice(:stacker_jam))
    else => true
  }
}

// Takes a new event, which the reply on this line showed.
fn Counts.apply(edit self, event: Event, line: Int) {
  // An event earns one credit if it says that a note was stacked, and otherwise none.
  claim if event.channel > 0 and event.code == 0 {
    @credits.size == (old @credits).size + 1
      and @credits[..@credits.size - 1] == old @credits
      and @credits[@credits.size - 1].channel == event.channel
  } else {
    @credits == old @credits
  }

  claim @keeps_counts(old self) and @lists_jam(event, line)

  match event.meaning() {
    :held(channel) => @hold(channel, line)
    :stacked(channel) => {
      if @held is some(note) and note.channel != channel { @lose_track(line) }
      count_id = @release()
      @credits.push(Credit { count_id, channel })
    }
    :returned => {
      count_id = @release()
      @all[count_id].returned += 1
    }
    :rejected => {
      count_id = @current()
      @all[count_id].rejected += 1
    }
    :notice(notice) => {
      if notice is :unknown_note { @lose_track(line) }
      @list_here(line, :notice(notice))
    }
    :unknown => @list_here(line, :unknown_event(event))
    :routine => {}
  }
}

// Whether `after` is `before`, with one more credit for each note that these events say was
// stacked.
pub spec fn credits_exactly(before: [Credit], after: [Credit], events: [Event]) -> Bool {
  after.size >= before.size and after[..before.size] == before and every channel in 1..=255 {
    after.count(credit => credit.channel == channel)
      == before.count(credit => credit.channel == channel)
        + events.count(event => event.channel == channel and event.code == 0)
  }
}

// Takes the new events of a reply, newest first as the reply lists them.
pub fn Counts.apply_all(edit self, events: [Event], line: Int) {
  claim credits_exactly(old @credits, @credits, events)
  claim @keeps_counts(old self)
  claim every event in events { @lists_jam(event, line) }

  for event in reverse events { @apply(event, line) }
}

// Takes a reply's events, newest first, when none of them is known to be new. They earn no credit,
// but a note that they leave held still belongs to the open count.
pub fn Counts.follow_hold(edit self, events: [Event], line: Int) {
  claim @keeps_counts(old self) and @credits == old @credits

  for event in events {
    meaning = event.meaning()
    if meaning is :stacked(_) | :returned | :notice(:unknown_note) { return }
    if meaning is :held(channel) { return @hold(channel, line) }
  }
}

// Takes the same events, and lists their jams and faults, which may be new.
pub fn Counts.list_jams_and_faults(edit self, events: [Event], line: Int) {
  claim @keeps_counts(old self) and @credits == old @credits
  claim every event in events { @lists_jam(event, line) }

  for event in reverse events {
    if event.meaning() is :notice(notice) and notice.label is :jam | :fault {
      @list_here(line, :notice(notice))
    }
  }
}

pub fn Counts.finish(edit self, line: Int) {
  note = @held.take() else return
  @list(note.count_id, Stretch { first: note.line, last: line }, :still_held(note.channel))
}
