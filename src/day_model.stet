// Describes what really happens in a day, for the proofs about a whole log. It calls none of the
// program's code.

import ./counts { Counts }
import ./entry { Entry }
import ./progress { shows }
import ./status { Channel, Event, Status }

// The device does something, or the log gains a line. A confirmed reset is also a restart, unless
// it's slow. Then the log gains the same line, and the restart is a later step, or never comes.
pub type Step = event(Event) | restart | line(number: Int, Entry) | slow_reset(line: Int)

// What the clerk has to be told of. Each number is of events that no reply showed.
pub type Trouble =
  | gap(missing: Size)
  | gap_after_reset(missing: Size)
  | restart
  | restart_and_full_list(missing: Size)
  | whole_turn

pub spec data Upset { count_id: Int, line: Int, trouble: Trouble }

pub spec fn Upset.is_listed(self, counts: Counts) -> Bool {
  match @trouble {
    :gap(missing) => counts.lists(@count_id, @line, :missing(missing)) or any other: Size {
      counts.lists(@count_id, @line, :restart_or_wrap(other, missing))
    }
    :gap_after_reset(missing) => counts.lists(@count_id, @line, :missing(missing))
      or any notes: List<Channel> { counts.lists(@count_id, @line, :contradiction(notes)) }
    :restart => counts.lists(@count_id, @line, :restart)
    :restart_and_full_list(missing) => any other: Size {
      counts.lists(@count_id, @line, :restart_or_wrap(missing, other))
    }
    :whole_turn => any polls: Int { counts.lists(@count_id, @line, :silence(polls)) }
  }
}

pub spec data Day {
  // The device's events since it last restarted, oldest first, and those since its last reply.
  history: List<Event> = [],
  unpolled: List<Event> = [],

  last_reply: Status? = none,
  has_restarted: Bool = false,  // since that reply
  was_reset: Bool = false,      // the same, with a confirmation in the log
  count_id: Int = 0,

  // The host keeps up if the log shows a poll at least every five events, and a reply shows the
  // device as its poll found it.
  events_since_poll: Int = 0,
  has_kept_up: Bool = true,  // since the last reply

  // These start once counting has begun. Each event is in `shown` at most once.
  happened: List<Event> = [],
  shown: List<Event> = [],
  upsets: List<Upset> = [],

  is_truthful: Bool = true,  // Each reply gave the device's real event count and list.
  is_steady: Bool = true,    // No restart, no slow reset, and under 255 events between replies.
}

// Counting begins at the log's first reply or confirmed reset.
pub spec fn Day.has_begun(self) -> Bool { @last_reply is not none or @was_reset }

// How many of the events say that one of this channel's notes was stacked.
pub spec fn notes_in(events: [Event], channel: Int) -> Int {
  events.count(event => event.channel == channel and event.code == 0)
}

// What the clerk has to be told at this reply. Only the polls can show a whole turn of the event
// count, and a restart that catches up with the old event count may not show at all.
pub spec fn Day.trouble_at(self, reply: Status) -> Trouble? {
  events = @unpolled.size
  if not @has_begun() { return none }
  if events >= 255 {
    // A confirmed reset in this stretch is an upset already.
    return if @has_kept_up and @events_since_poll == 0 and not @was_reset {
      :whole_turn
    } else {
      none
    }
  }

  if @was_reset {
    return if @has_restarted and events > 5 { :gap_after_reset(events - 5) } else { none }
  }

  has_fallen = @last_reply is some(last) and reply.event_count < last.event_count
  if @has_restarted {
    if not has_fallen { return none }
    return if events < 5 { :restart } else { :restart_and_full_list(events - 5) }
  }

  // An event count that wraps to a list which a restart could have left is taken for a restart.
  is_list_short = reply.event_count < 5
    and every i in Int(reply.event_count)..5 { reply.events[i] == Event { channel: 0, code: 0 } }

  if has_fallen and is_list_short { return :restart }
  if events > 5 { :gap(events - 5) } else { none }
}

pub spec fn Day.upset_by(self, trouble: Trouble?, line: Int) -> List<Upset> {
  if trouble is some(found) {
    @upsets + [Upset { count_id: @count_id, line, trouble: found }]
  } else {
    @upsets
  }
}

pub spec fn Day.after_restart(self) -> Day {
  Day {
    ..self,
    history: [],
    unpolled: [],
    has_restarted: true,
    is_steady: @is_steady and not @has_begun(),
  }
}

// If counting begins here, it takes in the events that the device already has.
pub spec fn Day.after_confirmation(self, line: Int) -> Day {
  Day {
    ..self,
    was_reset: true,
    happened: if @has_begun() { @happened } else { @happened + @unpolled },
    upsets: @upset_by(if @has_begun() or @count_id > 0 { :restart } else { none }, line),
  }
}

pub spec fn Day.after_reply(self, reply: Status, line: Int) -> Day {
  newest = @unpolled[max(@unpolled.size - 5, 0)..]
  Day {
    ..self,
    unpolled: [],
    last_reply: reply,
    has_restarted: false,
    was_reset: false,
    events_since_poll: 0,
    has_kept_up: true,
    shown: if @has_begun() { @shown + newest } else { @shown },
    upsets: @upset_by(@trouble_at(reply), line),
    is_truthful: @is_truthful and shows(reply, @history, @history.size),
    is_steady: @is_steady and (@unpolled.size < 255 or not @has_begun()),
  }
}

pub spec fn Day.after(self, step: Step) -> Day {
  match step {
    :event(event) => Day {
      ..self,
      history: @history + [event],
      unpolled: @unpolled + [event],
      events_since_poll: @events_since_poll + 1,
      happened: if @has_begun() { @happened + [event] } else { @happened },
    }
    :restart => @after_restart()
    :line(_, :poll) => Day {
      ..self,
      events_since_poll: 0,
      has_kept_up: @has_kept_up and @events_since_poll <= 5,
    }
    :line(number, :status(reply)) => @after_reply(reply, number)
    :line(number, :reset_confirmed) => @after_restart().after_confirmation(number)
    :slow_reset(number) => Day { ..@after_confirmation(number), is_steady: false }
    :line(_, :bag(_) | :recount(_)) => Day { ..self, count_id: @count_id + 1 }
    :line(_, _) => self
  }
}

pub spec fn day_after(steps: [Step]) -> Day {
  step = steps.last() else return Day {}
  day_after(steps[..steps.size - 1]).after(step)
}

// The conditions above can be met. In this day, a note is stacked between two polls.
pub proof fn a_plain_day_is_truthful_and_steady(note: Event, first: Status, second: Status) {
  require note == Event { channel: 3, code: 0 }, shows(first, [], 0), shows(second, [note], 1)

  spec day =
    Day {}.after(:line(1, :status(first))).after(:event(note)).after(:line(2, :status(second)))
  claim day.is_truthful and day.is_steady and day.upsets.size == 0 and notes_in(day.shown, 3) == 1
}
