// Splits a log's lines into turns. A second answer may put the first in doubt, so nothing comes out
// of a turn until it has ended.

import ./bus { Line }
import ./entry { Entry }
import ./overdue { Overdue }
import ./turn { Turn }

pub type Reader { turn: Turn = Turn {}, overdue: Overdue = Overdue.new() }

pub fn Reader.new() -> Reader { Reader {} }

// Returns what the open turn's lines tell us, with their numbers. Call this after the log's last.
pub fn Reader.end_turn(edit self) -> List<(Int, Entry)> {
  claim result == (old @turn).entries(old @overdue) and @turn.lines.is_empty()

  // What's overdue changes once, by that same turn.
  claim before Turn.update_overdue(ended, before) {
    ended == old @turn and identical(before, old @overdue)
  }

  claim Turn.update_overdue.calls.size == 1
  claim every Turn.update_overdue(_, after) returned _ { identical(@overdue, after) }

  entries = @turn.entries(@overdue)
  @turn.update_overdue(edit @overdue)
  @turn.lines.clear()
  entries
}

// Returns the entries of the turn that this line ends, if it ends one.
pub fn Reader.read(edit self, number: Int, take line: Line) -> List<(Int, Entry)> {
  // A turn ends at the host's next frame, and no sooner.
  claim if line is :request(_) | :damaged_request(_) {
    result == (old @turn).entries(old @overdue)
      and Reader.end_turn.calls.size == 1
      and @turn.lines == [(number, line)]
  } else {
    result.is_empty()
      and identical(@overdue, old @overdue)
      and @turn.lines == old @turn.lines + [(number, line)]
  }

  claim every Reader.end_turn(after) returned _ { identical(@overdue, after.overdue) }

  entries = if line is :request(_) | :damaged_request(_) { @end_turn() } else { [] }
  @turn.lines.push((number, line))
  entries
}
