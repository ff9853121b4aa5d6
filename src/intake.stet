// Takes a log's lines in order, and passes what each tells us on to the ledger. That's held back
// until the host's next frame, since a second answer may put the first in doubt.

import ./entry { Entry }
import ./exchange { Address, Reader }
import ./frame { Checksum }
import ./ledger { Ledger }

pub data LineError { line: Int, message: LogLine }

pub type Intake {
  reader: Reader,
  ledger: Ledger,
  line: Int = 0,
  turn: List<(Int, Entry)> = [],  // what's held back, with the line of each entry
}

pub fn Intake.new(address: Address, checksum: Checksum) -> Intake {
  Intake { reader: Reader.new(address, checksum), ledger: Ledger.new() }
}

// Whether the entry is an answer, in a turn that also had a different one.
spec fn is_disputed(entry: Entry, reader: Reader) -> Bool {
  entry is :status(_) | :reset_confirmed | :bill_id(_, _) | :scale(_, _) and reader.answers_differ()
}

fn Intake.end_turn(edit self) {
  // No answer is used if the turn had a different one.
  claim before Ledger.add(_, entry, _) { not is_disputed(entry, old @reader) }

  // Apart from that, the ledger gets each entry that was held back, once and in order.
  claim before Ledger.add(_, entry, line) {
    (old @turn).get(Ledger.add.calls.size) is some((held_line, held))
      and line == held_line
      and if is_disputed(held, old @reader) { entry is :unusable(_) } else { entry == held }
  }

  claim if succeeds {
    Ledger.add.calls.size == (old @turn).size and @turn.is_empty()
  }

  answers_differ = @reader.answers_differ()
  for (line, held) in @turn {
    entry = if answers_differ { exchange.without_answer(held) } else { held }
    @ledger.add(entry, line) catch refusal { fail LineError { line, message: refusal.message } }
  }

  @turn.clear()
}

pub fn Intake.read(edit self, text: [u8]) {
  // A turn ends at the host's next frame and no sooner, before the reader forgets its answers.
  claim if succeeds {
    Intake.end_turn.calls.size == Int(text.trim().starts_with(">"))
  }

  claim before Intake.end_turn(_) { Reader.read never returned _ }

  // The line is read once, and whatever it tells us is held back.
  claim if succeeds { Reader.read.calls.size == 1 }
  claim before Reader.read(_, line) { line == text }
  claim every Reader.read returned entry {
    earlier = if text.trim().starts_with(">") { [] } else { old @turn }
    @turn == if entry is :nothing { earlier } else { earlier + [(@line, entry)] }
  }

  @line += 1
  if exchange.begins_turn(text) { @end_turn() }
  entry = @reader.read(text) catch problem {
    @end_turn()  // If the ledger refuses an earlier line, that's the one to report.
    fail LineError { line: @line, message: problem.message }
  }

  if entry is not :nothing { @turn.push((@line, entry)) }
}

// Call this after the log's last line.
pub fn Intake.finish(take self) -> Ledger {
  claim before Ledger.finish(_, _) { Intake.end_turn returned _ }

  @end_turn()
  @ledger.finish(@line)
  @ledger
}
