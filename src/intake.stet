// Takes a log's lines in order, and passes what they tell us on to the ledger.

import ./bus { Bus }
import ./entry { Entry }
import ./exchange { Reader }
import ./ledger { Ledger }

pub data LineError { line: Int, message: LogLine }

pub type Intake { bus: Bus, reader: Reader, ledger: Ledger, line: Int = 0 }

pub fn Intake.new(bus: Bus) -> Intake { Intake { bus, reader: Reader.new(), ledger: Ledger.new() } }

fn Intake.pass_on(edit self, entries: [(Int, Entry)]) {
  // The ledger gets each entry, once and in order.
  claim before Ledger.add(_, entry, line) { entries.get(Ledger.add.calls.size) == (line, entry) }
  claim if succeeds { Ledger.add.calls.size == entries.size }

  for (line, entry) in entries {
    @ledger.add(entry, line) catch refusal { fail LineError { line, message: refusal.message } }
  }
}

pub fn Intake.read(edit self, text: [u8]) {
  // The line is read once, and the reader gets it with its number unless it's passed over.
  claim Bus.read.calls.size == 1
  claim before Bus.read(bus, given) { bus == old @bus and given == text }
  claim before Reader.read(_, number, line) {
    number == old @line + 1 and last Bus.read returned found and found == line
  }

  claim if succeeds {
    every Bus.read returned found { Reader.read.calls.size == Int(found is not none) }
  }

  // Only the reader ends a turn, and the ledger gets just what it returns.
  claim if succeeds {
    Reader.end_turn.calls.size == Int(text.trim().starts_with(">"))
      and Intake.pass_on.calls.size == Reader.read.calls.size
  }

  claim before Intake.pass_on(_, given) {
    if Reader.read called {
      last Reader.read returned entries and given == entries
    } else {
      last Reader.end_turn returned entries and given == entries
    }
  }

  claim @bus == old @bus

  @line += 1
  found = @bus.read(text) catch problem {
    // If the ledger refuses an earlier line, that's the one to report.
    @pass_on(@reader.end_turn())
    fail LineError { line: @line, message: problem.message }
  }

  if found is some(line) { @pass_on(@reader.read(@line, line)) }
}

// Call this after the log's last line.
pub fn Intake.finish(take self) -> Ledger {
  claim before Intake.pass_on(_, given) {
    last Reader.end_turn returned entries and given == entries
  }

  claim before Ledger.finish(_, _) { Intake.pass_on returned _ }
  claim Reader.end_turn.calls.size == 1 and Intake.pass_on.calls.size == 1

  @pass_on(@reader.end_turn())
  @ledger.finish(@line)
  @ledger
}
