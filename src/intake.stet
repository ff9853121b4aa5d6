// Takes a log's lines in order, and passes what each tells us on to the ledger.

import ./exchange { Address, Reader }
import ./frame { Checksum }
import ./ledger { Ledger }

pub data LineError { line: Int, message: LogLine }

pub type Intake { reader: Reader, ledger: Ledger, line: Int = 0 }

pub fn Intake.new(address: Address, checksum: Checksum) -> Intake {
  Intake { reader: Reader.new(address, checksum), ledger: Ledger.new() }
}

pub fn Intake.read(edit self, text: [u8]) {
  @line += 1
  line = @line
  entry = @reader.read(text) catch problem { fail LineError { line, message: problem.message } }
  @ledger.add(entry, line) catch refusal { fail LineError { line, message: refusal.message } }
}

// Call this after the log's last line.
pub fn Intake.finish(take self) -> Ledger {
  @ledger.finish(@line)
  @ledger
}
