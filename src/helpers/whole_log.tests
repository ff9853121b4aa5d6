// Reads a log for tests, as the command does.

import ../frame { Checksum }
import ../intake { Intake }
import ../ledger { Ledger }
import ./wire { counter_address }

pub fn ledger_of(log: [Text], checksum: Checksum = :sum) -> Ledger {
  var intake = Intake.new(counter_address, checksum)
  for line in log { intake.read(line) }
  intake.finish()
}
