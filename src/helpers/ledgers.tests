// Builds ledgers for tests.

import ../bus { Bus }
import ../channels { Channels }
import ../entry { Entry }
import ../frame { Checksum }
import ../intake { Intake }
import ../ledger { Ledger }
import ../status { Channel }
import ./prices { price_entries }
import ./wire { counter_address }

// Reads a log as the command does.
pub fn ledger_of_log(log: [Text], checksum: Checksum = :sum) -> Ledger {
  var intake = Intake.new(Bus { counter: counter_address, checksum })
  for line in log { intake.read(line) }
  intake.finish()
}

// Each entry is on a line of its own.
pub fn ledger_of_entries(entries: [Entry]) -> Ledger {
  var ledger = Ledger.new()
  for i, entry in entries { ledger.add(entry, i + 1) }
  ledger.finish(entries.size)
  ledger
}

pub fn with_prices(priced: [Channel]) -> Channels {
  ledger_of_entries(priced.flat_map(price_entries)).channels
}
