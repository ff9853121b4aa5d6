import ./channels { BillId, Country, Scale }
import ./counts { Name }
import ./slip { Cents }
import ./status { Channel, Status }

// What a line of the log tells the ledger.
pub type Entry =
  | bag(Name)
  | recount(Name)
  | declared(Country, Cents)
  | poll
  | status(Status)
  | reset_requested
  | reset_confirmed
  | bill_id(Channel, BillId)
  | scale(Country, Scale)
  | unusable(reason: Text)
  | nothing
