// Compares what was counted with what was declared.

import ./channels { Country }
import ./deposit { Totals }
import ./slip { Slip }

// One country's figures, in cents.
pub data Balance { declared: i128 = 0, over: i128 = 0, short: i128 = 0 }

pub type Balances = Map<Country, Balance>

pub fn Balance.is_off(self) -> Bool { @over > 0 or @short > 0 }

fn compare(total: i128, declared: i128) -> Balance {
  Balance { declared, over: max(total - declared, 0), short: max(declared - total, 0) }
}

// Gives a balance for each country that's declared or has a total, if there's a slip.
pub fn of_count(totals: Totals, slip: Slip) -> Balances {
  var balances = Balances()
  if slip.is_empty() { return balances }
  for country, total in totals { balances[country] = compare(total, 0) }
  for country, declared in slip {
    balances[country] = compare(totals.get(country) else 0, declared)
  }

  balances
}
