// Compares a recount with its bag's earlier counts.

import ./deposit { Totals }

// What a bag's counts have found so far.
pub data History { highest: Totals = Map(), last: Totals = Map() }

pub fn History.add(edit self, totals: Totals) {
  for country, total in totals { @highest[country] = max(@highest.get(country) else 0, total) }
  @last = totals
}

// How far each of the next count's totals is below the highest, unless the last count agrees with
// it. Countries with no shortfall are left out.
pub fn History.shortfalls(self, totals: Totals) -> Totals {
  var shortfalls = Totals()
  for country, highest in @highest {
    total = totals.get(country) else 0
    if total < highest and total != (@last.get(country) else 0) {
      shortfalls[country] = highest - total
    }
  }

  shortfalls
}
