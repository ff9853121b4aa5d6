// Compares a recount with its bag's earlier counts.

import ./channels { Country }
import ./deposit { Totals, cents_in }

// What a bag's counts have found so far.
pub data History { highest: Totals = Map(), last: Totals = Map() }

pub fn History.add(edit self, totals: Totals) {
  claim every country: Country {
    highest = cents_in(old @highest, country)
    if highest >= 0 {
      cents_in(@highest, country) == max(highest, cents_in(totals, country))
    }
  }

  claim identical(@last, totals)

  for country, total in totals { @highest[country] = max(@highest.get(country) else 0, total) }
  @last = totals
}

// How far each of the next count's totals is below the highest, unless the last count agrees with
// it. Countries with no shortfall are left out.
pub fn History.shortfalls(self, totals: Totals) -> Totals {
  claim every country: Country {
    (total, highest) = (cents_in(totals, country), cents_in(@highest, country))
    if total >= 0 {
      result.has(country) == (total < highest and total != cents_in(@last, country))
        and (not result.has(country) or cents_in(result, country) == highest - total)
    }
  }

  var shortfalls = Totals()
  for country, highest in @highest {
    total = totals.get(country) else 0
    if total < highest and total != (@last.get(country) else 0) {
      shortfalls[country] = highest - total
    }
  }

  shortfalls
}
