// Compares what was counted with what was declared.

import ./channels { Country }
import ./deposit { Totals, cents_in }
import ./slip { Slip }

// One country's figures, in cents.
pub data Balance { declared: i128 = 0, over: i128 = 0, short: i128 = 0, undeclared: i128 = 0 }

pub type Balances = Map<Country, Balance>

pub fn Balance.is_off(self) -> Bool { @over > 0 or @short > 0 }

// A country with no row has only zeros.
pub spec fn row(balances: Balances, country: Country) -> Balance {
  balances.get(country) else Balance {}
}

// Whether these are the country's figures for a count with this total and this slip.
pub spec fn Balance.is_true_of(self, country: Country, total: Int, slip: Slip) -> Bool {
  @declared == (slip.get(country) else 0)
    and if slip.is_empty() {
      @over == 0 and @short == 0 and @undeclared == total
    } else {
      @over == max(total - @declared, 0)
        and @short == max(@declared - total, 0)
        and @undeclared == 0
    }
}

fn compare(total: i128, declared: i128) -> Balance {
  Balance { declared, over: max(total - declared, 0), short: max(declared - total, 0) }
}

// Gives a balance for each country that's declared or has a total. With no slip, all of the
// money is undeclared.
pub fn of_count(totals: Totals, slip: Slip) -> Balances {
  claim every country: Country {
    row(result, country).is_true_of(country, cents_in(totals, country), slip)
      and result.has(country) == (totals.has(country) or slip.has(country))
  }

  var balances = Balances()
  for country, total in totals {
    balances[country] = if slip.is_empty() {
      Balance { undeclared: total }
    } else {
      compare(total, 0)
    }
  }

  for country, declared in slip {
    balances[country] = compare(totals.get(country) else 0, declared)
  }

  balances
}

// Over and short are added up apart, so that one till's never cancels another's.
pub fn add(edit sums: Balances, more: Balances) {
  claim every country: Country {
    (sum, before, added) = (row(sums, country), row(old sums, country), row(more, country))
    sum.declared == before.declared + added.declared
      and sum.over == before.over + added.over
      and sum.short == before.short + added.short
      and sum.undeclared == before.undeclared + added.undeclared
  }

  for country, figures in more {
    edit sum = sums.get_or_insert(country, Balance {})
    sum.declared += figures.declared
    sum.over += figures.over
    sum.short += figures.short
    sum.undeclared += figures.undeclared
  }
}
