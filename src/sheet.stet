// Picks out the statement's figures for the spreadsheet, in a row for each bag and country.

part sheet_proofs

import ./balance { Balance, Balances }
import ./bags { Bags }
import ./channels { Channels, Country }
import ./deposit { cents_in }
import ./slip { Slip }
import ./statement { Section, Statement, stands, sum_standing }

pub data Row {
  bag: Size,          // a position in the list of bags
  country: Country?,  // It's none if the bag has no total and no slip.
  notes: Int = 0,
  counted: i128 = 0,
  balance: Balance? = none,  // It's none if the bag has no slip.
}

fn rows_of_count(bag: Size, section: Section, slip: Slip) -> List<Row> {
  claim every row in result { row.bag == bag and row.has_figures_of(section, slip) }
  claim every country: Country {
    column_sum(result, country) == section.deposit.total(country)
  }

  claim every country: Country {
    if slip.has(country) or section.deposit.total(country) != 0 {
      result.any(row => row.country == country)
    }
  }

  totals = section.deposit.cents_by_country()

  // The section has no balances to take the countries from if the log declares nothing.
  balances = balance.of_count(totals, slip)
  entries = balances.entry_list().sorted_by(entry => entry.key)
  prove every entry in entries {
    entry.value.is_true_of(entry.key, section.deposit.total(entry.key), slip)
  } by {
    prove balances.get(entry.key) == entry.value
    prove identical(balance.row(balances, entry.key), entry.value)
  }

  prove every country, _ in slip { entries.any(entry => entry.key == country) }

  rows = entries.map(entry => Row {
    bag,
    country: entry.key,
    notes: section.deposit.notes_from(entry.key),
    counted: totals.get(entry.key) else 0,
    balance: if slip.is_empty() { none } else { entry.value },
  })

  prove every row in rows { row.bag == bag and row.has_figures_of(section, slip) }
  prove every country, _ in slip { rows.any(row => row.country == country) }

  // A country has at most one row, and has one if it has a total.
  prove every country: Country { column_sum(rows, country) == cents_in(totals, country) } by {
    sum_of_one_country(balances, country, cents_in(totals, country))
    permutation_sum(entries, balances.entry_list(), entry => if entry.key == country {
      cents_in(totals, country)
    } else {
      0
    })
  }

  rows
}

pub fn rows_of(figures: Statement, bags: Bags) -> List<Row> {
  require figures.bags.size == bags.all.size

  // No row is of a count that was replaced, or has a figure that isn't its count's.
  claim every row in result { row.is_true_of(figures, bags) }

  // No bag or doubt is left out, and nor is anything that was declared or counted.
  claim every at in 0..bags.all.size { has_rows_for(at, result, figures, bags) }

  claim every country: Country {
    column_sum(result, country)
      == sum_standing(figures.bags, bags, section => section.deposit.total(country))
  }

  var rows = List<Row>()
  for at, bag in bags.all {
    invariant every done in 0..at { has_rows_for(done, rows, figures, bags) }

    if not bag.stands() { continue }
    section = figures.bags[at]
    own = rows_of_count(at, section, bag.slip)
    if own.is_empty() and (bag.name is not none or section.is_in_doubt) {
      rows.push(Row { bag: at, country: none })
    }

    rows.append(own)
  }

  rows
}
