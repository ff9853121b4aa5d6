// Picks out the statement's figures for the spreadsheet, in a row for each bag and country.

import ./balance { Balance }
import ./bags { Bags }
import ./channels { Country }
import ./slip { Slip }
import ./statement { Section, Statement }

pub data Row {
  bag: Size,          // a position in the list of bags
  country: Country?,  // It's none if the bag has no total and no slip.
  notes: Int = 0,
  counted: i128 = 0,
  balance: Balance? = none,  // It's none if the bag has no slip.
}

fn rows_of_count(bag: Size, section: Section, slip: Slip) -> List<Row> {
  totals = section.deposit.cents_by_country()

  // The section has no balances to take the countries from if the log declares nothing.
  balances = balance.of_count(totals, slip).entry_list().sorted_by(entry => entry.key)
  balances.map(entry => Row {
    bag,
    country: entry.key,
    notes: section.deposit.notes_from(entry.key),
    counted: totals.get(entry.key) else 0,
    balance: if slip.is_empty() { none } else { entry.value },
  })
}

pub fn rows_of(figures: Statement, bags: Bags) -> List<Row> {
  var rows = List<Row>()
  for at, bag in bags.all {
    if not bag.stands() { continue }
    own = rows_of_count(at, figures.bags[at], bag.slip)
    if own.is_empty() and bag.name is not none { rows.push(Row { bag: at, country: none }) }
    rows.append(own)
  }

  rows
}
