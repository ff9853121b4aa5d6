// Picks out the statement's figures for the spreadsheet, in a row for each bag and country.

part sheet_proofs

import ./balance { Balance }
import ./channels { Channels, Country }
import ./counts { CountId, Counts }
import ./deposit { cents_in }
import ./slip { Slip }
import ./statement { Section, Statement, stands, sum_standing }

pub data Row {
  count_id: CountId,
  country: Country?,  // It's none if the count has no total and no slip.
  notes: Int = 0,
  counted: i128 = 0,
  balance: Balance? = none,  // It's none if the count has no slip.
  is_in_doubt: Bool = false,
}

fn rows_of_count(count_id: CountId, section: Section, slip: Slip) -> List<Row> {
  proved require section.is_balanced_against(slip)
  claim every row in result {
    row.count_id == count_id and row.has_figures_of(section, slip)
  }

  claim every country: Country {
    column_sum(result, country) == section.deposit.total(country)
  }

  claim every country: Country {
    if slip.has(country) or section.deposit.total(country) != 0 {
      result.any(row => row.country == country)
    }
  }

  totals = section.deposit.cents_by_country()
  balances = section.balances
  entries = balances.entry_list().sorted_by(entry => entry.key)
  prove every entry in entries {
    entry.value.is_true_of(entry.key, section.deposit.total(entry.key), slip)
  } by {
    prove balances.get(entry.key) == entry.value
    prove identical(balance.row(balances, entry.key), entry.value)
  }

  prove every country, _ in slip { entries.any(entry => entry.key == country) }

  rows = entries.map(entry => Row {
    count_id,
    country: entry.key,
    notes: section.deposit.notes_from(entry.key),
    counted: totals.get(entry.key) else 0,
    balance: if slip.is_empty() { none } else { entry.value },
    is_in_doubt: section.is_in_doubt,
  })

  prove every row in rows {
    row.count_id == count_id and row.has_figures_of(section, slip)
  }

  prove every country, _ in slip { rows.any(row => row.country == country) }

  // A country has at most one row, and has one if it has a total.
  prove every country: Country { column_sum(rows, country) == cents_in(totals, country) } by {
    deposit.sum_of_one_key(balances, country, _ => cents_in(totals, country))
    permutation_sum(entries, balances.entry_list(), entry => if entry.key == country {
      cents_in(totals, country)
    } else {
      0
    })
  }

  rows
}

pub fn rows_of(figures: Statement, counts: Counts) -> List<Row> {
  proved require figures.sections.size == counts.all.size
  proved require every count_id, section in figures.sections {
    section.is_balanced_against(counts.all[count_id].slip)
  }

  // No row is of a count that was replaced, or has a figure that isn't its count's.
  claim every row in result { row.is_true_of(figures, counts) }

  // No bag or doubt is left out, and nor is anything that was declared or counted.
  claim every at in 0..counts.all.size { has_rows_for(at, result, figures, counts) }

  claim every country: Country {
    column_sum(result, country)
      == sum_standing(figures.sections, counts, section => section.deposit.total(country))
  }

  var rows = List<Row>()
  for at, count in counts.all {
    invariant every done in 0..at { has_rows_for(done, rows, figures, counts) }

    if not count.stands() { continue }
    section = figures.sections[at]
    own = rows_of_count(at, section, count.slip)
    if own.is_empty() and (not count.is_outside_any_bag() or section.is_in_doubt) {
      rows.push(Row { count_id: at, country: none, is_in_doubt: section.is_in_doubt })
    }

    rows.append(own)
  }

  rows
}
