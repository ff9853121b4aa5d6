// Says what the table's rows should be, for their claims.

part of sheet

spec fn Row.has_figures_of(self, section: Section, slip: Slip) -> Bool {
  if @is_in_doubt != section.is_in_doubt { return false }
  country =
    @country else return @notes == 0 and @counted == 0 and @balance is none and slip.size == 0
  piles = section.deposit.piles
  @notes == piles.sum(pile => if pile.price.country == country { pile.notes } else { 0 })
    and @counted == section.deposit.total(country)
    and match @balance {
      some(figures) => slip.size > 0 and figures.is_true_of(country, @counted, slip)
      none => slip.size == 0
    }
}

spec fn Row.is_true_of(self, figures: Statement, counts: Counts) -> Bool {
  stands(@count_id, counts)
    and @count_id < figures.sections.size
    and @has_figures_of(figures.sections[@count_id], counts.all[@count_id].slip)
}

// Whether the count, if it stands, has a row, and one for each country that's on its slip or has a
// total. What's outside any bag needs none but those, unless it's in doubt.
spec fn has_rows_for(count_id: Int, rows: [Row], figures: Statement, counts: Counts) -> Bool {
  if not stands(count_id, counts) { return true }
  count = counts.all[count_id]
  section = figures.sections.get(count_id) else return false
  needs_row = count.name is not none or section.is_in_doubt
  (not needs_row or rows.any(row => row.count_id == count_id)) and every country: Country {
    if count.slip.has(country) or section.deposit.total(country) != 0 {
      rows.any(row => row.count_id == count_id and row.country == country)
    }
  }
}

// What the spreadsheet gets by adding up the country's `counted` cells.
spec fn column_sum(rows: [Row], country: Country) -> Int {
  rows.sum(row => if row.country == country { row.counted } else { 0 })
}

// The spreadsheet's sum is the deposit, so no money is left out of it or is in it twice.
pub proof fn adds_up_to_whole_log(counts: Counts, channels: Channels, country: Country) {
  claim column_sum(rows_of(statement.draw_up(counts, channels), counts), country)
    == statement.draw_up(counts, channels).whole_log.deposit.total(country)
}

// Whether the row is over, short or in doubt.
spec fn Row.shows_trouble(self) -> Bool {
  @is_in_doubt or @balance is some(own) and (own.over > 0 or own.short > 0)
}

// The table shows every reason for a check, and raises no false alarm.
pub proof fn shows_when_check_is_due(counts: Counts, channels: Channels) {
  spec figures = statement.draw_up(counts, channels)
  claim rows_of(figures, counts).any(row => row.shows_trouble())
    == statement.is_check_due(counts, channels)

  rows = rows_of(figures, counts)
  prove every row in rows {
    if row.shows_trouble() { figures.sections[row.count_id].needs_check }
  }

  prove every count_id, section in figures.sections {
    if stands(count_id, counts) and section.needs_check { rows.any(row => row.shows_trouble()) }
  } by {
    if stands(count_id, counts) and section.needs_check {
      trouble_has_a_row(count_id, rows, figures, counts, channels)
    }
  }
}

proof fn trouble_has_a_row(
  count_id: Int,
  rows: [Row],
  figures: Statement,
  counts: Counts,
  channels: Channels,
) {
  require stands(count_id, counts), count_id < figures.sections.size

  spec section = figures.sections[count_id]

  require section.is_true_of(count_id, counts, channels), section.needs_check
  require has_rows_for(count_id, rows, figures, counts),
    every row in rows { row.is_true_of(figures, counts) }

  claim rows.any(row => row.shows_trouble())
}
