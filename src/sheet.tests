import ./helpers/events { stacked }
import ./helpers/ledgers { with_prices }
import ./helpers/prices { eu, five, five_euros, gb, twenty, unpriced, us }

fn rows_for(counts: Counts) -> List<Row> {
  rows_of(statement.draw_up(counts, with_prices([five, twenty, five_euros])), counts)
}

fn stack(edit counts: Counts, notes: [u8]) { counts.apply_all(notes.map(stacked), 1) }

test "a bag has a row for each country with a total or a declared amount, alphabetically" {
  var counts = Counts.new()
  counts.open_bag("a", 1)
  counts.declare(us, 3000)
  counts.declare(gb, 0)
  stack(edit counts, [twenty, five_euros, unpriced, five])
  doubted = Row { count_id: 1, country: none, is_in_doubt: true }
  expect rows_for(counts) == [
    Row { ..doubted, country: eu, notes: 1, counted: 500, balance: Balance { over: 500 } },
    Row { ..doubted, country: gb, balance: Balance {} },
    Row {
      ..doubted,
      country: us,
      notes: 2,
      counted: 2500,
      balance: Balance { declared: 3000, short: 500 },
    },
  ]
}

test "a bag with no country gets one row, and so does what's outside any bag if it's in doubt" {
  is_in_doubt = each(false, true)
  notes: [u8] = if is_in_doubt { [unpriced] } else { [] }
  counts_with_rows: [Int] = if is_in_doubt { [0, 1] } else { [1] }
  var counts = Counts.new()
  stack(edit counts, notes)
  counts.open_bag("a", 1)
  stack(edit counts, notes)
  expect rows_for(counts)
    == counts_with_rows.map(count_id => Row { count_id, country: none, is_in_doubt })
}

test "a recounted bag has rows only where its last count is" {
  var counts = Counts.new()
  stack(edit counts, [five])
  counts.open_bag("a", 1)
  stack(edit counts, [five_euros])
  counts.open_bag("b", 2)
  counts.open_recount("a", 3)
  stack(edit counts, [twenty, twenty])
  expect rows_for(counts) == [
    Row { count_id: 0, country: us, notes: 1, counted: 500 },
    Row { count_id: 2, country: none },
    // The first count found euros.
    Row { count_id: 3, country: us, notes: 2, counted: 4000, is_in_doubt: true },
  ]
}
