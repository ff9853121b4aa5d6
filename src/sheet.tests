import ./helpers/events { stacked }
import ./helpers/ledgers { with_prices }
import ./helpers/prices { eu, five, five_euros, gb, twenty, unpriced, us }

fn rows_for(bags: Bags) -> List<Row> {
  rows_of(statement.draw_up(bags, with_prices([five, twenty, five_euros])), bags)
}

fn stack(edit bags: Bags, notes: [u8]) { bags.apply_all(notes.map(stacked), 1) }

test "a bag has a row for each country with a total or a declared amount, alphabetically" {
  var bags = Bags.new()
  bags.open("a", 1)
  bags.declare(us, 3000)
  bags.declare(gb, 0)
  stack(edit bags, [twenty, five_euros, unpriced, five])
  expect rows_for(bags) == [
    Row { bag: 1, country: eu, notes: 1, counted: 500, balance: Balance { over: 500 } },
    Row { bag: 1, country: gb, balance: Balance {} },
    Row {
      bag: 1,
      country: us,
      notes: 2,
      counted: 2500,
      balance: Balance { declared: 3000, short: 500 },
    },
  ]
}

test "a bag with no country gets one row, and so does what's outside any bag if it's in doubt" {
  is_in_doubt = each(false, true)
  notes: [u8] = if is_in_doubt { [unpriced] } else { [] }
  bags_with_rows: [Int] = if is_in_doubt { [0, 1] } else { [1] }
  var bags = Bags.new()
  stack(edit bags, notes)
  bags.open("a", 1)
  stack(edit bags, notes)
  expect rows_for(bags) == bags_with_rows.map(bag => Row { bag, country: none })
}

test "a recounted bag has rows only where its last count is" {
  var bags = Bags.new()
  stack(edit bags, [five])
  bags.open("a", 1)
  stack(edit bags, [five_euros])
  bags.open("b", 2)
  bags.open_again("a", 3)
  stack(edit bags, [twenty, twenty])
  expect rows_for(bags) == [
    Row { bag: 0, country: us, notes: 1, counted: 500 },
    Row { bag: 2, country: none },
    Row { bag: 3, country: us, notes: 2, counted: 4000 },
  ]
}
