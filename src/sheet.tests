import ./channels { BillId, Channels, Scale }
import ./status { Event }

const eu: Country = ['E', 'U']
const gb: Country = ['G', 'B']
const us: Country = ['U', 'S']

// Channel 1 is US 20, 2 is US 5 and 3 is EU 10, and the rest have no price.
fn rows_for(bags: Bags) -> List<Row> {
  var known = Channels.new()
  for country in [us, eu] { known.learn_scale(country, Scale { factor: 100, places: 2 }) }
  for i, (country, units) in [(us, 20), (us, 5), (eu, 10)] {
    known.learn_id(u8(i + 1), BillId { country, units })
  }

  rows_of(statement.draw_up(bags, known), bags)
}

fn stack(edit bags: Bags, notes: [u8]) {
  bags.apply_all(notes.map(channel => Event { channel, code: 0 }), 1)
}

test "a bag has a row for each country with a total or a declared amount, alphabetically" {
  var bags = Bags.new()
  bags.open("a", 1)
  bags.declare(us, 3000)
  bags.declare(gb, 0)
  stack(edit bags, [1, 3, 9, 2])
  expect rows_for(bags) == [
    Row { bag: 1, country: eu, notes: 1, counted: 1000, balance: Balance { over: 1000 } },
    Row { bag: 1, country: gb, balance: Balance {} },
    Row {
      bag: 1,
      country: us,
      notes: 2,
      counted: 2500,
      balance: Balance { declared: 3000, short: 500 },
    },
  ]
}

test "a bag with no country gets one row, and so does what's outside any bag if it's in doubt" {
  (notes, bags_with_rows) = each((List<u8>(), [1][..]), ([9], [0, 1]))
  var bags = Bags.new()
  stack(edit bags, notes)
  bags.open("a", 1)
  stack(edit bags, notes)
  expect rows_for(bags) == bags_with_rows.map(bag => Row { bag, country: none })
}

test "a recounted bag has rows only where its last count is" {
  var bags = Bags.new()
  stack(edit bags, [2])
  bags.open("a", 1)
  stack(edit bags, [3])
  bags.open("b", 2)
  bags.open_again("a", 3)
  stack(edit bags, [1, 1])
  expect rows_for(bags) == [
    Row { bag: 0, country: us, notes: 1, counted: 500 },
    Row { bag: 2, country: none },
    Row { bag: 3, country: us, notes: 2, counted: 4000 },
  ]
}
