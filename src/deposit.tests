import ./channels { BillId, Scale }

const us: Country = ['U', 'S']
const eu: Country = ['E', 'U']

// Channels 1 and 3 are both US 20, 2 is US 5, and 4 is EU 10.
fn deposit_of(notes: [Channel]) -> Deposit {
  var known = Channels.new()
  for country in [us, eu] { known.learn_scale(country, Scale { factor: 100, places: 2 }) }
  for i, (country, units) in [(us, 20), (us, 5), (us, 20), (eu, 10)] {
    known.learn_id(u8(i + 1), BillId { country, units })
  }

  add_up(notes.map(channel => Credit { bag: 0, channel }), known)
}

test "notes are piled by price, in order" {
  deposit = deposit_of([9, 1, 2, 3, 4, 5, 9])
  expect deposit.piles.map(pile => (pile.price.country, pile.price.cents, pile.notes))
    == [(eu, 1000, 1), (us, 500, 1), (us, 2000, 2)]
  expect deposit.unpriced.map(pile => (pile.channel, pile.notes)) == [(5, 1), (9, 2)]
}

type FewChannels = u8 where 1 <= it <= 5

test "each note is in its own country's total, or else unpriced" (notes: List<FewChannels>) {
  deposit = deposit_of(notes.map(channel => Channel(channel)))
  totals = deposit.cents_by_country()
  expect (totals.get(us) else 0)
    == 2000 * notes.count(channel => channel is 1 | 3) + 500 * notes.count(channel => channel == 2)
  expect (totals.get(eu) else 0) == 1000 * notes.count(channel => channel == 4)
  expect deposit.unpriced.sum(pile => pile.notes) == notes.count(channel => channel == 5)
}
