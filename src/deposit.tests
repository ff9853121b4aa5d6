import ./helpers/ledgers { with_prices }
import ./helpers/prices { eu, five, five_euros, new_twenty, ten, twenty, unpriced, us }

fn deposit_of(notes: [Channel]) -> Deposit {
  known = with_prices([five, twenty, new_twenty, five_euros])
  add_up(notes.map(channel => Credit { count_id: 0, channel }), known)
}

test "notes are piled by price, in order" {
  deposit = deposit_of([unpriced, twenty, five, new_twenty, five_euros, ten, unpriced])
  expect deposit.piles.map(pile => (pile.price.country, pile.price.cents, pile.notes))
    == [(eu, 500, 1), (us, 500, 1), (us, 2000, 2)]
  expect deposit.unpriced.map(pile => (pile.channel, pile.notes)) == [(ten, 1), (unpriced, 2)]
}

const few_channels: [Channel] = [five, twenty, new_twenty, five_euros, unpriced]

type Pick = Int where 0 <= it < 5

test "each note is in its own country's total, or else unpriced" (picks: List<Pick>) {
  notes = picks.map(pick => few_channels[pick])
  deposit = deposit_of(notes)
  totals = deposit.cents_by_country()
  twenties = notes.count(note => note == twenty or note == new_twenty)
  expect (totals.get(us) else 0) == 2000 * twenties + 500 * notes.count(note => note == five)
  expect (totals.get(eu) else 0) == 500 * notes.count(note => note == five_euros)
  expect deposit.unpriced.sum(pile => pile.notes) == notes.count(note => note == unpriced)
}
