// Adds up credited notes. This is done once the whole log is read, since a host may ask what a
// channel is only after its first note.

import ./bags { Credit }
import ./channels { Channels, Country, Price, Unpriced }
import ./status { Channel }

pub data Pile { price: Price, notes: Int }
pub data UnpricedPile { channel: Channel, reason: Unpriced, notes: Int }

// Both lists are sorted. Channels that have the same price share a pile.
pub data Deposit { piles: List<Pile>, unpriced: List<UnpricedPile> }

pub fn Pile.cents(self) -> i128 { i128(@price.cents) * i128(@notes) }

pub fn add_up(credits: [Credit], channels: Channels) -> Deposit {
  var by_channel = Map<Channel, Int>()
  for credit in credits { by_channel.increment(credit.channel) }

  var by_price = Map<Price, Int>(), unpriced = List<UnpricedPile>()
  for channel, notes in by_channel {
    match channels.value(channel) {
      :priced(price) => by_price.get_or_insert(price, 0) += notes
      :unpriced(reason) => unpriced.push(UnpricedPile { channel, reason, notes })
    }
  }

  piles = by_price.map((price, notes) => Pile { price, notes })
  Deposit {
    piles: piles.sorted_by(pile => (pile.price.country, pile.price.cents)),
    unpriced: unpriced.sorted_by(pile => pile.channel),
  }
}

// Different countries' notes are never added together.
pub fn Deposit.cents_by_country(self) -> Map<Country, i128> {
  var totals = Map<Country, i128>()
  for pile in @piles { totals.get_or_insert(pile.price.country, 0) += pile.cents() }
  totals
}
