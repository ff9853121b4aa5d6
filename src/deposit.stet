// Adds up credited notes. This is done once the whole log is read, since a host may ask what a
// channel is only after its first note.

part deposit_proofs

import ./channels { Channels, Country, Price, Unpriced }
import ./counts { Credit }
import ./status { Channel }

pub data Pile { price: Price, notes: Int }
pub data UnpricedPile { channel: Channel, reason: Unpriced, notes: Int }

// Both lists are sorted. Channels that have the same price share a pile.
pub data Deposit { piles: List<Pile>, unpriced: List<UnpricedPile> }

// Each country's total, in cents.
pub type Totals = Map<Country, i128>

pub spec fn cents_in(totals: Totals, country: Country) -> Int { totals.get(country) else 0 }

pub fn Deposit.is_empty(self) -> Bool { @piles.is_empty() and @unpriced.is_empty() }

pub fn Pile.cents(self) -> i128 { i128(@price.cents) * i128(@notes) }

// What one of the channel's notes adds to this country's total.
pub spec fn worth(channel: Channel, country: Country, channels: Channels) -> Int {
  if channels.value(channel) is :priced(price) and price.country == country {
    price.cents
  } else {
    0
  }
}

pub spec fn Deposit.total(self, country: Country) -> Int {
  @piles.sum(pile => if pile.price.country == country { pile.price.cents * pile.notes } else { 0 })
}

fn notes_by_channel(credits: [Credit]) -> Map<Channel, Int> {
  claim every channel: Channel {
    (result.get(channel) else 0) == credits.count(credit => credit.channel == channel)
  }

  claim every _, notes in result { notes > 0 }

  var tallies = Map<Channel, Int>()
  for credit in credits { tallies.increment(credit.channel) }
  tallies
}

pub spec fn Deposit.is_sum_of(self, credits: [Credit], channels: Channels) -> Bool {
  // Each country's total is the sum of its notes' prices.
  has_right_totals = every country: Country {
    @total(country) == credits.sum(credit => worth(credit.channel, country, channels))
  }

  // Each note is counted once, under its price or else under its channel.
  has_right_piles = every price: Price {
    @piles.sum(pile => if pile.price == price { pile.notes } else { 0 })
      == credits.count(credit => channels.value(credit.channel) == :priced(price))
  }

  has_right_unpriced = every channel: Channel {
    @unpriced.sum(pile => if pile.channel == channel { pile.notes } else { 0 })
      == if channels.value(channel) is :unpriced(_) {
        credits.count(credit => credit.channel == channel)
      } else {
        0
      }
  }

  has_right_totals and has_right_piles and has_right_unpriced
}

pub fn add_up(credits: [Credit], channels: Channels) -> Deposit {
  claim result.is_sum_of(credits, channels)
  claim result.unpriced.is_empty()
    == credits.all(credit => channels.value(credit.channel) is :priced(_))

  by_channel = notes_by_channel(credits)
  tallies = by_channel.entry_list()
  var by_price = Map<Price, Int>(), unpriced = List<UnpricedPile>()
  for at, tally in tallies {
    invariant every country: Country {
      by_price.entry_list().sum(entry => if entry.key.country == country {
        entry.key.cents * entry.value
      } else {
        0
      }) == tallies[..at].sum(done => worth(done.key, country, channels) * done.value)
    }

    invariant every price: Price {
      (by_price.get(price) else 0)
        == tallies[..at].sum(done => Int(channels.value(done.key) == :priced(price)) * done.value)
    }

    invariant every channel: Channel {
      unpriced.sum(pile => if pile.channel == channel { pile.notes } else { 0 })
        == if channels.value(channel) is :unpriced(_) {
          tallies[..at].sum(done => if done.key == channel { done.value } else { 0 })
        } else {
          0
        }
    }

    invariant unpriced.is_empty()
      == tallies[..at].all(done => channels.value(done.key) is :priced(_))

    match channels.value(tally.key) {
      :priced(price) => by_price.get_or_insert(price, 0) += tally.value
      :unpriced(reason) =>
        unpriced.push(UnpricedPile { channel: tally.key, reason, notes: tally.value })
    }
  }

  piles = by_price.map((price, notes) => Pile { price, notes })

  // The loop went channel by channel, and these steps restate its sums note by note.
  prove every country: Country {
    piles.sum(pile => if pile.price.country == country { pile.price.cents * pile.notes } else { 0 })
      == credits.sum(credit => worth(credit.channel, country, channels))
  } by {
    sum_by_channel(credits, by_channel, channel => worth(channel, country, channels))
  }

  prove every price: Price {
    piles.sum(pile => if pile.price == price { pile.notes } else { 0 })
      == credits.count(credit => channels.value(credit.channel) == :priced(price))
  } by {
    sum_by_channel(credits, by_channel, channel => Int(channels.value(channel) == :priced(price)))
    sum_of_one_key(by_price, price, notes => notes)
  }

  prove every channel: Channel {
    tallies.sum(done => if done.key == channel { done.value } else { 0 })
      == credits.count(credit => credit.channel == channel)
  } by {
    sum_of_one_key(by_channel, channel, notes => notes)
  }

  prove every credit in credits { by_channel.has(credit.channel) }
  prove every tally in tallies { credits.any(credit => credit.channel == tally.key) }

  Deposit {
    piles: piles.sorted_by(pile => (pile.price.country, pile.price.cents)),
    unpriced: unpriced.sorted_by(pile => pile.channel),
  }
}

// How many notes are in the country's total.
pub fn Deposit.notes_from(self, country: Country) -> Int {
  @piles.sum(pile => if pile.price.country == country { pile.notes } else { 0 })
}

// Different countries' notes are never added together.
pub fn Deposit.cents_by_country(self) -> Totals {
  claim every country: Country { (result.get(country) else 0) == @total(country) }

  var totals = Map<Country, i128>()
  for pile in @piles { totals.get_or_insert(pile.price.country, 0) += pile.cents() }
  totals
}
