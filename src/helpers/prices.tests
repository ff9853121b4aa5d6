// What each channel's notes are worth, in every test that doesn't simulate a counter of its own.

import ../channels { BillId, Country, Scale }
import ../entry { Entry }
import ../status { Channel }

pub const eu: Country = ['E', 'U']
pub const gb: Country = ['G', 'B']
pub const us: Country = ['U', 'S']

pub const five: Channel = 1
pub const twenty: Channel = 2
pub const ten: Channel = 3
pub const fifty: Channel = 4
pub const hundred: Channel = 5
pub const one: Channel = 6
pub const five_euros: Channel = 7
pub const new_twenty: Channel = 8  // another issue of the same note
pub const unpriced: Channel = 9    // The counter never says what this is.

pub fn id_of(channel: Channel) -> BillId {
  match channel {
    prices.one => BillId { country: us, units: 1 }
    prices.five => BillId { country: us, units: 5 }
    prices.ten => BillId { country: us, units: 10 }
    prices.twenty | prices.new_twenty => BillId { country: us, units: 20 }
    prices.fifty => BillId { country: us, units: 50 }
    prices.hundred => BillId { country: us, units: 100 }
    prices.five_euros => BillId { country: eu, units: 5 }
    else => panic("that channel has no id")
  }
}

// The two answers that give the channel its price.
pub fn price_entries(channel: Channel) -> List<Entry> {
  id = id_of(channel)
  [:bill_id(channel, id), :scale(id.country, Scale { factor: 100, places: 2 })]
}
