// Learns what each channel's notes are worth. That takes two answers from the device: the channel's
// bill id, and the scale of the id's country.

import ./status { Channel }

// Two letters, such as US or EU.
pub type Country = [u8; 2]

// "US0020A" is 20 of the US's units. The last letter names an issue, and doesn't affect the value.
pub data BillId { country: Country, units: Int where 1 <= it <= 9999 }

// A unit is worth `factor`, with the decimal point moved left by `places`.
pub data Scale { factor: u16 where it > 0, places: u8 }

pub data Price { country: Country, cents: Int where it > 0 }

pub table Unpriced   | message: Str {
  no_id              | "the device never said what this channel is"
  conflicting_ids    | "the device gave this channel different values"
  no_scale           | "the device never gave its country's scaling factor"
  conflicting_scales | "the device gave its country different scaling factors"
  not_whole_cents    | "its value isn't a whole number of cents"
}

pub type Value = priced(Price) | unpriced(Unpriced)

spec fn is_country(bytes: [u8]) -> Bool {
  bytes.size == 2 and every byte in bytes { 'A' <= byte <= 'Z' }
}

pub fn decode_country(bytes: [u8]) -> Country? {
  claim (result is not none) == is_country(bytes)
  claim if result is some(country) { country[..] == bytes }

  [first, second] = bytes else return none
  if first is 'A'..='Z' and second is 'A'..='Z' { [first, second] } else { none }
}

// Returns none for a channel that isn't in use, which devices fill with dots, spaces or zeros.
pub fn decode_id(payload: [u8]) -> BillId? {
  claim (result is not none)
    == (payload.size == 7
      and is_country(payload[..2])
      and payload[2..6].all(byte => '0' <= byte <= '9')
      and payload[2..6].any(byte => byte != '0'))
  claim if result is some(id) {
    id.country[..] == payload[..2]
      and id.units
        == 1000 * (payload[2] - '0')
          + 100 * (payload[3] - '0')
          + 10 * (payload[4] - '0')
          + (payload[5] - '0')
  }

  if payload.size != 7 { return none }
  units = try payload[2..6].parse_digits(10)
  if not 1 <= units <= 9999 { return none }
  BillId { country: try decode_country(payload[..2]), units }
}

// Returns none for a country that the device doesn't know, for which it sends zeros.
pub fn decode_scale(payload: [u8]) -> Scale? {
  claim (result is not none) == (payload.size == 3 and (payload[0] > 0 or payload[1] > 0))
  claim if result is some(scale) {
    scale.factor == payload[0] + 256 * payload[1] and scale.places == payload[2]
  }

  if payload.size != 3 { return none }
  factor = try payload.le16(0)
  if factor == 0 { return none }
  Scale { factor, places: payload[2] }
}

spec fn ten_to(power: Int) -> Int {
  claim result >= 1

  if power <= 0 { 1 } else { 10 * ten_to(power - 1) }
}

// A number that doesn't end in 0 stays inexact, however far the point has still to move.
proof fn stays_inexact(number: Int, moved: Int, places: Int, whole: Int) {
  require 0 <= moved < places, number % 10 != 0
  claim whole * ten_to(places) != number * ten_to(moved)

  if moved > 0 { stays_inexact(number, moved - 1, places - 1, whole) }
}

// Whether a note with this id is worth exactly this many cents.
spec fn is_worth(id: BillId, scale: Scale, cents: Int) -> Bool {
  cents * ten_to(scale.places) == id.units * scale.factor * 100
}

// Returns none if the value would have to be rounded.
fn whole_cents(id: BillId, scale: Scale) -> Int? {
  claim if result is some(cents) { cents > 0 and is_worth(id, scale, cents) }
  claim if result is none {
    every cents: Int { not is_worth(id, scale, cents) }
  }

  var cents = id.units * Int(scale.factor) * 100
  for moved in 0..Int(scale.places) {
    invariant cents > 0 and cents * ten_to(moved) == id.units * scale.factor * 100

    if cents % 10 != 0 {
      prove every whole: Int { not is_worth(id, scale, whole) } by {
        stays_inexact(cents, moved, scale.places, whole)
      }

      return none
    }

    cents /= 10
  }

  cents
}

// Every different answer is kept. A log doesn't show when a meaning changed, so two answers that
// disagree leave the value unknown.
pub type Channels {
  ids: Map<Channel, Set<BillId>> = Map(),
  scales: Map<Country, Set<Scale>> = Map(),
}

pub spec fn Channels.has_id(self, channel: Channel, id: BillId) -> Bool {
  @ids.get(channel) is some(ids) and ids.has(id)
}

pub spec fn Channels.has_scale(self, country: Country, scale: Scale) -> Bool {
  @scales.get(country) is some(scales) and scales.has(scale)
}

pub fn Channels.new() -> Channels {
  claim result.ids.is_empty() and result.scales.is_empty()

  Channels {}
}

pub fn Channels.learn_id(edit self, channel: Channel, id: BillId) {
  claim every each: Channel {
    every answer: BillId {
      @has_id(each, answer)
        == ((old self).has_id(each, answer) or (each == channel and answer == id))
    }
  }

  claim identical(@scales, old @scales)

  _ = @ids.get_or_insert(channel, Set()).add(id)
}

pub fn Channels.learn_scale(edit self, country: Country, scale: Scale) {
  claim every each: Country {
    every answer: Scale {
      @has_scale(each, answer)
        == ((old self).has_scale(each, answer) or (each == country and answer == scale))
    }
  }

  claim identical(@ids, old @ids)

  _ = @scales.get_or_insert(country, Set()).add(scale)
}

// Whether the device gave one id for the channel and one scale for its country, and these come to
// this price.
pub spec fn Channels.has_price(self, channel: Channel, price: Price) -> Bool {
  any id: BillId {
    any scale: Scale {
      (every answer: BillId { @has_id(channel, answer) == (answer == id) })
        and (every answer: Scale { @has_scale(id.country, answer) == (answer == scale) })
        and id.country == price.country
        and is_worth(id, scale, price.cents)
    }
  }
}

pub fn Channels.value(self, channel: Channel) -> Value {
  // A note has a price exactly if every answer about its channel and its country gives it that one.
  claim every price: Price {
    (result is :priced(found) and found == price) == @has_price(channel, price)
  }

  ids = @ids.get(channel) else return :unpriced(:no_id)
  [id] = ids.keys() else return :unpriced(:conflicting_ids)
  scales = @scales.get(id.country) else return :unpriced(:no_scale)
  [scale] = scales.keys() else return :unpriced(:conflicting_scales)
  cents = whole_cents(id, scale) else return :unpriced(:not_whole_cents)
  :priced(Price { country: id.country, cents })
}
