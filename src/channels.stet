// Learns what each channel's notes are worth. That takes two answers from the device: the channel's
// bill id, and the scale of the id's country.

import ./status { Channel }

// Two letters, such as US or EU.
pub type Country = [u8; 2]

// "US0020A" is 20 of the US's units. The last letter names an issue, and doesn't affect the value.
pub data BillId { country: Country, units: Int where 1 <= it <= 9999 }

// A unit is worth `factor`, with the decimal point moved left by `places`.
pub data Scale { factor: u16 where it > 0, places: u8 }

pub data Price { country: Country, cents: Int where it > 0 }

pub table Unpriced   | message: Str {
  no_id              | "the device never said what this channel is"
  conflicting_ids    | "the device gave this channel different values"
  no_scale           | "the device never gave its country's scaling factor"
  conflicting_scales | "the device gave its country different scaling factors"
  not_whole_cents    | "its value isn't a whole number of cents"
}

pub type Value = priced(Price) | unpriced(Unpriced)

pub fn decode_country(bytes: [u8]) -> Country? {
  [first, second] = bytes else return none
  if first is 'A'..='Z' and second is 'A'..='Z' { [first, second] } else { none }
}

// Returns none for a channel that isn't in use, which devices fill with dots, spaces or zeros.
pub fn decode_id(payload: [u8]) -> BillId? {
  if payload.size != 7 { return none }
  units = try payload[2..6].parse_digits(10)
  if not 1 <= units <= 9999 { return none }
  BillId { country: try decode_country(payload[..2]), units }
}

// Returns none for a country that the device doesn't know, for which it sends zeros.
pub fn decode_scale(payload: [u8]) -> Scale? {
  if payload.size != 3 { return none }
  factor = try payload.le16(0)
  if factor == 0 { return none }
  Scale { factor, places: payload[2] }
}

spec fn ten_to(power: Int) -> Int {
  claim result >= 1

  if power <= 0 { 1 } else { 10 * ten_to(power - 1) }
}

// Returns none if the value would have to be rounded.
fn whole_cents(id: BillId, scale: Scale) -> Int? {
  claim if result is some(cents) {
    cents > 0 and cents * ten_to(scale.places) == id.units * scale.factor * 100
  }

  var cents = id.units * Int(scale.factor) * 100
  for moved in 0..Int(scale.places) {
    invariant cents > 0 and cents * ten_to(moved) == id.units * scale.factor * 100

    if cents % 10 != 0 { return none }
    cents /= 10
  }

  cents
}

// Every different answer is kept. A log doesn't show when a meaning changed, so two answers that
// disagree leave the value unknown.
pub type Channels {
  ids: Map<Channel, Set<BillId>> = Map(),
  scales: Map<Country, Set<Scale>> = Map(),
}

pub fn Channels.new() -> Channels { Channels {} }

pub fn Channels.learn_id(edit self, channel: Channel, id: BillId) {
  _ = @ids.get_or_insert(channel, Set()).add(id)
}

pub fn Channels.learn_scale(edit self, country: Country, scale: Scale) {
  _ = @scales.get_or_insert(country, Set()).add(scale)
}

pub fn Channels.value(self, channel: Channel) -> Value {
  // A price is exactly what every answer about the channel and its country says.
  claim if result is :priced(price) {
    @ids.get(channel) is some(ids)
      and @scales.get(price.country) is some(scales)
      and ids.size > 0
      and scales.size > 0
      and every id in ids {
        id.country == price.country and every scale in scales {
          price.cents * ten_to(scale.places) == id.units * scale.factor * 100
        }
      }
  }

  ids = @ids.get(channel) else return :unpriced(:no_id)
  [id] = ids.keys() else return :unpriced(:conflicting_ids)
  scales = @scales.get(id.country) else return :unpriced(:no_scale)
  [scale] = scales.keys() else return :unpriced(:conflicting_scales)
  cents = whole_cents(id, scale) else return :unpriced(:not_whole_cents)
  :priced(Price { country: id.country, cents })
}
