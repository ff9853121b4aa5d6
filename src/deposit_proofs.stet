// Lemmas for adding up notes channel by channel.

part of deposit

// A sum that leaves out all keys but one is that key's term.
pub proof fn sum_of_one_key<K: Key + Copy, V>(map: Map<K, V>, key: K, term: fn(V) -> Int) {
  claim map.entry_list().sum(entry => if entry.key == key { term(entry.value) } else { 0 })
    == if map.get(key) is some(value) { term(value) } else { 0 }
}

proof fn sum_of_one_channel(credits: [Credit], channel: Channel, weight: fn(Channel) -> Int) {
  claim credits.sum(credit => if credit.channel == channel { weight(credit.channel) } else { 0 })
    == weight(channel) * credits.count(credit => credit.channel == channel)
}

// Adding up each channel's number of notes, times its weight, is the same as adding up note by
// note.
proof fn sum_by_channel(credits: [Credit], tallies: Map<Channel, Int>, weight: fn(Channel) -> Int) {
  require every channel: Channel {
    (tallies.get(channel) else 0) == credits.count(credit => credit.channel == channel)
  }

  claim tallies.entry_list().sum(tally => weight(tally.key) * tally.value)
    == credits.sum(credit => weight(credit.channel))

  prove every tally in tallies.entry_list() {
    weight(tally.key) * tally.value
      == credits.sum(credit => if credit.channel == tally.key { weight(credit.channel) } else { 0 })
  } by {
    sum_of_one_channel(credits, tally.key, weight)
  }

  sum_by_rows_or_columns(
    tallies.entry_list(),
    credits,
    (tally, credit) => if credit.channel == tally.key { weight(credit.channel) } else { 0 },
    tally => weight(tally.key) * tally.value,
    credit => weight(credit.channel),
  )
}
