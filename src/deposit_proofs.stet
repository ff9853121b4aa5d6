// Lemmas for adding up notes by their counts.

part of deposit

// A sum that leaves out all keys but one is that key's term.
proof fn sum_of_one_key<K: Key + Copy>(map: Map<K, Int>, key: K, term: fn(Int) -> Int) {
  claim map.entry_list().sum(entry => if entry.key == key { term(entry.value) } else { 0 })
    == if map.get(key) is some(value) { term(value) } else { 0 }
}

proof fn sum_of_one_channel(credits: [Credit], channel: Channel, weight: fn(Channel) -> Int) {
  claim credits.sum(credit => if credit.channel == channel { weight(credit.channel) } else { 0 })
    == weight(channel) * credits.count(credit => credit.channel == channel)
}

// Adding up each channel's count, times its weight, is the same as adding up note by note.
proof fn sum_by_channel(credits: [Credit], counts: Map<Channel, Int>, weight: fn(Channel) -> Int) {
  require every channel: Channel {
    (counts.get(channel) else 0) == credits.count(credit => credit.channel == channel)
  }

  claim counts.entry_list().sum(count => weight(count.key) * count.value)
    == credits.sum(credit => weight(credit.channel))

  prove every count in counts.entry_list() {
    weight(count.key) * count.value
      == credits.sum(credit => if credit.channel == count.key { weight(credit.channel) } else { 0 })
  } by {
    sum_of_one_channel(credits, count.key, weight)
  }

  sum_by_rows_or_columns(
    counts.entry_list(),
    credits,
    (count, credit) => if credit.channel == count.key { weight(credit.channel) } else { 0 },
    count => weight(count.key) * count.value,
    credit => weight(credit.channel),
  )
}
