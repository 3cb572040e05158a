// Every value that has gone into a queue, with no clock, cache or depths. It's only for claims,
// which use it to say what an operation does to all five queues at once.

// A queue whose values are taken by a stream. The first `taken` of them have left.
pub spec data Channel { sent: List<Int> = [], taken: Int = 0 }

pub spec fn Channel.oldest(self) -> Int? { @sent.get(@taken) }

pub spec fn Channel.with_sent(self, value: Int) -> Channel {
  Channel { ..self, sent: @sent + [value] }
}

pub spec fn Channel.without_oldest(self) -> Channel { Channel { ..self, taken: @taken + 1 } }

// `image` is memory as it was before the run. The nth store writes the nth result to the nth
// address.
pub spec data Traffic {
  image: List<Int>,
  operands: Channel = Channel {},
  indexes: Channel = Channel {},
  replies: Channel = Channel {},
  addresses: List<Int> = [],
  results: List<Int> = [],
}

// What a load has to get: the result of the latest store to its address, or the word's first value
// if there was no such store. It's none if that result hasn't been queued, or there's no such word.
pub spec fn Traffic.word(self, address: Int) -> Int? {
  first = try @image.get(address)
  latest = @addresses.find_last_where(stored => stored == address) else return first
  @results.get(latest)
}
