// Every value that has gone into a queue, with no clock, cache or depths. It's only for claims,
// which use it to say what an operation does to all five queues at once.

// Where a queued value comes from. A load of a word that has been stored to names that store's
// result, which may not have been queued yet.
pub spec type Source = known(Int) | nth_result(Int)

pub spec fn Source.value(self, results: [Int]) -> Int? {
  match self {
    :known(value) => value
    :nth_result(n) => results.get(n)
  }
}

// A queue whose values are taken by a stream. The first `taken` of them have left.
pub spec data Channel { sent: List<Source> = [], taken: Int = 0 }

// It's none if the queue is empty, or its oldest value is a result that hasn't been queued.
pub spec fn Channel.oldest(self, results: [Int]) -> Int? {
  source = try @sent.get(@taken)
  source.value(results)
}

pub spec fn Channel.with_sent(self, source: Source) -> Channel {
  Channel { ..self, sent: @sent + [source] }
}

pub spec fn Channel.without_oldest(self) -> Channel { Channel { ..self, taken: @taken + 1 } }

// `image` is memory as it was before the run. The nth store writes the nth result to the nth
// address.
pub spec data Traffic {
  image: List<Int>,
  operands: Channel = Channel {},
  indexes: Channel = Channel {},
  replies: Channel = Channel {},
  addresses: List<Int> = [],
  results: List<Int> = [],
}

// What a load has to get: the result of the latest store to its address, or the word's first value
// if there was no such store. A load outside memory is a fault, so its source doesn't matter.
pub spec fn Traffic.source(self, address: Int) -> Source {
  latest = @addresses.find_last_where(stored => stored == address)
  if latest is some(n) { :nth_result(n) } else { :known(@image.get(address) else 0) }
}

// The word's value. It's none if that result hasn't been queued.
pub spec fn Traffic.word(self, address: Int) -> Int? { @source(address).value(@results) }
