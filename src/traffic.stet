// Every value that has gone into a queue, with no clock, cache or depths. It's only for claims,
// which use it to say what an operation does to all five queues at once.

// Where a queued value comes from. A load of a word that has been stored to names that store, whose
// result may not have been queued yet.
pub spec type Source = known(Int) | nth_store(Int)

pub spec fn Source.value(self, written: [Int]) -> Int? {
  match self {
    :known(value) => value
    :nth_store(n) => written.get(n)
  }
}

// A queue whose values are taken by a stream. The first `taken` of them have left.
pub spec data Channel { sent: List<Source> = [], taken: Int = 0 }

// It's none if the queue is empty, or its oldest value is from a store that has no result yet.
pub spec fn Channel.oldest(self, written: [Int]) -> Int? {
  source = try @sent.get(@taken)
  source.value(written)
}

pub spec fn Channel.with_sent(self, source: Source) -> Channel {
  Channel { ..self, sent: @sent + [source] }
}

pub spec fn Channel.without_oldest(self) -> Channel { Channel { ..self, taken: @taken + 1 } }

// A store that adds does so to what a load in its place would have got.
pub spec data Store { address: Int, adds_to: Source? }

// `image` is memory as it was before the run. The nth store is paired with the nth result, and
// `written` has what each store that has been paired leaves in its word.
pub spec data Traffic {
  image: List<Int>,
  operands: Channel = Channel {},
  indexes: Channel = Channel {},
  replies: Channel = Channel {},
  stores: List<Store> = [],
  results: List<Int> = [],
  written: List<Int> = [],
}

pub spec fn Traffic.with_store(self, address: Int, adds: Bool) -> Traffic {
  store = Store { address, adds_to: if adds { @source(address) } else { none } }
  Traffic { ..self, stores: @stores + [store] }.after_pairing()
}

pub spec fn Traffic.with_result(self, value: Int) -> Traffic {
  Traffic { ..self, results: @results + [value] }.after_pairing()
}

// Pairs the next store, if it has both an address and a result.
spec fn Traffic.after_pairing(self) -> Traffic {
  store = @stores.get(@written.size) else return self
  given = @results.get(@written.size) else return self
  source = store.adds_to else return Traffic { ..self, written: @written + [given] }
  held = source.value(@written) else return self
  Traffic { ..self, written: @written + [Int.wrap(held + given)] }
}

// What a load has to get: what the latest store to its address leaves there, or the word's first
// value if there was no such store. A load outside memory is a fault, so its source doesn't matter.
pub spec fn Traffic.source(self, address: Int) -> Source {
  latest = @stores.find_last_where(store => store.address == address)
  if latest is some(n) { :nth_store(n) } else { :known(@image.get(address) else 0) }
}

// The word's value. It's none if its latest store has no result yet.
pub spec fn Traffic.word(self, address: Int) -> Int? { @source(address).value(@written) }
