// The proof that no addition is lost or made twice.

import ./machine { Machine }
import ./memory { Memory, no_store }
import ./traffic { Traffic }

// After a finished run, a word that only `store_add` wrote holds its first value plus every result
// that was paired with it, wrapped.
pub proof fn keeps_every_addition(run: Machine, address: Int) {
  spec queued = run.state().queued

  require run.has_finished(), 0 <= address < queued.image.size, is_only_added_to(queued, address)

  claim run.queues.memory.values()[address]
    == Int.wrap(queued.image[address] + added_to(queued, address, queued.stores.size))

  latest = if queued.source(address) is :nth_store(n) { n } else { no_store }
  holds_total(run.queues.memory, queued, address, latest, queued.stores.size)
}

pub spec fn is_only_added_to(queued: Traffic, address: Int) -> Bool {
  every store in queued.stores { store.address != address or store.adds_to is not none }
}

// The exact sum of the results that were paired with this address, in the first `count` stores.
pub spec fn added_to(queued: Traffic, address: Int, count: Int) -> Int {
  decreases count

  store = queued.stores.get(count - 1) else return 0
  given = queued.results.get(count - 1) else return 0
  added_to(queued, address, count - 1) + if store.address == address { given } else { 0 }
}

// Of the first `count` stores, `latest` is the last to this address.
proof fn holds_total(words: Memory, queued: Traffic, address: Int, latest: Int, count: Int) {
  require queued.stores == words.stores, queued.results == words.results
  require 0 <= address < words.image.size, is_only_added_to(queued, address)
  require no_store <= latest < count <= words.written.size
  require latest == no_store or words.stores[latest].address == address
  require every n in latest + 1..count { words.stores[n].address != address }
  decreases count
  claim (if latest == no_store { words.image[address] } else { words.written[latest] })
    == Int.wrap(words.image[address] + added_to(queued, address, count))

  last = count - 1
  if latest < last {
    holds_total(words, queued, address, latest, last)
  } else if count > 0 and words.address_queue.history[last].effect is :adds(previous) {
    holds_total(words, queued, address, previous, last)
  }
}
