// The proof that no addition is lost or made twice.

import ./machine { Machine }
import ./memory { Memory }
import ./ring { Number, first_after }
import ./traffic { Traffic }

// After a finished run, a word that only `store_add` wrote holds its first value plus every result
// that was paired with it, wrapped.
pub proof fn keeps_every_addition(run: Machine, address: Int) {
  spec queued = run.state().queued

  require run.has_finished(), 0 <= address < queued.image.size, is_only_added_to(queued, address)

  claim run.queues.memory.values()[address]
    == Int.wrap(queued.image[address] + added_to(queued, address, queued.stores.size))

  latest: Number? = if queued.source(address) is :nth_store(n) { n } else { none }
  holds_total(run.queues.memory, queued, address, latest, queued.stores.size)
}

pub spec fn is_only_added_to(queued: Traffic, address: Int) -> Bool {
  every store in queued.stores { store.address != address or store.adds_to is not none }
}

// The exact sum of the results that were paired with this address, in the first `count` stores.
pub spec fn added_to(queued: Traffic, address: Int, count: Int) -> Int {
  decreases count

  store = queued.stores.get(count - 1) else return 0
  given = queued.results.get(count - 1) else return 0
  added_to(queued, address, count - 1) + if store.address == address { given } else { 0 }
}

// Of the first `count` stores, `latest` is the last to this address, if any is.
proof fn holds_total(words: Memory, queued: Traffic, address: Int, latest: Number?, count: Int) {
  require queued.stores == words.stores, queued.results == words.results
  require 0 <= address < words.image.size, is_only_added_to(queued, address)
  require first_after(latest) <= count <= words.written.size
  require if latest is some(n) { words.stores[n].address == address }
  require every n in first_after(latest)..count { words.stores[n].address != address }
  decreases count
  claim (if latest is some(n) { words.written[n] } else { words.image[address] })
    == Int.wrap(words.image[address] + added_to(queued, address, count))

  if first_after(latest) < count {
    holds_total(words, queued, address, latest, count - 1)
  } else if latest is some(n) and words.address_queue.history[n].effect is :adds(previous) {
    holds_total(words, queued, address, previous, n)
  }
}
