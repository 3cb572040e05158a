// The machine's words, and the two queues that meet to make a store. This module decides which
// value a load gets, and whether it may have it yet. When a store finishes is up to its caller.

must only panic explicitly

import ./ring { Depth, Ring }
import ./traffic { Source, Store, Traffic }

// Stores are numbered from 1, in the order that their addresses were queued. Keeping the number of
// a word's latest store beside its value lets a load check for one without searching the queue.
type Word { value: Int, last_store: Int }

// If the store adds, `adds_to` is the number of the store to this word before it, or 0 if there was
// none.
pub data Address { word: Size, adds_to: Int? }

// A store keeps its slot in both queues until it has finished. Once it's paired, its slot in
// `results` holds the value that it will write. Stores finish in order, so even one that adds knows
// that by then, and a load that's forwarded can have it.
pub type Memory {
  words: List<Word>,
  pub readonly addresses: Ring<Address>,
  pub readonly results: Ring<Int>,
  pub readonly image: ProofOnly<List<Int>>,

  // Every store so far, every result as it was given, and what each paired store writes.
  pub readonly stores: ProofOnly<List<Store>> = proof_only([]),
  pub readonly given: ProofOnly<List<Int>> = proof_only([]),
  pub readonly written: ProofOnly<List<Int>> = proof_only([]),
}
  claim @addresses.popped == @results.popped and @words.size == @image.size
  claim @stores.size == @addresses.history.size and @given.size == @results.history.size
  claim @written.size == min(@stores.size, @given.size)
  claim every n, value in @results.history {
    value == if n < @written.size { @written[n] } else { @given[n] }
  }
  claim every n, address in @addresses.history {
    address.word == @stores[n].address
      and address.word < @words.size
      and n < @words[address.word].last_store
  }
  claim every address, word in @words {
    if word.last_store == 0 {
      word.value == @image[address]
    } else {
      0 < word.last_store <= @addresses.history.size
        and @stores[word.last_store - 1].address == address
        and (word.last_store > @results.popped
          or word.value == @results.history[word.last_store - 1])
    }
  }
  claim @links_additions() and @has_summed()

// A store that adds names the one before it to its word. Once that has finished, the word holds
// what the store adds to, until it finishes too.
spec fn Memory.links_additions(self) -> Bool {
  every n, address in @addresses.history {
    match address.adds_to {
      none => @stores[n].adds_to is none
      some(earlier) => is_previous(@stores, earlier, n)
        and @stores[n].adds_to is some(source)
        and source
          == (if earlier == 0 { :known(@image[address.word]) } else { :nth_store(earlier - 1) })
        and (not (earlier <= @results.popped <= n)
          or source.value(@written) == @words[address.word].value)
    }
  }
}

// This is the number of the last store to the same word before the nth, or 0 if there's none.
spec fn is_previous(stores: [Store], number: Int, n: Int) -> Bool {
  0 <= number <= n < stores.size
    and (number == 0 or stores[number - 1].address == stores[n].address)
    and every between in number..n { stores[between].address != stores[n].address }
}

spec fn Memory.has_summed(self) -> Bool {
  every n, value in @written {
    match @stores[n].adds_to {
      none => value == @given[n]
      some(source) => source.value(@written) is some(held) and value == Int.wrap(held + @given[n])
    }
  }
}

pub fn Memory.new(image: [Int], address_depth: Depth, result_depth: Depth) -> Memory {
  claim result.image == image
  claim result.addresses.history.size == 0 and result.results.history.size == 0

  Memory {
    words: image.map(value => Word { value, last_store: 0 }),
    addresses: Ring.new(address_depth, Address { word: 0, adds_to: none }),
    results: Ring.new(result_depth, 0),
    image: proof_only(image),
  }
}

pub fn Memory.size(self) -> Size { @words.size }

pub spec fn Memory.traffic(self) -> Traffic {
  Traffic { image: @image, stores: @stores, results: @given, written: @written }
}

pub spec fn Memory.source(self, address: Int) -> Source { @traffic().source(address) }

pub spec fn Memory.is_addition(self, n: Int) -> Bool {
  0 <= n < @stores.size and @stores[n].adds_to is not none
}

// Returns none while a store to this address is unfinished.
pub fn Memory.load(self, address: Size) -> Int? {
  proved require address < @size()

  // A load waits exactly when its address is still in the queue.
  claim (result is none)
    == any n in @addresses.popped..@addresses.history.size { @addresses.history[n].word == address }

  // It's never stale. If the latest store to this address was the nth, it gets what that wrote.
  claim if result is some(value) {
    every n in 0..@stores.size {
      if is_last(@stores, n, address) { value == @written[n] }
    }
  }

  claim if not @stores.any(store => store.address == address) { result == @image[address] }
  claim if result is not none { result == @source(address).value(@written) }

  word = @words[address]
  if word.last_store > @addresses.popped { none } else { word.value }
}

// Returns how many unfinished stores are ahead of the latest one to this address.
pub fn Memory.latest_store(self, address: Size) -> Size {
  proved require address < @size() and @load(address) is none
  claim result < @addresses.size and is_last(@stores, @addresses.popped + result, address)

  claim @source(address) == :nth_store(@addresses.popped + result)

  @words[address].last_store - 1 - @addresses.popped
}

spec fn is_last(stores: [Store], n: Int, address: Int) -> Bool {
  stores[n].address == address
    and every later in n + 1..stores.size { stores[later].address != address }
}

pub fn Memory.queue_address(edit self, address: Size, adds: Bool = false) {
  proved require address < @size() and not @addresses.is_full()
  claim @traffic() == (old self).traffic().with_store(address, adds)
  claim @results.popped == old @results.popped and @results.depth() == (old @results).depth()

  spec after = @traffic().with_store(address, adds)
  queued = Address { word: address, adds_to: if adds { @words[address].last_store } else { none } }
  place = @addresses.size
  if adds and place < @results.size { @results.set(place, @outcome(queued, @results.at(place))) }
  @addresses.push(queued)
  @words[address].last_store = @addresses.popped + @addresses.size
  @stores = proof_only(after.stores)
  @written = proof_only(after.written)
}

// If the result has an address waiting for it, this returns that and the value to be written there.
pub fn Memory.queue_result(edit self, value: Int) -> (Size, Int)? {
  proved require not @results.is_full()
  claim @traffic() == (old self).traffic().with_result(value)
  claim @addresses == old @addresses
  claim match result {
    some((_, written)) => @written == old @written + [written]
    none => @written == old @written
  }

  spec after = @traffic().with_result(value)
  var write: (Size, Int)? = none
  if @results.size < @addresses.size {
    address = @addresses.at(@results.size)
    written = @outcome(address, value)
    @results.push(written)
    write = (address.word, written)
  } else {
    @results.push(value)
  }

  @given = proof_only(after.results)
  @written = proof_only(after.written)
  write
}

// What the next store to be paired will write, if it has this address and this result.
inline fn Memory.outcome(self, address: Address, given: Int) -> Int {
  proved require address.word < @size() and (address.adds_to else 0) <= @written.size

  earlier = address.adds_to else return given
  if earlier > @results.popped {
    @results.at(earlier - 1 - @results.popped) +% given
  } else {
    @words[address.word].value +% given
  }
}

// The number of unfinished stores that have both an address and a result.
pub fn Memory.paired(self) -> Size {
  claim result == min(@addresses.history.size, @results.history.size) - @addresses.popped

  min(@addresses.size, @results.size)
}

// Writes the oldest store's value to its address.
pub fn Memory.finish_store(edit self) {
  proved require @paired() > 0
  claim @addresses.popped == old @addresses.popped + 1
  claim @addresses.history == old @addresses.history and @results.history == old @results.history
  claim @traffic() == (old self).traffic()

  // The nth result goes to the nth address, or is added to what that word holds just now. No other
  // word changes.
  spec store = (old @stores)[old @addresses.popped]
  spec given = (old @given)[old @addresses.popped]
  spec was = (old self).values()
  claim @values() == was.with_item_at(
    store.address,
    if store.adds_to is none { given } else { Int.wrap(was[store.address] + given) },
  )

  address = @addresses.pop()
  @words[address.word].value = @results.pop()
}

pub fn Memory.values(self) -> List<Int> { @words.map(word => word.value) }
