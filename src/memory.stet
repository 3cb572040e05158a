// The machine's words, and the two queues that meet to make a store. This module decides which
// value a load gets, and whether it may have it yet. When a store finishes is up to its caller.

must only panic explicitly

import ./ring { Depth, Ring }
import ./traffic { Source, Store, Traffic }

// Stores are numbered from 1, in the order that their addresses were queued. Keeping the number of
// a word's latest store beside its value lets a load check for one without searching the queue.
type Word { value: Int, last_store: Int }

// If the store adds, `adds_to` is the number of the store to this word before it, or 0 if there was
// none.
pub data Address { word: Size, adds_to: Int? }

// A store keeps its slot in both queues until it has finished.
pub type Memory {
  words: List<Word>,
  pub readonly address_queue: Ring<Address>,

  // When a store that adds is paired, its total replaces its result here. Stores finish in order,
  // so the total is known by then, and a load that's forwarded can have it.
  pub readonly result_queue: Ring<Int>,

  // These are Traffic's fields of the same names: the first words, every store so far, every result
  // as it was given, and what each paired store writes.
  pub readonly image: ProofOnly<List<Int>>,
  pub readonly stores: ProofOnly<List<Store>> = proof_only([]),
  pub readonly results: ProofOnly<List<Int>> = proof_only([]),
  pub readonly written: ProofOnly<List<Int>> = proof_only([]),
}
  claim @address_queue.popped == @result_queue.popped and @words.size == @image.size
  claim @stores.size == @address_queue.history.size and @results.size == @result_queue.history.size
  claim @written.size == min(@stores.size, @results.size)
  claim every n, value in @result_queue.history {
    value == if n < @written.size { @written[n] } else { @results[n] }
  }
  claim every n, address in @address_queue.history {
    address.word == @stores[n].address
      and address.word < @words.size
      and n < @words[address.word].last_store
  }
  claim every address, word in @words {
    if word.last_store == 0 {
      word.value == @image[address]
    } else {
      0 < word.last_store <= @address_queue.history.size
        and @stores[word.last_store - 1].address == address
        and (word.last_store > @result_queue.popped
          or word.value == @result_queue.history[word.last_store - 1])
    }
  }
  claim @links_additions() and @has_summed()

// A store that adds names the one before it to its word. Once that has finished, the word holds
// what the store adds to, until it finishes too.
spec fn Memory.links_additions(self) -> Bool {
  every n, address in @address_queue.history {
    match address.adds_to {
      none => @stores[n].adds_to is none
      some(earlier) => is_previous(@stores, earlier, n)
        and @stores[n].adds_to is some(source)
        and source
          == (if earlier == 0 { :known(@image[address.word]) } else { :nth_store(earlier - 1) })
        and (not (earlier <= @result_queue.popped <= n)
          or source.value(@written) == @words[address.word].value)
    }
  }
}

// This is the number of the last store to the same word before the nth, or 0 if there's none.
spec fn is_previous(stores: [Store], number: Int, n: Int) -> Bool {
  0 <= number <= n < stores.size
    and (number == 0 or stores[number - 1].address == stores[n].address)
    and every between in number..n { stores[between].address != stores[n].address }
}

spec fn Memory.has_summed(self) -> Bool {
  every n, value in @written {
    match @stores[n].adds_to {
      none => value == @results[n]
      some(source) => source.value(@written) is some(held) and value == Int.wrap(held + @results[n])
    }
  }
}

pub fn Memory.new(image: [Int], address_depth: Depth, result_depth: Depth) -> Memory {
  claim result.image == image
  claim result.address_queue.history.size == 0 and result.result_queue.history.size == 0

  Memory {
    words: image.map(value => Word { value, last_store: 0 }),
    address_queue: Ring.new(address_depth, Address { word: 0, adds_to: none }),
    result_queue: Ring.new(result_depth, 0),
    image: proof_only(image),
  }
}

pub fn Memory.size(self) -> Size { @words.size }

pub spec fn Memory.traffic(self) -> Traffic {
  Traffic { image: @image, stores: @stores, results: @results, written: @written }
}

pub spec fn Memory.source(self, address: Int) -> Source { @traffic().source(address) }

pub spec fn Memory.is_addition(self, n: Int) -> Bool {
  0 <= n < @stores.size and @stores[n].adds_to is not none
}

// Returns none while a store to this address is unfinished.
pub fn Memory.load(self, address: Size) -> Int? {
  proved require address < @size()

  // A load waits exactly when its address is still in the queue.
  claim (result is none) == any n in @address_queue.popped..@address_queue.history.size {
    @address_queue.history[n].word == address
  }

  // It's never stale. If the latest store to this address was the nth, it gets what that wrote.
  claim if result is some(value) {
    every n in 0..@stores.size {
      if is_last(@stores, n, address) { value == @written[n] }
    }
  }

  claim if not @stores.any(store => store.address == address) { result == @image[address] }
  claim if result is not none { result == @source(address).value(@written) }

  word = @words[address]
  if word.last_store > @address_queue.popped { none } else { word.value }
}

// Returns how many unfinished stores are ahead of the latest one to this address.
pub fn Memory.latest_store(self, address: Size) -> Size {
  proved require address < @size() and @load(address) is none
  claim result < @address_queue.size and is_last(@stores, @address_queue.popped + result, address)

  claim @source(address) == :nth_store(@address_queue.popped + result)

  @words[address].last_store - 1 - @address_queue.popped
}

spec fn is_last(stores: [Store], n: Int, address: Int) -> Bool {
  stores[n].address == address
    and every later in n + 1..stores.size { stores[later].address != address }
}

pub fn Memory.queue_address(edit self, address: Size, adds: Bool = false) {
  proved require address < @size() and not @address_queue.is_full()
  claim @traffic() == (old self).traffic().with_store(address, adds)
  claim @result_queue.popped == old @result_queue.popped
    and @result_queue.depth() == (old @result_queue).depth()

  spec after = @traffic().with_store(address, adds)
  queued = Address { word: address, adds_to: if adds { @words[address].last_store } else { none } }
  place = @address_queue.size
  if adds and place < @result_queue.size {
    @result_queue.set(place, @outcome(queued, @result_queue.at(place)))
  }

  @address_queue.push(queued)
  @words[address].last_store = @address_queue.popped + @address_queue.size
  @stores = proof_only(after.stores)
  @written = proof_only(after.written)
}

// If the result has an address waiting for it, this returns that and the value to be written there.
pub fn Memory.queue_result(edit self, value: Int) -> (Size, Int)? {
  proved require not @result_queue.is_full()
  claim @traffic() == (old self).traffic().with_result(value)
  claim @address_queue == old @address_queue
  claim match result {
    some((_, written)) => @written == old @written + [written]
    none => @written == old @written
  }

  spec after = @traffic().with_result(value)
  var write: (Size, Int)? = none
  if @result_queue.size < @address_queue.size {
    address = @address_queue.at(@result_queue.size)
    written = @outcome(address, value)
    @result_queue.push(written)
    write = (address.word, written)
  } else {
    @result_queue.push(value)
  }

  @results = proof_only(after.results)
  @written = proof_only(after.written)
  write
}

// What the next store to be paired will write, if it has this address and this result.
inline fn Memory.outcome(self, address: Address, given: Int) -> Int {
  proved require address.word < @size() and (address.adds_to else 0) <= @written.size

  earlier = address.adds_to else return given
  if earlier > @result_queue.popped {
    @result_queue.at(earlier - 1 - @result_queue.popped) +% given
  } else {
    @words[address.word].value +% given
  }
}

// The number of unfinished stores that have both an address and a result.
pub fn Memory.paired(self) -> Size {
  claim result
    == min(@address_queue.history.size, @result_queue.history.size) - @address_queue.popped

  min(@address_queue.size, @result_queue.size)
}

// Writes the oldest store's value to its address.
pub fn Memory.finish_store(edit self) {
  proved require @paired() > 0
  claim @address_queue.popped == old @address_queue.popped + 1
  claim @address_queue.history == old @address_queue.history
    and @result_queue.history == old @result_queue.history
  claim @traffic() == (old self).traffic()

  // The nth result goes to the nth address, or is added to what that word holds just now. No other
  // word changes.
  spec store = (old @stores)[old @address_queue.popped]
  spec given = (old @results)[old @address_queue.popped]
  spec was = (old self).values()
  claim @values() == was.with_item_at(
    store.address,
    if store.adds_to is none { given } else { Int.wrap(was[store.address] + given) },
  )

  address = @address_queue.pop()
  @words[address.word].value = @result_queue.pop()
}

pub fn Memory.values(self) -> List<Int> { @words.map(word => word.value) }
