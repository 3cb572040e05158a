// The machine's words, and the two queues that meet to make a store. This module decides which
// value a load gets, and whether it may have it yet. When a store finishes is up to its caller.
//
// A store is always named by its number. Stores count from 0, in the order that their addresses
// were queued, so a store has the same number in both rings and in `Source.nth_store`.

must only panic explicitly

import ./ring { Depth, Ring }
import ./traffic { Source, Store, Traffic }

// This stands for the store to a word that has had none. It's before every real store, so it has
// always finished. An optional would make every word larger, and the run slower.
pub const no_store = -1

// Keeping a word's latest store beside its value lets a load check for one without searching the
// queue.
type Word { value: Int, latest_store: Int }

// `previous_store` is the store to this word before this one.
pub type Effect = replaces | adds(previous_store: Int)

pub data Address { word: Size, effect: Effect }

// What a store will write, and where, now that it has both an address and a result.
pub data Write { word: Size, value: Int, adds: Bool }

fn Address.write(self, value: Int) -> Write {
  Write { word: @word, value, adds: @effect is :adds(_) }
}

// A store keeps its slot in both queues until it has finished.
pub type Memory {
  words: List<Word>,
  pub readonly address_queue: Ring<Address>,

  // When a store that adds is paired, its total replaces its result here. Stores finish in order,
  // so the total is known by then, and a load that's forwarded can have it.
  pub readonly result_queue: Ring<Int>,

  // These are Traffic's fields of the same names: the first words, every store so far, every result
  // as it was given, and what each paired store writes.
  pub readonly image: ProofOnly<List<Int>>,
  pub readonly stores: ProofOnly<List<Store>> = proof_only([]),
  pub readonly results: ProofOnly<List<Int>> = proof_only([]),
  pub readonly written: ProofOnly<List<Int>> = proof_only([]),
}
  claim @address_queue.popped == @result_queue.popped and @words.size == @image.size
  claim @stores.size == @address_queue.history.size and @results.size == @result_queue.history.size
  claim @written.size == min(@stores.size, @results.size)
  claim every n, value in @result_queue.history {
    value == if n < @written.size { @written[n] } else { @results[n] }
  }
  claim every n, address in @address_queue.history {
    address.word == @stores[n].address
      and address.word < @words.size
      and n <= @words[address.word].latest_store
  }
  claim every address, word in @words {
    if word.latest_store == no_store {
      word.value == @image[address]
    } else {
      0 <= word.latest_store < @stores.size
        and @stores[word.latest_store].address == address
        and (word.latest_store >= @result_queue.popped
          or word.value == @result_queue.history[word.latest_store])
    }
  }
  claim @links_additions() and @has_summed()

// A store that adds names the one before it to its word. Once that has finished, the word holds
// what the store adds to, until it finishes too.
spec fn Memory.links_additions(self) -> Bool {
  every n, address in @address_queue.history {
    match address.effect {
      :replaces => @stores[n].adds_to is none
      :adds(previous) => is_previous(@stores, previous, n)
        and @stores[n].adds_to is some(source)
        and source
          == (if previous == no_store {
            :known(@image[address.word])
          } else {
            :nth_store(previous)
          })
        and (not (previous < @result_queue.popped <= n)
          or source.value(@written) == @words[address.word].value)
    }
  }
}

// This is the last store to the same word before the nth.
spec fn is_previous(stores: [Store], previous: Int, n: Int) -> Bool {
  no_store <= previous < n < stores.size
    and (previous == no_store or stores[previous].address == stores[n].address)
    and every between in previous + 1..n { stores[between].address != stores[n].address }
}

spec fn Memory.has_summed(self) -> Bool {
  every n, value in @written {
    match @stores[n].adds_to {
      none => value == @results[n]
      some(source) => source.value(@written) is some(held) and value == Int.wrap(held + @results[n])
    }
  }
}

pub fn Memory.new(image: [Int], address_depth: Depth, result_depth: Depth) -> Memory {
  claim result.image == image
  claim result.address_queue.history.size == 0 and result.result_queue.history.size == 0

  Memory {
    words: image.map(value => Word { value, latest_store: no_store }),
    address_queue: Ring.new(address_depth, Address { word: 0, effect: :replaces }),
    result_queue: Ring.new(result_depth, 0),
    image: proof_only(image),
  }
}

pub fn Memory.size(self) -> Size { @words.size }

pub spec fn Memory.traffic(self) -> Traffic {
  Traffic { image: @image, stores: @stores, results: @results, written: @written }
}

pub spec fn Memory.source(self, address: Int) -> Source { @traffic().source(address) }

pub spec fn Memory.is_addition(self, n: Int) -> Bool {
  0 <= n < @stores.size and @stores[n].adds_to is not none
}

// Returns none while a store to this address is unfinished.
pub fn Memory.load(self, address: Size) -> Int? {
  proved require address < @size()

  // A load waits exactly when its address is still in the queue.
  claim (result is none) == any n in @address_queue.popped..@address_queue.history.size {
    @address_queue.history[n].word == address
  }

  // It's never stale. If the latest store to this address was the nth, it gets what that wrote.
  claim if result is some(value) {
    every n in 0..@stores.size {
      if is_last(@stores, n, address) { value == @written[n] }
    }
  }

  claim if not @stores.any(store => store.address == address) { result == @image[address] }
  claim if result is not none { result == @source(address).value(@written) }

  word = @words[address]
  if @has_finished(word.latest_store) { word.value } else { none }
}

fn Memory.has_finished(self, store: Int) -> Bool { store < @address_queue.popped }

// Returns the unfinished store that a load of this address is behind.
pub fn Memory.latest_store(self, address: Size) -> Int {
  proved require address < @size() and @load(address) is none
  claim @address_queue.popped <= result < @stores.size and is_last(@stores, result, address)
  claim @source(address) == :nth_store(result)

  @words[address].latest_store
}

spec fn is_last(stores: [Store], n: Int, address: Int) -> Bool {
  stores[n].address == address
    and every later in n + 1..stores.size { stores[later].address != address }
}

// If a result was waiting for this address, that pairs a store, and this returns its write.
pub inline fn Memory.queue_address(edit self, address: Size, adds: Bool = false) -> Write? {
  require address < @size() and not @address_queue.is_full()
  claim @traffic() == (old self).traffic().with_store(address, adds)
  claim @result_queue.popped == old @result_queue.popped
    and @result_queue.depth() == (old @result_queue).depth()
  claim @has_just_paired(result, old @written)

  spec after = @traffic().with_store(address, adds)
  (store, place) = (@address_queue.pushed(), @address_queue.size)
  effect: Effect = if adds { :adds(@words[address].latest_store) } else { :replaces }
  queued = Address { word: address, effect }
  var write: Write? = none
  if place < @result_queue.size {
    paired = @next_write(queued, @result_queue.at(place))
    if adds { @result_queue.set(place, paired.value) }
    write = paired
  }

  @address_queue.push(queued)
  @words[address].latest_store = store
  @stores = proof_only(after.stores)
  @written = proof_only(after.written)
  write
}

// If an address was waiting for this result, that pairs a store, and this returns its write.
pub inline fn Memory.queue_result(edit self, value: Int) -> Write? {
  require not @result_queue.is_full()
  claim @traffic() == (old self).traffic().with_result(value)
  claim @address_queue == old @address_queue
  claim @has_just_paired(result, old @written)

  spec after = @traffic().with_result(value)
  var write: Write? = none
  if @result_queue.size < @address_queue.size {
    paired = @next_write(@address_queue.at(@result_queue.size), value)
    @result_queue.push(paired.value)
    write = paired
  } else {
    @result_queue.push(value)
  }

  @results = proof_only(after.results)
  @written = proof_only(after.written)
  write
}

// Since `written` was `before`, just the store that has this write was paired, or else none was.
pub spec fn Memory.has_just_paired(self, write: Write?, before: [Int]) -> Bool {
  paired = write else return @written == before
  @written == before + [paired.value] and @is_write_of(paired, before.size)
}

// The write of the next store to be paired, if it has this address and this result.
inline fn Memory.next_write(self, address: Address, given: Int) -> Write {
  proved require address.word < @size()
  proved require if address.effect is :adds(previous) { previous < @written.size }

  value = match address.effect {
    :replaces => given
    :adds(previous) if not @has_finished(previous) => @result_queue.nth(previous) +% given
    :adds(_) => @words[address.word].value +% given
  }

  address.write(value)
}

// The write of a store that's paired and unfinished.
pub fn Memory.write_of(self, store: Int) -> Write {
  proved require @address_queue.popped <= store < @written.size
  claim @is_write_of(result, store)

  @address_queue.nth(store).write(@result_queue.nth(store))
}

spec fn Memory.is_write_of(self, write: Write, store: Int) -> Bool {
  @stores.get(store)?.address == write.word
    and @written.get(store) == write.value
    and @is_addition(store) == write.adds
}

// The number of unfinished stores that have both an address and a result.
pub fn Memory.paired(self) -> Size {
  claim result
    == min(@address_queue.history.size, @result_queue.history.size) - @address_queue.popped

  min(@address_queue.size, @result_queue.size)
}

// Writes the oldest store's value to its address.
pub fn Memory.finish_store(edit self) {
  proved require @paired() > 0
  claim @address_queue.popped == old @address_queue.popped + 1
  claim @address_queue.history == old @address_queue.history
    and @result_queue.history == old @result_queue.history
  claim @traffic() == (old self).traffic()

  // The nth result goes to the nth address, or is added to what that word holds just now. No other
  // word changes.
  spec store = (old @stores)[old @address_queue.popped]
  spec given = (old @results)[old @address_queue.popped]
  spec was = (old self).values()
  claim @values() == was.with_item_at(
    store.address,
    if store.adds_to is none { given } else { Int.wrap(was[store.address] + given) },
  )

  address = @address_queue.pop()
  @words[address.word].value = @result_queue.pop()
}

pub fn Memory.values(self) -> List<Int> { @words.map(word => word.value) }
