// The machine's words, and the two queues that meet to make a store. This module decides which
// value a load gets, and whether it may have it yet. When a store finishes is up to its caller.

must only panic explicitly

import ./ring { Depth, Ring }
import ./traffic { Source, Traffic }

// Stores are numbered from 1, in the order that their addresses were queued. Keeping the number of
// a word's latest store beside its value lets a load check for one without searching the queue.
type Word { value: Int, last_store: Int }

// A store keeps its slot in both queues until it has finished.
pub type Memory {
  words: List<Word>,
  pub readonly addresses: Ring<Size>,
  pub readonly results: Ring<Int>,
  pub readonly image: ProofOnly<List<Int>>,
}
  claim @addresses.popped == @results.popped and @words.size == @image.size
  claim every n, address in @addresses.history {
    address < @words.size and n < @words[address].last_store
  }
  claim every address, word in @words {
    if word.last_store == 0 {
      word.value == @image[address]
    } else {
      0 < word.last_store <= @addresses.history.size
        and @addresses.history[word.last_store - 1] == address
        and (word.last_store > @results.popped
          or word.value == @results.history[word.last_store - 1])
    }
  }

pub fn Memory.new(image: [Int], address_depth: Depth, result_depth: Depth) -> Memory {
  claim result.image == image
  claim result.addresses.history.size == 0 and result.results.history.size == 0

  Memory {
    words: image.map(value => Word { value, last_store: 0 }),
    addresses: Ring.new(address_depth, 0),
    results: Ring.new(result_depth, 0),
    image: proof_only(image),
  }
}

pub fn Memory.size(self) -> Size { @words.size }

pub spec fn Memory.source(self, address: Int) -> Source {
  Traffic { image: @image, addresses: @addresses.history }.source(address)
}

// Returns none while a store to this address is unfinished.
pub fn Memory.load(self, address: Size) -> Int? {
  proved require address < @size()

  // A load waits exactly when its address is still in the queue.
  claim (result is none)
    == any n in @addresses.popped..@addresses.history.size { @addresses.history[n] == address }

  // It's never stale. If the latest store to this address was the nth, it gets the nth result.
  claim if result is some(value) {
    every n in 0..@addresses.history.size {
      if is_last(@addresses.history, n, address) { value == @results.history[n] }
    }
  }

  claim if not @addresses.history.has(address) { result == @image[address] }
  claim if result is not none { result == @source(address).value(@results.history) }

  word = @words[address]
  if word.last_store > @addresses.popped { none } else { word.value }
}

// Returns how many unfinished stores are ahead of the latest one to this address.
pub fn Memory.latest_store(self, address: Size) -> Size {
  proved require address < @size() and @load(address) is none
  claim result < @addresses.size
    and is_last(@addresses.history, @addresses.popped + result, address)

  claim @source(address) == :nth_result(@addresses.popped + result)

  @words[address].last_store - 1 - @addresses.popped
}

spec fn is_last(addresses: [Size], n: Int, address: Int) -> Bool {
  addresses[n] == address and every later in n + 1..addresses.size { addresses[later] != address }
}

pub fn Memory.queue_address(edit self, address: Size) {
  proved require address < @size() and not @addresses.is_full()
  claim @addresses.history == old @addresses.history + [address]
  claim @results == old @results and @image == old @image

  @addresses.push(address)
  @words[address].last_store = @addresses.popped + @addresses.size
}

pub fn Memory.queue_result(edit self, value: Int) {
  proved require not @results.is_full()
  claim @results.history == old @results.history + [value]
  claim @addresses == old @addresses and @image == old @image

  @results.push(value)
}

// The number of unfinished stores that have both an address and a result.
pub fn Memory.paired(self) -> Size {
  claim result == min(@addresses.history.size, @results.history.size) - @addresses.popped

  min(@addresses.size, @results.size)
}

// Writes the oldest result to the oldest address.
pub fn Memory.finish_store(edit self) {
  proved require @paired() > 0
  claim @addresses.popped == old @addresses.popped + 1
  claim @addresses.history == old @addresses.history and @results.history == old @results.history
  claim @image == old @image

  // The nth result goes to the nth address, and no other word changes.
  claim @values() == (old self).values().with_item_at(
    @addresses.history[old @addresses.popped],
    @results.history[old @addresses.popped],
  )

  address = @addresses.pop()
  @words[address].value = @results.pop()
}

pub fn Memory.values(self) -> List<Int> { @words.map(word => word.value) }
