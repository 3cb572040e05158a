// Everything between the two streams: the five queues, and the memory requests that are in flight.
// Each operation either does its work, or changes nothing and says why it has to wait.

must only panic explicitly

import ./cache { Cache, Cycle, Due, Timing }
import ./lead { Lead }
import ./memory { Memory }
import ./ring { Depth, Ring }
import ./traffic { Channel, Traffic }

pub type Queue = operand | index | address | result | reply

// What a stream did in a cycle. `queue` is the one that it was waiting on, if any.
pub table Activity  | queue: Queue? | description: Str {
  working           | none          | "working"
  operand_full      | :operand      | "it's full"
  operand_empty     | :operand      | "it's empty"
  operand_in_flight | :operand      | "memory hasn't answered"
  index_full        | :index        | "it's full"
  index_empty       | :index        | "it's empty"
  index_in_flight   | :index        | "memory hasn't answered"
  address_full      | :address      | "it's full"
  unfinished_store  | :address      | "a load is behind an unfinished store"
  result_full       | :result       | "it's full"
  reply_full        | :reply        | "it's full"
  reply_empty       | :reply        | "it's empty"
  bad_address       | none          | "using a word outside memory"
  zero_divisor      | none          | "dividing by zero"
  halted            | none          | "halted"
}

pub data Depths { operand: Depth, index: Depth, address: Depth, result: Depth, reply: Depth }

// A load takes its place in a queue when it's requested, so values leave in the order of their
// loads even if memory answers in another.
pub data Loaded { value: Int, requested: Cycle, arrives: Due } where requested <= arrives

pub type Queues {
  pub readonly memory: Memory,
  pub readonly cache: Cache,
  pub readonly operands: Ring<Loaded>,
  pub readonly indexes: Ring<Loaded>,
  pub readonly replies: Ring<Int>,
  pub readonly lead: Lead = Lead {},

  // When each store that has been paired is due, oldest first.
  pub readonly writes: Ring<Due>,
}
  claim @writes.size == @memory.paired() and @writes.depth() == @memory.addresses.depth()
  claim @writes.popped == @memory.addresses.popped
  claim every method { @depths() == (old self).depths() }

pub spec fn Queues.depths(self) -> Depths {
  Depths {
    operand: @operands.depth(),
    index: @indexes.depth(),
    address: @memory.addresses.depth(),
    result: @memory.results.depth(),
    reply: @replies.depth(),
  }
}

pub spec fn Queues.traffic(self) -> Traffic {
  Traffic {
    image: @memory.image,
    operands: channel(@operands),
    indexes: channel(@indexes),
    replies: Channel { sent: @replies.history, taken: @replies.popped },
    addresses: @memory.addresses.history,
    results: @memory.results.history,
  }
}

pub spec fn channel(loads: Ring<Loaded>) -> Channel {
  Channel { sent: loads.history.map(loaded => loaded.value), taken: loads.popped }
}

pub fn Queues.new(image: [Int], depths: Depths, timing: Timing) -> Queues {
  claim result.traffic() == Traffic { image } and result.depths() == depths

  blank = Loaded { value: 0, requested: 0, arrives: 0 }
  Queues {
    memory: Memory.new(image, depths.address, depths.result),
    cache: Cache.new(timing),
    operands: Ring.new(depths.operand, blank),
    indexes: Ring.new(depths.index, blank),
    replies: Ring.new(depths.reply, 0),
    writes: Ring.new(depths.address, 0),
  }
}

pub inline fn Queues.load(edit self, address: Int, now: Cycle) -> Activity {
  spec was = (old self).traffic()
  claim if result is :working {
    was.word(address) is some(word)
      and @traffic() == Traffic { ..was, operands: was.operands.with_sent(word) }
  }

  claim if result is :working { queued_word(old @operands, @operands, @memory, address) }

  if not (0 <= address < @memory.size()) { return :bad_address }
  if @operands.is_full() { return :operand_full }
  value = @memory.load(address) else return :unfinished_store
  @operands.push(Loaded { value, requested: now, arrives: @cache.request(address, now) })
  :working
}

// One value was added to the queue, and it's one that memory allows a load to have.
pub spec fn queued_word(
  before: Ring<Loaded>,
  after: Ring<Loaded>,
  from: Memory,
  address: Int,
) -> Bool {
  0 <= address < from.size()
    and after.history.size == before.history.size + 1
    and from.load(address) == after.history[before.history.size].value
}

pub inline fn Queues.send(edit self, value: Int, now: Cycle) -> Activity {
  spec was = (old self).traffic()
  claim if result is :working {
    @traffic() == Traffic { ..was, operands: was.operands.with_sent(value) }
  }

  if @operands.is_full() { return :operand_full }
  @operands.push(Loaded { value, requested: now, arrives: now })
  :working
}

pub inline fn Queues.take_operand(edit self, edit register: Int, now: Cycle) -> Activity {
  spec was = (old self).traffic()
  claim if result is :working {
    was.operands.oldest() == register
      and @traffic() == Traffic { ..was, operands: was.operands.without_oldest() }
  }

  if @operands.is_empty() { return :operand_empty }
  if @operands.at(0).arrives > now { return :operand_in_flight }
  @lead.operands.add(@operands.size)
  operand = @operands.pop()
  @lead.cycles.add(now - operand.requested)
  register = operand.value
  :working
}

pub inline fn Queues.load_index(edit self, address: Int, now: Cycle) -> Activity {
  spec was = (old self).traffic()
  claim if result is :working {
    was.word(address) is some(word)
      and @traffic() == Traffic { ..was, indexes: was.indexes.with_sent(word) }
  }

  claim if result is :working { queued_word(old @indexes, @indexes, @memory, address) }

  if not (0 <= address < @memory.size()) { return :bad_address }
  if @indexes.is_full() { return :index_full }
  value = @memory.load(address) else return :unfinished_store
  @indexes.push(Loaded { value, requested: now, arrives: @cache.request(address, now) })
  :working
}

pub inline fn Queues.take_index(edit self, edit register: Int, now: Cycle) -> Activity {
  spec was = (old self).traffic()
  claim if result is :working {
    was.indexes.oldest() == register
      and @traffic() == Traffic { ..was, indexes: was.indexes.without_oldest() }
  }

  if @indexes.is_empty() { return :index_empty }
  if @indexes.at(0).arrives > now { return :index_in_flight }
  register = @indexes.pop().value
  :working
}

pub inline fn Queues.reply(edit self, value: Int) -> Activity {
  spec was = (old self).traffic()
  claim if result is :working {
    @traffic() == Traffic { ..was, replies: was.replies.with_sent(value) }
  }

  if @replies.is_full() { return :reply_full }
  @replies.push(value)
  :working
}

pub inline fn Queues.take_reply(edit self, edit register: Int) -> Activity {
  spec was = (old self).traffic()
  claim if result is :working {
    was.replies.oldest() == register
      and @traffic() == Traffic { ..was, replies: was.replies.without_oldest() }
  }

  if @replies.is_empty() { return :reply_empty }
  register = @replies.pop()
  :working
}

// A write starts as soon as the later of its address and its result is queued.
pub inline fn Queues.store(edit self, address: Int, now: Cycle) -> Activity {
  spec was = (old self).traffic()
  claim if result is :working {
    @traffic() == Traffic { ..was, addresses: was.addresses + [address] }
  }

  claim @delays_new_writes(old self, now)

  if not (0 <= address < @memory.size()) { return :bad_address }
  if @memory.addresses.is_full() { return :address_full }
  @memory.queue_address(address)
  if @memory.paired() > @writes.size { @writes.push(@cache.request(address, now)) }
  :working
}

pub inline fn Queues.put(edit self, value: Int, now: Cycle) -> Activity {
  spec was = (old self).traffic()
  claim if result is :working {
    @traffic() == Traffic { ..was, results: was.results + [value] }
  }

  claim @delays_new_writes(old self, now)

  if @memory.results.is_full() { return :result_full }
  @memory.queue_result(value)
  if @memory.paired() > @writes.size {
    @writes.push(@cache.request(@memory.addresses.at(@writes.size), now))
  }

  :working
}

// No store has finished since `before`, and one that has been paired since then takes at least
// memory's shorter latency.
pub spec fn Queues.delays_new_writes(self, before: Queues, now: Cycle) -> Bool {
  @writes.popped == before.writes.popped
    and before.writes.history.is_prefix_of(@writes.history)
    and every n in before.writes.history.size..@writes.history.size {
      @writes.history[n] >= now + before.cache.least_latency()
    }
}

// Every store that has finished was due by now.
pub spec fn Queues.finished_none_early(self, now: Cycle) -> Bool {
  every n in 0..@writes.popped { @writes.history[n] <= now }
}

// Stores finish in order, so one that's due still waits for those before it.
pub inline fn Queues.finish_stores(edit self, now: Cycle) {
  claim @traffic() == (old self).traffic()
  claim @writes.history == old @writes.history
  claim if (old self).finished_none_early(now) { @finished_none_early(now) }
  claim @is_settled(now)
  claim if (old self).is_settled(now) { self == old self }
  claim terminates

  while not @writes.is_empty() and @writes.at(0) <= now { @finish_store() }
}

// Every store that can finish by now has.
pub spec fn Queues.is_settled(self, now: Cycle) -> Bool { @writes.size == 0 or @writes.at(0) > now }

fn Queues.finish_store(edit self) {
  require @writes.size > 0

  _ = @writes.pop()
  @memory.finish_store()
}

// Returns a later cycle in which memory answers a request, or none if none is outstanding. No store
// finishes before that cycle, and no value arrives at the front of a queue.
pub fn Queues.next_answer(self, now: Cycle) -> Due? {
  proved require @is_settled(now)
  claim (result is none) == @is_idle(now)
  claim if result is some(answer) { answer > now }

  write = if @writes.is_empty() { none } else { some(@writes.at(0)) }
  earlier(write, earlier(front_arrival(@operands, now), front_arrival(@indexes, now)))
    else last_arrival(@operands, now)
    else last_arrival(@indexes, now)
}

// No memory request is outstanding.
pub spec fn Queues.is_idle(self, now: Cycle) -> Bool {
  @memory.paired() == 0 and have_arrived(@operands, now) and have_arrived(@indexes, now)
}

pub spec fn have_arrived(loads: Ring<Loaded>, now: Cycle) -> Bool {
  every n in loads.popped..loads.history.size { loads.history[n].arrives <= now }
}

fn earlier(a: Due?, b: Due?) -> Due? {
  if a is some(first) and b is some(second) { min(first, second) } else { a else b }
}

fn front_arrival(loads: Ring<Loaded>, now: Cycle) -> Due? {
  if not loads.is_empty() and loads.at(0).arrives > now { loads.at(0).arrives } else { none }
}

fn last_arrival(loads: Ring<Loaded>, now: Cycle) -> Due? {
  claim (result is none) == have_arrived(loads, now)
  claim if result is some(arrival) { arrival > now }

  var last: Due = now
  for place in 0..loads.size { last = max(last, loads.at(place).arrives) }
  if last > now { last } else { none }
}
