// Everything between the two streams: the five queues, and the memory requests that are in flight.
// Each operation either does its work, or changes nothing and says why it has to wait.

must only panic explicitly

import ./cache { Cache, Cycle, Due, Latency, Timing }
import ./forwarding { Offer, look_up, offer_of }
import ./lead { Lead }
import ./loads { Loads, queued_word }
import ./memory { Memory }
import ./ring { Depth, Ring }
import ./traffic { Channel, Source, Traffic }

pub type Queue = operand | index | address | result | reply

// What a stream did in a cycle. `queue` is the one that it was waiting on, if any. Rows that tie in
// a report are in this order.
pub table Activity   | queue: Queue? | description: Str {
  working            | none          | "working"
  operand_full       | :operand      | "it's full"
  operand_empty      | :operand      | "it's empty"
  operand_in_flight  | :operand      | "memory hasn't answered"
  operand_no_result  | :operand      | "a store has no result yet"
  operand_forwarding | :operand      | "a result is being forwarded"
  index_full         | :index        | "it's full"
  index_empty        | :index        | "it's empty"
  index_in_flight    | :index        | "memory hasn't answered"
  index_no_result    | :index        | "a store has no result yet"
  index_forwarding   | :index        | "a result is being forwarded"
  address_full       | :address      | "it's full"
  unfinished_store   | :address      | "a load is behind an unfinished store"
  result_full        | :result       | "it's full"
  reply_full         | :reply        | "it's full"
  reply_empty        | :reply        | "it's empty"
  bad_address        | none          | "using a word outside memory"
  zero_divisor       | none          | "dividing by zero"
  halted             | none          | "halted"
}

pub data Depths { operand: Depth, index: Depth, address: Depth, result: Depth, reply: Depth }

pub type Queues {
  pub readonly memory: Memory,
  pub readonly cache: Cache,
  pub readonly operands: Loads,
  pub readonly indexes: Loads,
  pub readonly replies: Ring<Int>,
  pub readonly lead: Lead = Lead {},

  // When each store that has been paired finishes, oldest first, and the latest of those times so
  // far.
  pub readonly finish_times: Ring<Due>,
  last_finish: Due = 0,
}
  claim @finish_times.size == @memory.paired()
    and @finish_times.depth() == @memory.address_queue.depth()
  claim @finish_times.popped == @memory.address_queue.popped
  claim @operands.follows(@memory)
    and @indexes.follows(@memory)
    and @operands.delay == @indexes.delay
  claim @finishes_in_order()
  claim @waits_for_adding(@operands) and @waits_for_adding(@indexes)
  claim every method {
    @depths() == (old self).depths() and @forward() == (old self).forward()
  }

spec fn Queues.finishes_in_order(self) -> Bool {
  every n, finish in @finish_times.history {
    finish <= @last_finish and every before in 0..n { @finish_times.history[before] <= finish }
  }
}

// No total is due before its `store_add` is, if that's unfinished.
spec fn Queues.waits_for_adding(self, loads: Loads) -> Bool {
  every n in 0..loads.sources.size {
    if loads.sources[n] is :nth_store(store)
        and @memory.is_addition(store)
        and store >= @finish_times.popped
        and loads.ring.history[n].answer.arrives() is some(arrives) {
      store < @finish_times.history.size and @finish_times.history[store] <= arrives
    }
  }
}

// Each value that has arrived by now, if it's a `store_add`'s total, is from one that has finished.
pub spec fn Queues.has_no_early_total(self, loads: Loads, now: Cycle) -> Bool {
  every n in 0..loads.sources.size {
    if loads.sources[n] is :nth_store(store)
        and @memory.is_addition(store)
        and loads.ring.history[n].answer.arrives() is some(arrives)
        and arrives <= now {
      store < @memory.address_queue.popped
    }
  }
}

pub spec fn Queues.depths(self) -> Depths {
  Depths {
    operand: @operands.ring.depth(),
    index: @indexes.ring.depth(),
    address: @memory.address_queue.depth(),
    result: @memory.result_queue.depth(),
    reply: @replies.depth(),
  }
}

pub spec fn Queues.traffic(self) -> Traffic {
  Traffic {
    ..@memory.traffic(),
    operands: @operands.channel(),
    indexes: @indexes.channel(),
    replies: Channel {
      sent: @replies.history.map(value => Source.known(value)),
      taken: @replies.popped,
    },
  }
}

pub fn Queues.new(image: [Int], depths: Depths, timing: Timing) -> Queues {
  claim result.traffic() == Traffic { image } and result.depths() == depths
  claim result.forward() == timing.forward

  Queues {
    memory: Memory.new(image, depths.address, depths.result),
    cache: Cache.new(timing),
    operands: Loads.new(depths.operand, depths.address, timing.forward),
    indexes: Loads.new(depths.index, depths.address, timing.forward),
    replies: Ring.new(depths.reply, 0),
    finish_times: Ring.new(depths.address, 0),
  }
}

// The cycles that forwarding takes, or none if results aren't forwarded.
pub fn Queues.forward(self) -> Latency? { @operands.delay }

// Whether a load of this address has to wait for a store to finish.
pub fn Queues.holds_up_load(self, address: Size) -> Bool {
  proved require address < @memory.size()

  @forward() is none and @memory.load(address) is none
}

pub inline fn Queues.load(edit self, address: Int, now: Cycle) -> Activity {
  spec was = (old self).traffic()
  claim if result is :working {
    @traffic() == Traffic { ..was, operands: was.operands.with_sent(was.source(address)) }
  }

  claim if result is :working { queued_word(old @operands, @operands, @memory, address) }

  if not (0 <= address < @memory.size()) { return :bad_address }
  if @operands.ring.is_full() { return :operand_full }
  if @holds_up_load(address) { return :unfinished_store }
  found = look_up(@memory, @finish_times, address)
  @operands.load(found, edit @cache, address, now, proof_only(@memory.source(address)))
  :working
}

pub inline fn Queues.send(edit self, value: Int, now: Cycle) -> Activity {
  spec was = (old self).traffic()
  claim if result is :working {
    @traffic() == Traffic { ..was, operands: was.operands.with_sent(:known(value)) }
  }

  if @operands.ring.is_full() { return :operand_full }
  @operands.send(value, now)
  :working
}

pub inline fn Queues.take_operand(edit self, edit register: Int, now: Cycle) -> Activity {
  spec was = (old self).traffic()
  claim if result is :working {
    was.operands.oldest(was.written) == register
      and @traffic() == Traffic { ..was, operands: was.operands.without_oldest() }
  }

  if @operands.ring.is_empty() { return :operand_empty }
  :scheduled(value, arrives, waits_for) =
    @operands.ring.oldest().answer else return :operand_no_result
  if arrives > now {
    return if waits_for is :memory { :operand_in_flight } else { :operand_forwarding }
  }

  register = value
  @lead.operands.add(@operands.ring.size)
  @lead.cycles.add(now - @operands.pop().requested)
  :working
}

pub inline fn Queues.load_index(edit self, address: Int, now: Cycle) -> Activity {
  spec was = (old self).traffic()
  claim if result is :working {
    @traffic() == Traffic { ..was, indexes: was.indexes.with_sent(was.source(address)) }
  }

  claim if result is :working { queued_word(old @indexes, @indexes, @memory, address) }

  if not (0 <= address < @memory.size()) { return :bad_address }
  if @indexes.ring.is_full() { return :index_full }
  if @holds_up_load(address) { return :unfinished_store }
  found = look_up(@memory, @finish_times, address)
  @indexes.load(found, edit @cache, address, now, proof_only(@memory.source(address)))
  :working
}

pub inline fn Queues.take_index(edit self, edit register: Int, now: Cycle) -> Activity {
  spec was = (old self).traffic()
  claim if result is :working {
    was.indexes.oldest(was.written) == register
      and @traffic() == Traffic { ..was, indexes: was.indexes.without_oldest() }
  }

  if @indexes.ring.is_empty() { return :index_empty }
  :scheduled(value, arrives, waits_for) = @indexes.ring.oldest().answer else return :index_no_result
  if arrives > now {
    return if waits_for is :memory { :index_in_flight } else { :index_forwarding }
  }

  register = value
  _ = @indexes.pop()
  :working
}

pub inline fn Queues.reply(edit self, value: Int) -> Activity {
  spec was = (old self).traffic()
  claim if result is :working {
    @traffic() == Traffic { ..was, replies: was.replies.with_sent(:known(value)) }
  }

  if @replies.is_full() { return :reply_full }
  @replies.push(value)
  :working
}

pub inline fn Queues.take_reply(edit self, edit register: Int) -> Activity {
  spec was = (old self).traffic()
  claim if result is :working {
    was.replies.oldest(was.written) == register
      and @traffic() == Traffic { ..was, replies: was.replies.without_oldest() }
  }

  if @replies.is_empty() { return :reply_empty }
  register = @replies.pop()
  :working
}

// A write starts as soon as the later of its address and its result is queued.
pub inline fn Queues.store(edit self, address: Int, now: Cycle, adds: Bool = false) -> Activity {
  spec was = (old self).traffic()
  claim if result is :working { @traffic() == was.with_store(address, adds) }

  claim @delays_new_writes(old self, now)

  if not (0 <= address < @memory.size()) { return :bad_address }
  if @memory.address_queue.is_full() { return :address_full }
  if @memory.queue_address(address, adds) is some(write) {
    @operands.note_unawaited(proof_only(write.value))
    @indexes.note_unawaited(proof_only(write.value))
    start_write(edit @finish_times, edit @last_finish, @cache.request(write.word, now))
  }

  :working
}

pub inline fn Queues.put(edit self, value: Int, now: Cycle) -> Activity {
  spec was = (old self).traffic()
  claim if result is :working { @traffic() == was.with_result(value) }

  claim @delays_new_writes(old self, now)

  // If this pairs a store, the loads that await it get what it offers.
  claim if offer_of(@memory, @finish_times, was.written.size) is some(offered) {
    @operands.has_delivered(old @operands, offered, now)
      and @indexes.has_delivered(old @indexes, offered, now)
  }

  if @memory.result_queue.is_full() { return :result_full }
  if @memory.queue_result(value) is some(write) {
    start_write(edit @finish_times, edit @last_finish, @cache.request(write.word, now))
    offer = Offer.new(write, @last_finish)
    @operands.deliver(offer, now)
    @indexes.deliver(offer, now)
  }

  :working
}

// Stores finish in order, so one that's due still waits for those before it.
inline fn start_write(edit finish_times: Ring<Due>, edit last_finish: Due, due: Due) {
  require finish_times.size < finish_times.depth()

  last_finish = max(last_finish, due)
  finish_times.push(last_finish)
}

// No store has finished since `before`, and one that has been paired since then takes at least
// memory's shorter latency.
pub spec fn Queues.delays_new_writes(self, before: Queues, now: Cycle) -> Bool {
  @finish_times.popped == before.finish_times.popped
    and before.finish_times.history.is_prefix_of(@finish_times.history)
    and every n in before.finish_times.history.size..@finish_times.history.size {
      @finish_times.history[n] >= now + before.cache.least_latency()
    }
}

// Every store that has finished was due by now.
pub spec fn Queues.finished_none_early(self, now: Cycle) -> Bool {
  every n in 0..@finish_times.popped { @finish_times.history[n] <= now }
}

pub inline fn Queues.finish_stores(edit self, now: Cycle) {
  claim @traffic() == (old self).traffic()
  claim @finish_times.history == old @finish_times.history
  claim if (old self).finished_none_early(now) { @finished_none_early(now) }
  claim @is_settled(now)
  claim if (old self).is_settled(now) { self == old self }
  claim terminates

  // In most cycles none is due, and this saves setting up the loop.
  if @finish_times.is_empty() or @finish_times.oldest() > now { return }
  while not @finish_times.is_empty() and @finish_times.oldest() <= now { @finish_store() }
}

// Every store that can finish by now has.
pub spec fn Queues.is_settled(self, now: Cycle) -> Bool {
  @finish_times.size == 0 or @finish_times.oldest() > now
}

fn Queues.finish_store(edit self) {
  require @finish_times.size > 0

  _ = @finish_times.pop()
  @memory.finish_store()
}

// Returns a later cycle in which memory answers a request, or none if none is outstanding. No store
// finishes before that cycle, and no value arrives at the front of a queue.
pub inline fn Queues.next_answer(self, now: Cycle) -> Due? {
  proved require @is_settled(now)
  claim (result is none) == @is_idle(now)
  claim if result is some(answer) { answer > now }

  // The searches are only reached once neither stream can be woken, so they don't slow a long run.
  write = if @finish_times.is_empty() { none } else { some(@finish_times.oldest()) }
  earlier(write, earlier(@operands.front_arrival(now), @indexes.front_arrival(now)))
    else @operands.last_arrival(now)
    else @indexes.last_arrival(now)
}

// No memory request is outstanding.
pub spec fn Queues.is_idle(self, now: Cycle) -> Bool {
  @memory.paired() == 0 and @operands.is_idle(now) and @indexes.is_idle(now)
}

fn earlier(a: Due?, b: Due?) -> Due? {
  if a is some(first) and b is some(second) { min(first, second) } else { a else b }
}
