// The operand queue or the index queue. A load takes its place when it runs, so values leave in the
// order of their loads, even if they arrive in another.

must only panic explicitly

import ./cache { Cache, Cycle, Due, Latency }
import ./memory { Memory }
import ./ring { Depth, Ring }
import ./traffic { Channel, Source }

// Loads are numbered from 1, in the order that they were queued. Those that await one result form a
// chain, so that the result can reach them without a search of the queue. `earlier` is the number
// of the next load in that chain, or 0 at its end.
pub type Answer =
  | direct(value: Int, arrives: Due)  // It was sent, or memory decides when it arrives.
  | forwarded(value: Int, arrives: Due)
  | awaited(word: Size, earlier: Int)  // The store has no result yet.

pub data Loaded { requested: Cycle, answer: Answer }
  where answer.arrives() is none or answer.arrives() is some(due) and requested <= due

// It's none until the result is queued.
pub fn Answer.arrives(self) -> Due? {
  claim (result is none) == (@value() is none)

  match self {
    :direct(_, due) | :forwarded(_, due) => due
    :awaited(_, _) => none
  }
}

// The answer to a forwarded load, which forwarding alone would deliver at `due`. If its store adds,
// `added` is when that finishes. A total that has to wait for that is memory's answer.
fn Answer.of_store(value: Int, due: Due, added: Due?) -> Answer {
  if added is some(finish) and finish > due {
    :direct(value, finish)
  } else {
    :forwarded(value, due)
  }
}

// When the paired store that has `place` others ahead of it finishes, or none if it doesn't add.
inline fn added_at(from: Memory, writes: Ring<Due>, place: Size) -> Due? {
  proved require place < writes.size and writes.size == from.paired()

  if from.address_queue.at(place).effect is :replaces { none } else { writes.at(place) }
}

pub type Loads {
  pub readonly ring: Ring<Loaded>,

  // The cycles that forwarding takes, or none if results aren't forwarded.
  pub readonly delay: Latency?,

  // How many loads were forwarded, and how many of those ran before their result was queued.
  pub readonly forwarded: Size = 0,
  pub readonly early: Size = 0,

  // For the next result to be queued, and each after it, the newest load that awaits it, or 0. It
  // only goes as far as the last result that's awaited.
  chains: Ring<Int>,

  // Where each value that was ever queued has to come from, and what each paired store writes.
  pub readonly sources: ProofOnly<List<Source>> = proof_only([]),
  pub readonly written: ProofOnly<List<Int>> = proof_only([]),
}
  claim @sources.size == @ring.history.size and (@delay is not none or @chains.size == 0)

  // A load has its source's value. It's only left waiting if that result hasn't been queued.
  claim every n in 0..@sources.size {
    @ring.history[n].answer.value() == @sources[n].value(@written)
  }
  claim @is_chained()
  claim every method { @delay == old @delay and @depths() == (old self).depths() }

pub spec fn Loads.channel(self) -> Channel { Channel { sent: @sources, taken: @ring.popped } }

// Its own depth, and that of the address queue.
pub spec fn Loads.depths(self) -> (Int, Int) { (@ring.depth(), @chains.depth()) }

pub spec fn Answer.value(self) -> Int? {
  match self {
    :direct(value, _) | :forwarded(value, _) => value
    :awaited(_, _) => none
  }
}

// Each chain has all the loads that await its result, and no others.
spec fn Loads.is_chained(self) -> Bool {
  (every at in @chains.popped..@chains.history.size {
    is_newest(
      @chains.history[at],
      :nth_store(@written.size + at - @chains.popped),
      @sources,
      @sources.size,
    )
  })
    and every n in 0..@sources.size {
      if @ring.history[n].answer is :awaited(_, earlier) {
        n >= @ring.popped
          and @sources[n] is :nth_store(store)
          and 0 <= store < @written.size + @chains.size
          and is_newest(earlier, @sources[n], @sources, n)
      }
    }
}

// Of the first `count` loads, this is the number of the last that has this source, or 0 if none
// has.
spec fn is_newest(number: Int, source: Source, sources: [Source], count: Int) -> Bool {
  0 <= number <= count <= sources.size
    and (number == 0 or sources[number - 1] == source)
    and every n in number..count { sources[n] != source }
}

pub fn Loads.new(depth: Depth, address_depth: Depth, delay: Latency?) -> Loads {
  claim result.channel() == Channel {} and result.written.size == 0
  claim result.delay == delay and result.depths() == (depth, address_depth)

  Loads {
    ring: Ring.new(depth, Loaded { requested: 0, answer: :direct(0, 0) }),
    delay,
    chains: Ring.new(address_depth, 0),
  }
}

pub inline fn Loads.send(edit self, value: Int, now: Cycle) {
  require @ring.size < @ring.depth()
  claim @channel() == (old self).channel().with_sent(:known(value)) and @written == old @written

  @ring.push(Loaded { requested: now, answer: :direct(value, now) })
  @sources = proof_only(@sources + [:known(value)])
}

// Returns false, and changes nothing, if the load has to wait for a store to finish. `writes` says
// when each paired store will.
pub inline fn Loads.load(
  edit self,
  from: Memory,
  writes: Ring<Due>,
  edit through: Cache,
  address: Size,
  now: Cycle,
) -> Bool {
  require @ring.size < @ring.depth()
  proved require address < from.size() and @follows(from) and writes.size == from.paired()
  claim result == (@delay is not none or from.load(address) is not none)
  claim if result {
    @channel() == (old self).channel().with_sent(from.source(address))
  } else {
    self == old self
  }

  claim @written == old @written
  claim if result { queued_word(old self, self, from, address) }

  // A load that's forwarded doesn't touch the cache.
  claim if from.load(address) is none { through == old through }
  claim through.least_latency() == (old through).least_latency()

  if from.load(address) is some(value) {
    @ring.push(Loaded { requested: now, answer: :direct(value, through.request(address, now)) })
    @sources = proof_only(@sources + [from.source(address)])
    return true
  }

  delay = @delay else return false
  @forward(from, writes, address, now, delay)
  true
}

// It has been told of each of this memory's paired stores, and has a chain for each that can wait.
pub spec fn Loads.follows(self, memory: Memory) -> Bool {
  @written == memory.written
    and @depths().1 == memory.address_queue.depth()
    and @written.size + @chains.size <= memory.stores.size
}

// No total is due before its `store_add` is, if that's unfinished.
pub spec fn Loads.waits_for_adding(self, memory: Memory, writes: Ring<Due>) -> Bool {
  every n in 0..@sources.size {
    if @sources[n] is :nth_store(store)
        and memory.is_addition(store)
        and store >= writes.popped
        and @ring.history[n].answer.arrives() is some(arrives) {
      store < writes.history.size and writes.history[store] <= arrives
    }
  }
}

// Each value that has arrived by now, if it's a `store_add`'s total, is from one that has finished.
pub spec fn Loads.has_no_early_total(self, memory: Memory, now: Cycle) -> Bool {
  every n in 0..@sources.size {
    if @sources[n] is :nth_store(store)
        and memory.is_addition(store)
        and @ring.history[n].answer.arrives() is some(arrives)
        and arrives <= now {
      store < memory.address_queue.popped
    }
  }
}

// One value was added to the queue. If memory answers it, it's one that memory allows a load to
// have, or else a total that's forwarded.
pub spec fn queued_word(before: Loads, after: Loads, from: Memory, address: Int) -> Bool {
  0 <= address < from.size()
    and after.ring.history.size == before.ring.history.size + 1
    and match after.ring.history[before.ring.history.size].answer {
      :direct(value, _) if from.load(address) is some(held) => value == held
      :direct(_, _) =>
        before.delay is not none and from.source(address) is :nth_store(n) and from.is_addition(n)
      else => before.delay is not none and from.load(address) is none
    }
}

fn Loads.forward(
  edit self,
  from: Memory,
  writes: Ring<Due>,
  address: Size,
  now: Cycle,
  delay: Latency,
) {
  require @ring.size < @ring.depth()
  proved require address < from.size() and from.load(address) is none
  proved require @follows(from) and writes.size == from.paired() and @delay == delay
  claim @channel() == (old self).channel().with_sent(from.source(address))
  claim @written == old @written

  // If its result is already queued, the delay counts from the load.
  claim match @ring.history[old @sources.size].answer {
    :forwarded(_, arrives) => arrives == now + delay
    :direct(_, arrives) => arrives > now + delay
      and arrives == added_at(from, writes, from.latest_store(address) - from.address_queue.popped)
    :awaited(word, _) => word == address
  }

  claim terminates

  @forwarded += 1
  place = from.latest_store(address) - from.address_queue.popped
  @sources = proof_only(@sources + [from.source(address)])
  if place < from.result_queue.size {
    answer =
      Answer.of_store(from.result_queue.at(place), now + delay, added_at(from, writes, place))
    @ring.push(Loaded { requested: now, answer })
    return
  }

  @early += 1
  chain = place - from.result_queue.size
  reach_chain(edit @chains, chain)
  @ring.push(Loaded { requested: now, answer: :awaited(address, @chains.at(chain)) })
  @chains.set(chain, @ring.popped + @ring.size)
}

// Adds empty chains, until there's one in this place.
fn reach_chain(edit chains: Ring<Int>, place: Size) {
  require place < chains.depth()
  claim chains.size == max(old chains.size, place + 1)
  claim chains.popped == old chains.popped and chains.depth() == (old chains).depth()
  claim every at, newest in chains.history { newest == ((old chains).history.get(at) else 0) }
  claim terminates

  while chains.size <= place { chains.push(0) }
}

// Copies the value of a store that has just been paired to each load that awaits it.
pub inline fn Loads.deliver(edit self, from: Memory, writes: Ring<Due>, value: Int, now: Cycle) {
  proved require writes.size > 0 and writes.size == from.paired()
  claim @written == old @written + [value] and @channel() == (old self).channel()

  // The delay counts from the later of the load and the result, and no other load changes.
  spec added = added_at(from, writes, writes.size - 1)
  claim every n in 0..@sources.size {
    if @sources[n] == :nth_store(old @written.size) {
      @delay is some(delay)
        and is_answered(@ring.history[n], (old @ring).history[n], value, added, now, delay)
    } else {
      @ring.history[n] == (old @ring).history[n]
    }
  }

  if @delay is some(delay) and not @chains.is_empty() {
    answer_chain(
      edit @ring,
      @chains.pop(),
      value,
      added_at(from, writes, writes.size - 1),
      now,
      delay,
      @sources,
      proof_only(Source.nth_store(@written.size)),
    )
  }

  @written = proof_only(@written + [value])
}

// No load can await a store whose result came before its address, so only the claims are told.
pub inline fn Loads.note_unawaited(edit self, value: ProofOnly<Int>) {
  proved require @chains.size == 0
  claim @written == old @written + [value] and @channel() == (old self).channel()

  @written = proof_only(@written + [value])
}

spec fn is_answered(
  load: Loaded,
  was: Loaded,
  value: Int,
  added: Due?,
  now: Int,
  delay: Int,
) -> Bool {
  due = max(was.requested, now) + delay
  load.requested == was.requested and load.answer.value() == value and match load.answer {
    :forwarded(_, arrives) => arrives == due and (added else due) <= due
    :direct(_, arrives) => arrives == added and arrives > due
    else => false
  }
}

fn answer_chain(
  edit loads: Ring<Loaded>,
  newest: Int,
  value: Int,
  added: Due?,
  now: Cycle,
  delay: Latency,
  sources: ProofOnly<List<Source>>,
  source: ProofOnly<Source>,
) {
  proved require sources.size == loads.history.size
    and is_newest(newest, source, sources, sources.size)
  proved require every n in 0..sources.size {
    if sources[n] == source {
      n >= loads.popped
        and loads.history[n].answer is :awaited(_, earlier)
        and is_newest(earlier, source, sources, n)
    }
  }

  claim loads.popped == old loads.popped
    and loads.size == old loads.size
    and loads.depth() == (old loads).depth()
  claim every n in 0..sources.size {
    if sources[n] == source {
      is_answered(loads.history[n], (old loads).history[n], value, added, now, delay)
    } else {
      loads.history[n] == (old loads).history[n]
    }
  }

  claim terminates

  var number = newest
  while number > 0 {
    invariant 0 <= number <= sources.size and (number == 0 or sources[number - 1] == source)
    invariant every n in 0..sources.size {
      if n >= number and sources[n] == source {
        is_answered(loads.history[n], (old loads).history[n], value, added, now, delay)
      } else {
        loads.history[n] == (old loads).history[n]
      }
    }

    decreases number

    place = number - 1 - loads.popped
    Loaded { requested, answer } = loads.at(place)
    :awaited(_, earlier) = answer else never
    due = max(requested, now) + delay
    loads.set(place, Loaded { requested, answer: Answer.of_store(value, due, added) })
    number = earlier
  }
}

pub inline fn Loads.pop(edit self) -> Loaded {
  require @ring.size > 0
  proved require @ring.at(0).answer is not :awaited(_, _)
  claim result == (old @ring).at(0)
    and result.answer.value() == (old self).channel().oldest(@written)
  claim @channel() == (old self).channel().without_oldest() and @written == old @written

  @ring.pop()
}

// The word that the oldest load reads, if its store has no result yet.
pub fn Loads.awaited_word(self) -> Size? {
  if not @ring.is_empty() and @ring.at(0).answer is :awaited(word, _) { word } else { none }
}

// When the oldest value arrives, if it's on its way.
pub fn Loads.front_arrival(self, now: Cycle) -> Due? {
  if @ring.is_empty() { return none }
  arrives = try @ring.at(0).answer.arrives()
  if arrives > now { arrives } else { none }
}

// When the last of the values that are on their way arrives. This searches the queue.
pub fn Loads.last_arrival(self, now: Cycle) -> Due? {
  claim (result is none) == @is_idle(now)
  claim if result is some(arrival) { arrival > now }

  var last: Due = now
  for place in 0..@ring.size {
    if @ring.at(place).answer.arrives() is some(arrives) { last = max(last, arrives) }
  }

  if last > now { last } else { none }
}

// No value is on its way. One that awaits a result isn't.
pub spec fn Loads.is_idle(self, now: Cycle) -> Bool {
  every n in @ring.popped..@ring.history.size {
    if @ring.history[n].answer.arrives() is some(arrives) { arrives <= now }
  }
}

pub fn Loads.can_take(self, now: Cycle) -> Bool {
  not @ring.is_empty() and @ring.at(0).answer.arrives() is some(arrives) and arrives <= now
}
