// The operand queue or the index queue. A load takes its place when it runs, so values leave in the
// order of their loads, even if they arrive in another.

must only panic explicitly

import ./answers { Answer, Loaded }
import ./cache { Cache, Cycle, Due, Latency }
import ./forwarding { Found, Offer, is_forwarded }
import ./memory { Memory }
import ./ring { Depth, Ring }
import ./traffic { Channel, Source }

// Loads are numbered from 1, in the order that they were queued. Those that await one result form a
// chain, so that the result can reach them without a search of the queue. `earlier` is the number
// of the next load in that chain, or 0 at its end.
pub type Loads {
  pub readonly ring: Ring<Loaded>,

  // The cycles that forwarding takes, or none if results aren't forwarded.
  pub readonly delay: Latency?,

  // How many loads were forwarded, and how many of those ran before their result was queued.
  pub readonly forwarded: Size = 0,
  pub readonly early: Size = 0,

  // For the next result to be queued, and each after it, the newest load that awaits it, or 0. It
  // only goes as far as the last result that's awaited.
  chains: Ring<Int>,

  // Where each value that was ever queued has to come from, and what each paired store writes.
  pub readonly sources: ProofOnly<List<Source>> = proof_only([]),
  pub readonly written: ProofOnly<List<Int>> = proof_only([]),
}
  claim @sources.size == @ring.history.size and (@delay is not none or @chains.size == 0)

  // A load has its source's value. It's only left waiting if that result hasn't been queued.
  claim every n in 0..@sources.size {
    @ring.history[n].answer.value() == @sources[n].value(@written)
  }
  claim @is_chained()
  claim every method { @delay == old @delay and @depths() == (old self).depths() }

pub spec fn Loads.channel(self) -> Channel { Channel { sent: @sources, taken: @ring.popped } }

// Its own depth, and that of the address queue.
pub spec fn Loads.depths(self) -> (Int, Int) { (@ring.depth(), @chains.depth()) }

// Each chain has all the loads that await its result, and no others.
spec fn Loads.is_chained(self) -> Bool {
  (every at in @chains.popped..@chains.history.size {
    is_newest(
      @chains.history[at],
      :nth_store(@written.size + at - @chains.popped),
      @sources,
      @sources.size,
    )
  })
    and every n in 0..@sources.size {
      if @ring.history[n].answer is :awaited(_, earlier) {
        n >= @ring.popped
          and @sources[n] is :nth_store(store)
          and 0 <= store < @written.size + @chains.size
          and is_newest(earlier, @sources[n], @sources, n)
      }
    }
}

// Of the first `count` loads, this is the number of the last that has this source, or 0 if none
// has.
spec fn is_newest(number: Int, source: Source, sources: [Source], count: Int) -> Bool {
  0 <= number <= count <= sources.size
    and (number == 0 or sources[number - 1] == source)
    and every n in number..count { sources[n] != source }
}

pub fn Loads.new(depth: Depth, address_depth: Depth, delay: Latency?) -> Loads {
  claim result.channel() == Channel {} and result.written.size == 0
  claim result.delay == delay and result.depths() == (depth, address_depth)

  Loads {
    ring: Ring.new(depth, Loaded { requested: 0, answer: :scheduled(0, 0, :memory) }),
    delay,
    chains: Ring.new(address_depth, 0),
  }
}

pub inline fn Loads.send(edit self, value: Int, now: Cycle) {
  require @ring.size < @ring.depth()
  claim @channel() == (old self).channel().with_sent(:known(value)) and @written == old @written

  @ring.push(Loaded { requested: now, answer: :scheduled(value, now, :memory) })
  @sources = proof_only(@sources + [:known(value)])
}

// Queues a load that found this at its address.
pub inline fn Loads.load(
  edit self,
  found: Found,
  edit through: Cache,
  address: Size,
  now: Cycle,
  source: ProofOnly<Source>,
) {
  require @ring.size < @ring.depth()
  proved require found.is_from(source, @written)
  proved require if found is :unpaired(ahead) { ahead < @depths().1 }
  proved require @delay is not none or found is :in_memory(_)
  claim @channel() == (old self).channel().with_sent(source) and @written == old @written
  claim found.is_answered_by(@ring.history[old @sources.size].answer, address, now, @delay)

  // A load that's forwarded doesn't touch the cache.
  claim if found is not :in_memory(_) { through == old through }
  claim through.least_latency() == (old through).least_latency()
  claim terminates

  match found {
    :in_memory(value) => {
      answer = Answer.scheduled(value, through.request(address, now), :memory)
      @ring.push(Loaded { requested: now, answer })
    }
    :paired(offer) => {
      delay = @delay else never
      @forwarded += 1
      @ring.push(Loaded { requested: now, answer: offer.answer(now + delay) })
    }
    :unpaired(ahead) => {
      @forwarded += 1
      @early += 1
      reach_chain(edit @chains, ahead)
      @ring.push(Loaded { requested: now, answer: :awaited(address, @chains.at(ahead)) })
      @chains.set(ahead, @ring.pushed())
    }
  }

  @sources = proof_only(@sources + [source])
}

// It has been told of each of this memory's paired stores, and has a chain for each that can wait.
pub spec fn Loads.follows(self, memory: Memory) -> Bool {
  @written == memory.written
    and @depths().1 == memory.address_queue.depth()
    and @written.size + @chains.size <= memory.stores.size
}

// One value was added to the queue. If memory allows a load to have its word, it's that. Otherwise
// it's forwarded, and then only a total waits for memory.
pub spec fn queued_word(before: Loads, after: Loads, from: Memory, address: Int) -> Bool {
  if not (0 <= address < from.size() and after.ring.history.size == before.ring.history.size + 1) {
    return false
  }

  answer = after.ring.history[before.ring.history.size].answer
  match from.load(address) {
    some(held) => answer is :scheduled(value, _, :memory) and value == held
    none => before.delay is not none
      and (answer is not :scheduled(_, _, :memory) or from.is_addition(from.latest_store(address)))
  }
}

// Adds empty chains, until there's one in this place.
fn reach_chain(edit chains: Ring<Int>, place: Size) {
  require place < chains.depth()
  claim chains.size == max(old chains.size, place + 1)
  claim chains.popped == old chains.popped and chains.depth() == (old chains).depth()
  claim every at, newest in chains.history { newest == ((old chains).history.get(at) else 0) }
  claim terminates

  while chains.size <= place { chains.push(0) }
}

// Copies the value of a store that has just been paired to each load that awaits it.
pub inline fn Loads.deliver(edit self, offer: Offer, now: Cycle) {
  claim @written == old @written + [offer.value] and @channel() == (old self).channel()
  claim @has_delivered(old self, offer, now)

  if @delay is some(delay) and not @chains.is_empty() {
    answer_chain(
      edit @ring,
      @chains.pop(),
      offer,
      now,
      delay,
      @sources,
      proof_only(Source.nth_store(@written.size)),
    )
  }

  @written = proof_only(@written + [offer.value])
}

// Each load that awaited the next result has been answered, and no other has changed.
pub spec fn Loads.has_delivered(self, before: Loads, offer: Offer, now: Cycle) -> Bool {
  @sources == before.sources and every n in 0..@sources.size {
    if @sources[n] == :nth_store(before.written.size) {
      @delay is some(delay)
        and is_answered(@ring.history[n], before.ring.history[n], offer, now, delay)
    } else {
      @ring.history[n] == before.ring.history[n]
    }
  }
}

// No load can await a store whose result came before its address, so only the claims are told.
pub inline fn Loads.note_unawaited(edit self, value: ProofOnly<Int>) {
  proved require @chains.size == 0
  claim @written == old @written + [value] and @channel() == (old self).channel()

  @written = proof_only(@written + [value])
}

spec fn is_answered(load: Loaded, was: Loaded, offer: Offer, now: Int, delay: Int) -> Bool {
  load.requested == was.requested
    and is_forwarded(load.answer, offer, max(was.requested, now) + delay)
}

fn answer_chain(
  edit loads: Ring<Loaded>,
  newest: Int,
  offer: Offer,
  now: Cycle,
  delay: Latency,
  sources: ProofOnly<List<Source>>,
  source: ProofOnly<Source>,
) {
  proved require sources.size == loads.history.size
    and is_newest(newest, source, sources, sources.size)
  proved require every n in 0..sources.size {
    if sources[n] == source {
      n >= loads.popped
        and loads.history[n].answer is :awaited(_, earlier)
        and is_newest(earlier, source, sources, n)
    }
  }

  claim loads.popped == old loads.popped
    and loads.size == old loads.size
    and loads.depth() == (old loads).depth()
  claim every n in 0..sources.size {
    if sources[n] == source {
      is_answered(loads.history[n], (old loads).history[n], offer, now, delay)
    } else {
      loads.history[n] == (old loads).history[n]
    }
  }

  claim terminates

  var number = newest
  while number > 0 {
    invariant 0 <= number <= sources.size and (number == 0 or sources[number - 1] == source)
    invariant every n in 0..sources.size {
      if n >= number and sources[n] == source {
        is_answered(loads.history[n], (old loads).history[n], offer, now, delay)
      } else {
        loads.history[n] == (old loads).history[n]
      }
    }

    decreases number

    place = number - 1 - loads.popped
    Loaded { requested, answer } = loads.at(place)
    :awaited(_, earlier) = answer else never
    due = max(requested, now) + delay
    loads.set(place, Loaded { requested, answer: offer.answer(due) })
    number = earlier
  }
}

pub inline fn Loads.pop(edit self) -> Loaded {
  require @ring.size > 0
  proved require @ring.at(0).answer is not :awaited(_, _)
  claim result == (old @ring).at(0)
    and result.answer.value() == (old self).channel().oldest(@written)
  claim @channel() == (old self).channel().without_oldest() and @written == old @written

  @ring.pop()
}

// The word that the oldest load reads, if its store has no result yet.
pub fn Loads.awaited_word(self) -> Size? {
  if not @ring.is_empty() and @ring.at(0).answer is :awaited(word, _) { word } else { none }
}

// When the oldest value arrives, if it's on its way.
pub fn Loads.front_arrival(self, now: Cycle) -> Due? {
  if @ring.is_empty() { return none }
  arrives = try @ring.at(0).answer.arrives()
  if arrives > now { arrives } else { none }
}

// When the last of the values that are on their way arrives. This searches the queue.
pub fn Loads.last_arrival(self, now: Cycle) -> Due? {
  claim (result is none) == @is_idle(now)
  claim if result is some(arrival) { arrival > now }

  var last: Due = now
  for place in 0..@ring.size {
    if @ring.at(place).answer.arrives() is some(arrives) { last = max(last, arrives) }
  }

  if last > now { last } else { none }
}

// No value is on its way. One that awaits a result isn't.
pub spec fn Loads.is_idle(self, now: Cycle) -> Bool {
  every n in @ring.popped..@ring.history.size {
    if @ring.history[n].answer.arrives() is some(arrives) { arrives <= now }
  }
}

pub fn Loads.can_take(self, now: Cycle) -> Bool {
  not @ring.is_empty() and @ring.at(0).answer.arrives() is some(arrives) and arrives <= now
}
