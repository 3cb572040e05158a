// The operand queue or the index queue. A load takes its place when it runs, so values leave in the
// order of their loads, even if they arrive in another.

must only panic explicitly

import ./answers { Answer, Loaded }
import ./cache { Cache, Cycle, Due, Latency }
import ./chains { Chains, answer_chain }
import ./forwarding { Found, Offer, is_answered }
import ./memory { Memory }
import ./ring { Depth, Ring }
import ./traffic { Channel, Source }

pub type Loads {
  pub readonly ring: Ring<Loaded>,

  // The cycles that forwarding takes, or none if results aren't forwarded.
  pub readonly delay: Latency?,

  // How many loads got their value from an unfinished store, whatever their takes then wait for,
  // and how many of those ran before their result was queued.
  pub readonly forwarded: Size = 0,
  pub readonly early: Size = 0,

  // Which loads await each result.
  chains: Chains,

  // Where each value that was ever queued has to come from, and what each paired store writes.
  pub readonly sources: ProofOnly<List<Source>> = proof_only([]),
  pub readonly written: ProofOnly<List<Int>> = proof_only([]),
}
  claim @sources.size == @ring.history.size and (@delay is not none or @chains.size() == 0)

  // A load has its source's value. It's only left waiting if that result hasn't been queued.
  claim every n in 0..@sources.size {
    @ring.history[n].answer.value() == @sources[n].value(@written)
  }
  claim @chains.links(@ring, @sources, @written.size)
  claim every method { @delay == old @delay and @depths() == (old self).depths() }

pub spec fn Loads.channel(self) -> Channel { Channel { sent: @sources, taken: @ring.popped } }

// Its own depth, and that of the address queue.
pub spec fn Loads.depths(self) -> (Int, Int) { (@ring.depth(), @chains.depth()) }

pub fn Loads.new(depth: Depth, address_depth: Depth, delay: Latency?) -> Loads {
  claim result.channel() == Channel {} and result.written.size == 0
  claim result.delay == delay and result.depths() == (depth, address_depth)

  Loads {
    ring: Ring.new(depth, Loaded { requested: 0, answer: :scheduled(0, 0, :memory) }),
    delay,
    chains: Chains.new(address_depth),
  }
}

pub inline fn Loads.send(edit self, value: Int, now: Cycle) {
  require @ring.size < @ring.depth()
  claim @channel() == (old self).channel().with_sent(:known(value)) and @written == old @written

  @ring.push(Loaded { requested: now, answer: :scheduled(value, now, :memory) })
  @sources = proof_only(@sources + [:known(value)])
}

// Queues a load that found this at its address.
pub inline fn Loads.load(
  edit self,
  found: Found,
  edit through: Cache,
  address: Size,
  now: Cycle,
  source: ProofOnly<Source>,
) {
  require @ring.size < @ring.depth()
  proved require found.is_from(source, @written)
  proved require if found is :unpaired(ahead) { ahead < @depths().1 }
  proved require @delay is not none or found is :in_memory(_)
  claim @channel() == (old self).channel().with_sent(source) and @written == old @written
  claim found.is_answered_by(@ring.history[old @sources.size].answer, address, now, @delay)

  // A load that's forwarded doesn't touch the cache.
  claim if found is not :in_memory(_) { through == old through }
  claim through.least_latency() == (old through).least_latency()
  claim terminates

  match found {
    :in_memory(value) => {
      answer = Answer.scheduled(value, through.request(address, now), :memory)
      @ring.push(Loaded { requested: now, answer })
    }
    :paired(offer) => {
      delay = @delay else never
      @forwarded += 1
      @ring.push(Loaded { requested: now, answer: offer.answer(now + delay) })
    }
    :unpaired(ahead) => {
      @forwarded += 1
      @early += 1
      earlier = @chains.join(ahead, @ring.pushed())
      @ring.push(Loaded { requested: now, answer: :awaited(address, earlier) })
    }
  }

  @sources = proof_only(@sources + [source])
}

// It has been told of each of this memory's paired stores, and has a chain for each that can wait.
pub spec fn Loads.follows(self, memory: Memory) -> Bool {
  @written == memory.written
    and @depths().1 == memory.address_queue.depth()
    and @written.size + @chains.size() <= memory.stores.size
}

// One value was added to the queue. If memory allows a load to have its word, it's that. Otherwise
// it's forwarded, and then only a total waits for memory.
pub spec fn queued_word(before: Loads, after: Loads, from: Memory, address: Int) -> Bool {
  if not (0 <= address < from.size() and after.ring.history.size == before.ring.history.size + 1) {
    return false
  }

  answer = after.ring.history[before.ring.history.size].answer
  match from.load(address) {
    some(held) => answer is :scheduled(value, _, :memory) and value == held
    none => before.delay is not none
      and (answer is not :scheduled(_, _, :memory) or from.is_addition(from.latest_store(address)))
  }
}

// Gives the offer of a store that has just been paired to each load that awaits it.
pub inline fn Loads.deliver(edit self, offer: Offer, now: Cycle) {
  claim @written == old @written + [offer.value] and @channel() == (old self).channel()
  claim @has_delivered(old self, offer, now)

  if @delay is some(delay) and not @chains.is_empty() {
    spec source = Source.nth_store(@written.size)
    answer_chain(edit @ring, @chains.pop(), offer, now, delay, @sources, proof_only(source))
  }

  @written = proof_only(@written + [offer.value])
}

// Each load that awaited the next result has been answered, and no other has changed.
pub spec fn Loads.has_delivered(self, before: Loads, offer: Offer, now: Cycle) -> Bool {
  @sources == before.sources and every n in 0..@sources.size {
    if @sources[n] == :nth_store(before.written.size) {
      @delay is some(delay)
        and is_answered(@ring.history[n], before.ring.history[n], offer, now, delay)
    } else {
      @ring.history[n] == before.ring.history[n]
    }
  }
}

// No load can await a store whose result came before its address, so only the claims are told.
pub inline fn Loads.note_unawaited(edit self, value: ProofOnly<Int>) {
  proved require @chains.size() == 0
  claim @written == old @written + [value] and @channel() == (old self).channel()

  @written = proof_only(@written + [value])
}

pub inline fn Loads.pop(edit self) -> Loaded {
  require @ring.size > 0
  proved require @ring.oldest().answer is not :awaited(_, _)
  claim result == (old @ring).oldest()
    and result.answer.value() == (old self).channel().oldest(@written)
  claim @channel() == (old self).channel().without_oldest() and @written == old @written

  @ring.pop()
}

// The word that the oldest load reads, if its store has no result yet.
pub fn Loads.awaited_word(self) -> Size? {
  if not @ring.is_empty() and @ring.oldest().answer is :awaited(word, _) { word } else { none }
}

// When the oldest value arrives, if it's on its way.
pub fn Loads.front_arrival(self, now: Cycle) -> Due? {
  if @ring.is_empty() { return none }
  arrives = try @ring.oldest().answer.arrives()
  if arrives > now { arrives } else { none }
}

// When the last of the values that are on their way arrives. This searches the queue.
pub fn Loads.last_arrival(self, now: Cycle) -> Due? {
  claim (result is none) == @is_idle(now)
  claim if result is some(arrival) { arrival > now }

  var last: Due = now
  for place in 0..@ring.size {
    if @ring.at(place).answer.arrives() is some(arrives) { last = max(last, arrives) }
  }

  if last > now { last } else { none }
}

// No value is on its way. One that awaits a result isn't.
pub spec fn Loads.is_idle(self, now: Cycle) -> Bool {
  every n in @ring.popped..@ring.history.size {
    if @ring.history[n].answer.arrives() is some(arrives) { arrives <= now }
  }
}

pub fn Loads.can_take(self, now: Cycle) -> Bool {
  not @ring.is_empty() and @ring.oldest().answer.arrives() is some(arrives) and arrives <= now
}
