// The operand queue or the index queue. A load takes its place when it runs, so values leave in the
// order of their loads, even if they arrive in another.

must only panic explicitly

import hint
import ./cache { Cache, Cycle, Due, Latency }
import ./memory { Memory }
import ./ring { Depth, Ring }
import ./traffic { Channel, Source }

// Loads are numbered from 1, in the order that they were queued. Those that await one result form a
// chain, so that the result can reach them without a search of the queue. `earlier` is the number
// of the next load in that chain, or 0 at its end.
pub type Answer =
  | direct(value: Int, arrives: Due)  // It was read from memory, or sent.
  | forwarded(value: Int, arrives: Due)
  | awaited(word: Size, earlier: Size)  // The store has no result yet.

pub data Loaded { requested: Cycle, answer: Answer }
  where answer.arrives() is none or answer.arrives() is some(due) and requested <= due

// It's none until the result is queued.
pub fn Answer.arrives(self) -> Due? {
  match self {
    :direct(_, due) | :forwarded(_, due) => due
    :awaited(_, _) => none
  }
}

pub type Loads {
  pub readonly ring: Ring<Loaded>,

  // The cycles that forwarding takes, or none if results aren't forwarded.
  pub readonly delay: Latency?,

  // How many loads were forwarded, and how many of those ran before their result was queued.
  pub readonly forwarded: Size = 0,
  pub readonly early: Size = 0,

  // For the next result to be queued, and each after it, the newest load that awaits it, or 0. It
  // only goes as far as the last result that's awaited.
  chains: Ring<Size>,

  // Where each value that was ever queued has to come from.
  pub readonly sources: ProofOnly<List<Source>> = proof_only([]),
}

pub spec fn Loads.channel(self) -> Channel { Channel { sent: @sources, taken: @ring.popped } }

pub fn Loads.new(depth: Depth, address_depth: Depth, delay: Latency?) -> Loads {
  Loads {
    ring: Ring.new(depth, Loaded { requested: 0, answer: :direct(0, 0) }),
    delay,
    chains: Ring.new(address_depth, 0),
  }
}

pub inline fn Loads.send(edit self, value: Int, now: Cycle) {
  proved require not @ring.is_full()

  @ring.push(Loaded { requested: now, answer: :direct(value, now) })
  @sources = proof_only(@sources + [:known(value)])
}

// Returns false, and changes nothing, if the load has to wait for a store to finish.
pub inline fn Loads.load(
  edit self,
  from: Memory,
  edit through: Cache,
  address: Size,
  now: Cycle,
) -> Bool {
  proved require address < from.size() and not @ring.is_full()

  if from.load(address) is some(value) {
    @ring.push(Loaded { requested: now, answer: :direct(value, through.request(address, now)) })
  } else {
    delay = @delay else return false
    @forward(from, address, now, delay)
  }

  @sources = proof_only(@sources + [from.source(address)])
  true
}

fn Loads.forward(edit self, from: Memory, address: Size, now: Cycle, delay: Latency) {
  proved require address < from.size() and from.load(address) is none and not @ring.is_full()

  hint.no_inline()  // Inside the machine's loop, it would slow the runs that don't forward.
  @forwarded += 1
  store = from.latest_store(address)
  if store < from.results.size {
    @ring.push(Loaded { requested: now, answer: :forwarded(from.results.at(store), now + delay) })
    return
  }

  @early += 1
  chain = store - from.results.size
  while @chains.size <= chain { @chains.push(0) }
  @ring.push(Loaded { requested: now, answer: :awaited(address, @chains.at(chain)) })
  @chains.set(chain, @ring.popped + @ring.size)
}

// Copies a result that has just been queued to each load that awaits it.
pub inline fn Loads.deliver(edit self, value: Int, now: Cycle) {
  if @delay is some(delay) and not @chains.is_empty() {
    answer_chain(edit @ring, @chains.pop(), value, now, delay)
  }
}

fn answer_chain(edit loads: Ring<Loaded>, newest: Size, value: Int, now: Cycle, delay: Latency) {
  hint.no_inline()
  var number = newest
  while number > 0 {
    place = number - 1 - loads.popped
    Loaded { requested, answer } = loads.at(place)
    :awaited(_, earlier) = answer else panic("every load in a chain awaits its result")
    loads.set(place, Loaded { requested, answer: :forwarded(value, max(requested, now) + delay) })
    number = earlier
  }
}

pub inline fn Loads.pop(edit self) -> Loaded {
  proved require @ring.size > 0 and @ring.at(0).answer is not :awaited(_, _)

  @ring.pop()
}

// The word that the oldest load reads, if its store has no result yet.
pub fn Loads.awaited_word(self) -> Size? {
  if not @ring.is_empty() and @ring.at(0).answer is :awaited(word, _) { word } else { none }
}

// When the oldest value arrives, if it's on its way.
pub fn Loads.front_arrival(self, now: Cycle) -> Due? {
  if @ring.is_empty() { return none }
  arrives = try @ring.at(0).answer.arrives()
  if arrives > now { arrives } else { none }
}

// When the last of the values that are on their way arrives. This searches the queue.
pub fn Loads.last_arrival(self, now: Cycle) -> Due? {
  claim (result is none) == @is_idle(now)
  claim if result is some(arrival) { arrival > now }

  var last: Due = now
  for place in 0..@ring.size {
    if @ring.at(place).answer.arrives() is some(arrives) { last = max(last, arrives) }
  }

  if last > now { last } else { none }
}

// No value is on its way. One that awaits a result isn't.
pub spec fn Loads.is_idle(self, now: Cycle) -> Bool {
  every n in @ring.popped..@ring.history.size {
    if @ring.history[n].answer.arrives() is some(arrives) { arrives <= now }
  }
}

pub fn Loads.can_take(self, now: Cycle) -> Bool {
  not @ring.is_empty() and @ring.at(0).answer.arrives() is some(arrives) and arrives <= now
}
