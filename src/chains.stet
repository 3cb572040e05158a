// The loads that await one result form a chain, so that the result can reach them without a search
// of their queue. A chain starts at its newest load, and each load's `earlier` is the next. Loads
// are named by their numbers in the queue's ring.

must only panic explicitly

import ./answers { Loaded }
import ./cache { Cycle, Latency }
import ./forwarding { Offer, is_answered }
import ./ring { Depth, Ring }
import ./traffic { Source }

// The end of a chain.
const no_load = -1

// For the next store to be paired, and each after it, the newest load that awaits its result. It
// only goes as far as the last that's awaited.
pub type Chains { newest: Ring<Int> }
  claim every method { @depth() == (old self).depth() }

pub fn Chains.new(depth: Depth) -> Chains {
  claim result.size() == 0 and result.depth() == depth

  Chains { newest: Ring.new(depth, no_load) }
}

pub spec fn Chains.size(self) -> Int { @newest.size }

pub spec fn Chains.depth(self) -> Int { @newest.depth() }

pub fn Chains.is_empty(self) -> Bool { @newest.is_empty() }

// Each chain has all the loads that await its result, and no others. `sources` says where each
// load's value comes from, and `next_store` is the next store to be paired.
pub spec fn Chains.links(self, loads: Ring<Loaded>, sources: [Source], next_store: Int) -> Bool {
  sources.size == loads.history.size
    and (every at in @newest.popped..@newest.history.size {
      is_newest(
        @newest.history[at],
        :nth_store(next_store + at - @newest.popped),
        sources,
        sources.size,
      )
    })
    and every n in 0..sources.size {
      if loads.history[n].answer is :awaited(_, earlier) {
        n >= loads.popped
          and sources[n] is :nth_store(store)
          and 0 <= store < next_store + @size()
          and is_newest(earlier, sources[n], sources, n)
      }
    }
}

// Of the first `count` loads, this is the last that has this source.
spec fn is_newest(load: Int, source: Source, sources: [Source], count: Int) -> Bool {
  no_load <= load < count <= sources.size
    and (load == no_load or sources[load] == source)
    and every n in load + 1..count { sources[n] != source }
}

// Makes this load the newest in the chain that has `ahead` others before it, and returns the load
// that was.
pub inline fn Chains.join(edit self, ahead: Size, load: Int) -> Int {
  proved require ahead < @depth()

  @reach(ahead)
  earlier = @newest.at(ahead)
  @newest.set(ahead, load)
  earlier
}

// Adds empty chains, until there's one in this place.
fn Chains.reach(edit self, place: Size) {
  require place < @newest.depth()
  claim @size() == max((old self).size(), place + 1) and @newest.popped == old @newest.popped
  claim every at, load in @newest.history { load == ((old @newest).history.get(at) else no_load) }
  claim terminates

  while @newest.size <= place { @newest.push(no_load) }
}

// Removes the chain of the store that has just been paired, and returns its newest load.
pub inline fn Chains.pop(edit self) -> Int {
  require not @is_empty()

  @newest.pop()
}

// Answers each load in the chain that starts at `newest`. It's inline because a call here slows
// the whole run loop, even when nothing is forwarded.
pub inline fn answer_chain(
  edit loads: Ring<Loaded>,
  newest: Int,
  offer: Offer,
  now: Cycle,
  delay: Latency,
  sources: ProofOnly<List<Source>>,
  source: ProofOnly<Source>,
) {
  proved require sources.size == loads.history.size
    and is_newest(newest, source, sources, sources.size)
  proved require every n in 0..sources.size {
    if sources[n] == source {
      n >= loads.popped
        and loads.history[n].answer is :awaited(_, earlier)
        and is_newest(earlier, source, sources, n)
    }
  }

  claim loads.popped == old loads.popped
    and loads.size == old loads.size
    and loads.depth() == (old loads).depth()
  claim every n in 0..sources.size {
    if sources[n] == source {
      is_answered(loads.history[n], (old loads).history[n], offer, now, delay)
    } else {
      loads.history[n] == (old loads).history[n]
    }
  }

  claim terminates

  var load = newest
  while load > no_load {
    invariant no_load <= load < sources.size and (load == no_load or sources[load] == source)
    invariant every n in 0..sources.size {
      if n > load and sources[n] == source {
        is_answered(loads.history[n], (old loads).history[n], offer, now, delay)
      } else {
        loads.history[n] == (old loads).history[n]
      }
    }

    decreases load - no_load

    place = load - loads.popped
    Loaded { requested, answer } = loads.at(place)
    :awaited(_, earlier) = answer else never
    loads.set(place, Loaded { requested, answer: offer.answer(max(requested, now) + delay) })
    load = earlier
  }
}
