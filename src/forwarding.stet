// What a load finds at its address, and when a value that's forwarded to it arrives.

must only panic explicitly

import ./answers { Answer, Loaded }
import ./cache { Cycle, Due, Latency }
import ./memory { Memory, Write }
import ./ring { Ring }
import ./traffic { Source }

// What a paired store has for the loads behind it. If the value is a `store_add`'s total, `added`
// is when that store finishes.
pub data Offer { value: Int, added: Due? }

pub fn Offer.new(write: Write, finish: Due) -> Offer {
  Offer { value: write.value, added: if write.adds { finish } else { none } }
}

// What this store has to offer, or none if it isn't paired.
pub spec fn offer_of(from: Memory, finish_times: Ring<Due>, store: Int) -> Offer? {
  finish = try finish_times.history.get(store)
  value = try from.written.get(store)
  Offer { value, added: if from.is_addition(store) { finish } else { none } }
}

// The answer to a load that forwarding alone would deliver at `due`.
pub fn Offer.answer(self, due: Due) -> Answer {
  if @added is some(finish) and finish > due {
    :scheduled(@value, finish, :memory)
  } else {
    :scheduled(@value, due, :forwarding)
  }
}

// The value arrives once both the forwarding and any adding are done, and its wait is put down to
// the later of them, or to forwarding on a tie.
pub spec fn is_forwarded(answer: Answer, offer: Offer, due: Int) -> Bool {
  answer.value() == offer.value and match answer {
    :scheduled(_, arrives, :forwarding) => arrives == due and (offer.added else due) <= due
    :scheduled(_, arrives, :memory) => arrives == offer.added and arrives > due
    :awaited(_, _) => false
  }
}

// A load that awaited its result now has it. The delay counts from the later of the two.
pub spec fn is_answered(load: Loaded, was: Loaded, offer: Offer, now: Int, delay: Int) -> Bool {
  load.requested == was.requested
    and is_forwarded(load.answer, offer, max(was.requested, now) + delay)
}

// The state of the latest store to a word.
pub type Found =
  | in_memory(value: Int)  // It has finished, or there was none.
  | paired(Offer)          // It has its result, and is being written.
  | unpaired(ahead: Size)  // It has no result, and nor do this many stores before it.

// `finish_times` says when each of memory's paired stores finishes.
pub inline fn look_up(from: Memory, finish_times: Ring<Due>, address: Size) -> Found {
  proved require address < from.size()
  proved require finish_times.size == from.paired()
    and finish_times.popped == from.address_queue.popped
  claim result.is_from(from.source(address), from.written)
  claim match result {
    :in_memory(value) => from.load(address) == value
    :paired(offer) => from.load(address) is none
      and offer_of(from, finish_times, from.latest_store(address)) == offer
    :unpaired(_) => from.load(address) is none
  }

  if from.load(address) is some(value) { return :in_memory(value) }
  store = from.latest_store(address)
  if store < finish_times.pushed() {
    :paired(Offer.new(from.write_of(store), finish_times.nth(store)))
  } else {
    :unpaired(store - finish_times.pushed())
  }
}

// What was found is this source's value, or else names its store.
pub spec fn Found.is_from(self, source: Source, written: [Int]) -> Bool {
  match self {
    :in_memory(value) => source.value(written) == value
    :paired(offer) => source.value(written) == offer.value
    :unpaired(ahead) => source == :nth_store(written.size + ahead)
  }
}

// The answer that a load gets as it runs. If its store is paired, the delay counts from the load.
pub spec fn Found.is_answered_by(
  self,
  answer: Answer,
  address: Size,
  now: Cycle,
  delay: Latency?,
) -> Bool {
  match self {
    :in_memory(value) => answer is :scheduled(held, _, :memory) and held == value
    :paired(offer) => delay is some(cycles) and is_forwarded(answer, offer, now + cycles)
    :unpaired(_) => answer is :awaited(word, _) and word == address
  }
}
