// The proof that timing never changes what a finished run computes.
//
// Latencies, the cache and the queues' depths only choose the order of the streams' turns. Each
// queue has one writer and one reader, so two turns that are both possible can be swapped. It
// follows that an ending that's in reach stays in reach, whichever stream has the next turn.

import ./instructions { Stream }
import ./machine { Machine }
import ./untimed { State }

// Two machines that were given the same programs and memory, and have both finished, have the same
// registers and words, and have sent the same values through their queues.
pub proof fn finished_runs_agree(a: Machine, b: Machine) {
  require a.start() == b.start(), a.has_finished(), b.has_finished()
  claim a.queues.memory.values() == b.queues.memory.values()
  claim a.fetch.registers == b.fetch.registers and a.compute.registers == b.compute.registers
  claim a.queues.traffic() == b.queues.traffic()

  others_can_follow(a, b)
  holds_latest_stores(a)
  holds_latest_stores(b)
}

// If one of them has finished, the other never meets a fault, or halts with an unpaired store.
pub proof fn other_timing_is_harmless(finished: Machine, other: Machine) {
  require finished.start() == other.start(), finished.has_finished()
  claim not faults(other.state())
  claim if both_halted(other.state()) {
    other.queues.memory.addresses.size == other.queues.memory.results.size
  }

  others_can_follow(finished, other)
}

// A finished run leaves each word with the result of the latest store to it, or its first value.
pub proof fn holds_latest_stores(run: Machine) {
  require run.has_finished()
  claim every address, value in run.queues.memory.values() {
    run.queues.traffic().word(address) == value
  }
}

proof fn others_can_follow(finished: Machine, other: Machine) {
  require finished.start() == other.start(), finished.has_finished()
  claim reaches(other.state(), finished.state(), finished.turns.size)

  reached_by_turns(finished.start(), finished.turns, finished.state(), 0)
  in_reach_after_turns(other.start(), other.turns, finished.state(), finished.turns.size)
}

spec fn both_halted(state: State) -> Bool {
  state.fetch.has_halted() and state.compute.has_halted()
}

spec fn faults(state: State) -> Bool {
  words = state.queued.image.size
  state.fetch.faults(words) or state.compute.faults(words)
}

// Neither stream has an instruction that belongs to the other.
spec fn keeps_roles(state: State) -> Bool {
  (every instruction in state.fetch.code { instruction.op.owner != :compute })
    and every instruction in state.compute.code { instruction.op.owner != :fetch }
}

// Some order of at most this many turns leads from one state to the other.
spec fn reaches(from: State, to: State, turns: Int) -> Bool {
  decreases turns
  claim if result and both_halted(from) { from == to }
  claim if result and faults(from) { faults(to) }

  if from == to { return true }
  turns > 0
    and (reaches(from.after(:fetch), to, turns - 1) or reaches(from.after(:compute), to, turns - 1))
}

proof fn reached_by_turns(start: State, turns: [Stream], end: State, more: Int) {
  require more >= 0, reaches(start.after_all(turns), end, more)
  claim reaches(start, end, turns.size + more)

  if turns.size > 0 {
    reached_by_turns(start, turns[..turns.size - 1], end, more + 1)
  }
}

proof fn in_reach_after_turns(start: State, turns: [Stream], end: State, most: Int) {
  require keeps_roles(start), both_halted(end), reaches(start, end, most)
  claim keeps_roles(start.after_all(turns)) and reaches(start.after_all(turns), end, most)

  if turns.last() is some(last) {
    earlier = turns[..turns.size - 1]
    in_reach_after_turns(start, earlier, end, most)
    in_reach_after_turn(start.after_all(earlier), last, end, most)
  }
}

proof fn in_reach_after_turn(from: State, turn: Stream, end: State, most: Int) {
  require keeps_roles(from), both_halted(end), reaches(from, end, most)
  decreases most
  claim reaches(from.after(turn), end, most)

  if from == end { return }

  // The known way to the end starts with `first`.
  first: Stream = if reaches(from.after(:fetch), end, most - 1) { :fetch } else { :compute }
  in_reach_after_turn(from.after(first), turn, end, most - 1)
  spare_turn(from.after(turn), end, most - 1)
  turns_commute(from)
}

proof fn spare_turn(from: State, to: State, turns: Int) {
  decreases turns
  claim if reaches(from, to, turns) { reaches(from, to, turns + 1) }

  if turns > 0 {
    spare_turn(from.after(:fetch), to, turns - 1)
    spare_turn(from.after(:compute), to, turns - 1)
  }
}

proof fn turns_commute(from: State) {
  require keeps_roles(from)
  claim from.after(:fetch) == from
    or from.after(:compute) == from
    or from.after(:fetch).after(:compute) == from.after(:compute).after(:fetch)
}
