// The proof that timing never changes what a finished run computes, and that forwarding never stops
// a run from finishing.
//
// Latencies, the cache, forwarding and the queues' depths only choose the order of the streams'
// turns. Each queue has one writer and one reader, so two turns that are both possible can be
// swapped. It follows that an ending that's in reach stays in reach, whichever stream goes next.

import ./instructions { Stream }
import ./machine { Ending, Machine }
import ./queues { Depths }
import ./ring
import ./untimed { State, fits }

// Two machines that were given the same programs and memory, and have both finished, have the same
// registers and words, and have sent the same values through their queues.
pub proof fn finished_runs_agree(a: Machine, b: Machine) {
  require a.start() == b.start(), a.has_finished(), b.has_finished()
  claim a.queues.memory.values() == b.queues.memory.values()
  claim a.fetch.registers == b.fetch.registers and a.compute.registers == b.compute.registers
  claim a.queues.traffic() == b.queues.traffic()

  others_can_follow(a, b, deepest)
  holds_latest_stores(a)
  holds_latest_stores(b)
}

// If one of them has finished, the other never meets a fault, or halts with an unpaired store.
pub proof fn other_timing_is_harmless(finished: Machine, other: Machine) {
  require finished.start() == other.start(), finished.has_finished()
  claim not faults(other.state())
  claim if both_halted(other.state()) {
    other.queues.memory.address_queue.size == other.queues.memory.result_queue.size
  }

  others_can_follow(finished, other, deepest)
}

// If one of them has finished, another that forwards and has the same depths can only finish too,
// or be stopped by its limit. It can't loop forever, since it never runs more instructions.
pub proof fn forwarding_finishes_too(finished: Machine, other: Machine, ending: Ending) {
  require finished.start() == other.start(), finished.has_finished()
  require other.queues.forward() is not none, other.queues.depths() == finished.queues.depths()
  require other.has_ended(ending)
  claim ending is :finished | :cycle_limit
  claim other.turns.size <= finished.turns.size

  others_can_follow(finished, other, other.queues.depths())
  other_timing_is_harmless(finished, other)
  deadlock_is_real(other)
}

// With forwarding, a machine that's deadlocked couldn't go on even if memory took no time.
pub proof fn deadlock_is_real(run: Machine) {
  require run.queues.forward() is not none
  claim if run.is_deadlocked() {
    not run.state().allows(:fetch, run.queues.depths())
      and not run.state().allows(:compute, run.queues.depths())
  }
}

// A finished run leaves each word with what the latest store to it wrote, or its first value.
pub proof fn holds_latest_stores(run: Machine) {
  require run.has_finished()
  claim every address, value in run.queues.memory.values() {
    run.queues.traffic().word(address) == value
  }
}

const deepest = Depths {
  operand: ring.max_depth,
  index: ring.max_depth,
  address: ring.max_depth,
  result: ring.max_depth,
  reply: ring.max_depth,
}

proof fn others_can_follow(finished: Machine, other: Machine, room: Depths) {
  require finished.start() == other.start(), finished.has_finished()
  require is_within(finished.queues.depths(), room), is_within(other.queues.depths(), room)
  claim reaches(other.state(), finished.state(), finished.turns.size - other.turns.size, room)

  // With this much room, the finished run's turns still lead to its end.
  more_room(finished.start(), finished.turns, finished.queues.depths(), room)
  reached_by_turns(finished.start(), finished.turns, finished.state(), 0, room)

  // The other's turns are allowed too, so they keep that end in reach.
  more_room(other.start(), other.turns, other.queues.depths(), room)
  in_reach_after_turns(other.start(), other.turns, finished.state(), finished.turns.size, room)
}

spec fn is_within(depths: Depths, room: Depths) -> Bool {
  depths.operand <= room.operand
    and depths.index <= room.index
    and depths.address <= room.address
    and depths.result <= room.result
    and depths.reply <= room.reply
}

proof fn more_room(start: State, turns: [Stream], depths: Depths, room: Depths) {
  require start.allows_all(turns, depths), is_within(depths, room)
  claim start.allows_all(turns, room)

  if turns.size > 0 { more_room(start, turns[..turns.size - 1], depths, room) }
}

spec fn both_halted(state: State) -> Bool {
  state.fetch.has_halted() and state.compute.has_halted()
}

spec fn faults(state: State) -> Bool {
  words = state.queued.image.size
  state.fetch.faults(words) or state.compute.faults(words)
}

// Neither stream has an instruction that belongs to the other.
spec fn keeps_roles(state: State) -> Bool {
  (every instruction in state.fetch.code { instruction.op.owner != :compute })
    and every instruction in state.compute.code { instruction.op.owner != :fetch }
}

// Some order of just this many turns leads from one state to the other.
spec fn reaches(from: State, to: State, turns: Int, room: Depths) -> Bool {
  decreases turns
  claim if result and both_halted(from) { from == to }
  claim if result and faults(from) { faults(to) }

  if turns <= 0 { return turns == 0 and from == to }
  (from.allows(:fetch, room) and reaches(from.after(:fetch), to, turns - 1, room))
    or (from.allows(:compute, room) and reaches(from.after(:compute), to, turns - 1, room))
}

proof fn reached_by_turns(start: State, turns: [Stream], end: State, more: Int, room: Depths) {
  require start.allows_all(turns, room), reaches(start.after_all(turns), end, more, room)
  claim reaches(start, end, turns.size + more, room)

  if turns.size > 0 {
    reached_by_turns(start, turns[..turns.size - 1], end, more + 1, room)
  }
}

proof fn in_reach_after_turns(start: State, turns: [Stream], end: State, all: Int, room: Depths) {
  require keeps_roles(start), both_halted(end), reaches(start, end, all, room)
  require start.allows_all(turns, room)
  claim keeps_roles(start.after_all(turns))
  claim reaches(start.after_all(turns), end, all - turns.size, room)

  if turns.last() is some(last) {
    earlier = turns[..turns.size - 1]
    in_reach_after_turns(start, earlier, end, all, room)
    in_reach_after_turn(start.after_all(earlier), last, end, all - earlier.size, room)
  }
}

proof fn in_reach_after_turn(from: State, turn: Stream, end: State, left: Int, room: Depths) {
  require keeps_roles(from), both_halted(end), reaches(from, end, left, room)
  require from.allows(turn, room)
  decreases left
  claim reaches(from.after(turn), end, left - 1, room)

  if reaches(from.after(turn), end, left - 1, room) { return }

  // So the known way to the end starts with the other stream.
  first: Stream = if turn is :fetch { :compute } else { :fetch }
  turns_commute(from, room)
  in_reach_after_turn(from.after(first), turn, end, left - 1, room)
}

proof fn turns_commute(from: State, room: Depths) {
  require keeps_roles(from), from.allows(:fetch, room), from.allows(:compute, room)
  claim from.after(:fetch).after(:compute) == from.after(:compute).after(:fetch)
  claim from.after(:fetch).allows(:compute, room) and from.after(:compute).allows(:fetch, room)
}
