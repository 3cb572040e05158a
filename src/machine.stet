// The clock. In each cycle, the stores that are due finish, then fetch tries one instruction, and
// then compute does. Each sees what was done before it.

must only panic explicitly

import ./cache { Cycle, Timing }
import ./core { Core }
import ./instructions { Program, Stream }
import ./queues { Activity, Depths, Queues }
import ./untimed { State, one_more_turn }

pub type Ending = finished | unpaired | deadlock | fault | cycle_limit

const activity_count = Activity.all.size

// How a stream has spent its time.
pub type Timesheet {
  cycles: [Int; activity_count] = [0; activity_count],
  pub readonly latest: Activity = :working,
}
  claim every spent in @cycles { spent >= 0 }

pub spec fn Timesheet.total(self) -> Int { @cycles.sum() }

pub fn Timesheet.spent(self, activity: Activity) -> Int { @cycles[Int(activity)] }

inline fn Timesheet.add(edit self, activity: Activity, cycles: Cycle) {
  proved require @total() + cycles <= cache.max_cycles
  claim @total() == (old self).total() + cycles and @latest == activity

  @cycles[Int(activity)] += cycles
  @latest = activity
}

pub type Machine {
  pub readonly fetch: Core,
  pub readonly compute: Core,
  pub readonly queues: Queues,
  pub readonly now: Cycle = 0,
  pub readonly fetch_time: Timesheet = Timesheet {},
  pub readonly compute_time: Timesheet = Timesheet {},

  // Which stream ran each instruction so far.
  pub readonly turns: ProofOnly<List<Stream>> = proof_only([]),
}
  // The untimed machine, with the same turns, has the same registers and has queued the same
  // values. So every load so far got what the latest store to its address leaves there.
  claim @state() == @start().after_all(@turns)
  claim @start().allows_all(@turns, @queues.depths())
  claim @fetch.program.stream == :fetch and @compute.program.stream == :compute

  // Each of a stream's cycles is counted once.
  claim @fetch_time.total() == @now and @compute_time.total() == @now

  // Stores finish when they're due, and no sooner.
  claim @queues.is_settled(@now) and @queues.finished_none_early(@now)

  // No load's value arrives before the `store_add` whose total it gets has finished.
  claim @queues.has_no_early_total(@queues.operands, @now)
  claim @queues.has_no_early_total(@queues.indexes, @now)

  // No queue's depth ever changes, and nor does forwarding.
  claim every method { @queues.depths() == (old @queues).depths() }
  claim every method { @queues.forward() == (old @queues).forward() }

pub spec fn Machine.state(self) -> State {
  State { fetch: @fetch.side(), compute: @compute.side(), queued: @queues.traffic() }
}

// The programs and the memory that it was given.
pub spec fn Machine.start(self) -> State {
  State.new(@fetch.program, @compute.program, @queues.memory.image)
}

pub fn Machine.new(
  take fetch: Program,
  take compute: Program,
  image: [Int],
  depths: Depths,
  timing: Timing,
) -> Machine {
  require fetch.stream == :fetch, compute.stream == :compute
  claim result.start() == State.new(fetch, compute, image) and result.turns.size == 0
  claim result.queues.depths() == depths and result.queues.forward() == timing.forward
  claim result.queues.cache.least_latency() == min(timing.hit, timing.miss)

  Machine {
    fetch: Core.new(fetch),
    compute: Core.new(compute),
    queues: Queues.new(image, depths, timing),
  }
}

// Runs until the machine stops, or its clock reads `limit`.
pub fn Machine.run(edit self, limit: Cycle) -> Ending {
  claim terminates
  claim never allocates

  // However it ends, it has done just what the untimed machine does with the same programs.
  claim @start() == (old self).start() and @state() == @start().after_all(@turns)

  // The ending is true of the machine, and the clock never passes the limit.
  claim @has_ended(result)
  claim if result is :cycle_limit { @now >= limit }
  claim old @now <= @now <= max(limit, old @now)

  // It stops at the first cycle that has an ending.
  claim every Machine.advance returned ending { ending is none or ending == result }
  claim before Machine.advance { Machine.advance never returned some(_) }

  // Halting and finding a deadlock take no time, so a run may end just as the clock runs out.
  while @now < limit or @is_stuck() {
    invariant every Machine.advance returned ending { ending is none }

    if @advance(limit) is some(ending) { return ending }
  }

  :cycle_limit
}

// Neither stream can ever work again, and no memory request is outstanding.
fn Machine.is_stuck(self) -> Bool {
  claim result == (@is_at_rest() or @is_deadlocked())

  (@fetch.has_halted() or @fetch.is_blocked(@queues, @now))
    and (@compute.has_halted() or @compute.is_blocked(@queues, @now))
    and @queues.next_answer(@now) is none
}

// Runs one cycle. If neither stream could work in it, this also skips the cycles up to memory's
// next answer, since they'd all be the same.
inline fn Machine.advance(edit self, limit: Cycle) -> Ending? {
  proved require @now < limit or @is_at_rest() or @is_deadlocked()

  // The run stops in the first cycle of a deadlock.
  claim (result == :deadlock) == (old self).is_deadlocked()

  // It also stops in the first cycle in which either stream tries an instruction that faults.
  claim (result == :fault) == ((old self).faults(old @fetch) or (old self).faults(old @compute))
  claim if result is some(ending) { ending is not :cycle_limit and @has_ended(ending) }
  claim if result is none { @now > old @now }
  claim old @now <= @now <= max(limit, old @now)
  claim @start() == (old self).start()

  // Each stream that works adds a turn, after which the untimed machine still agrees with this one.
  spec start = @start()
  spec depths = @queues.depths()
  fetch = @fetch.step(edit @queues, @now)
  proof if fetch is :working { one_more_turn(start, @turns, :fetch, @state(), depths) }
  @turns = proof_only(if fetch is :working { @turns + [:fetch] } else { @turns })
  prove @state() == start.after_all(@turns) and start.allows_all(@turns, depths)
  compute = @compute.step(edit @queues, @now)
  proof if compute is :working { one_more_turn(start, @turns, :compute, @state(), depths) }
  @turns = proof_only(if compute is :working { @turns + [:compute] } else { @turns })
  prove @state() == start.after_all(@turns) and start.allows_all(@turns, depths)

  if is_fault(fetch) or is_fault(compute) {
    // Memory keeps its size, so an address that was outside it still is when the cycle ends.
    prove @queues.memory.size() == (old @queues).memory.size()
    prove @is_fair_to(@fetch, fetch) and @is_fair_to(@compute, compute)
    @spend(fetch, compute, @now + 1)
    prove @names_real_fault()
    return :fault
  }

  if fetch is :working or compute is :working {
    @spend(fetch, compute, @now + 1)
  } else if @queues.next_answer(@now) is some(answer) {
    @spend(fetch, compute, min(answer, limit))
  } else {
    @spend(fetch, compute, @now)
    return @ending_at_rest()
  }

  none
}

fn is_fault(activity: Activity) -> Bool { activity is :bad_address | :zero_divisor }

inline fn Machine.spend(edit self, fetch: Activity, compute: Activity, until: Cycle) {
  proved require @now <= until
  claim @now == until

  @fetch_time.add(fetch, until - @now)
  @compute_time.add(compute, until - @now)
  @now = until
  @queues.finish_stores(@now)
}

fn Machine.both_halted(self) -> Bool { @fetch.has_halted() and @compute.has_halted() }

// How the run ends, given that neither stream can work and no request is outstanding.
fn Machine.ending_at_rest(self) -> Ending {
  if not @both_halted() { return :deadlock }
  memory = @queues.memory
  if memory.address_queue.is_empty() and memory.result_queue.is_empty() {
    :finished
  } else {
    :unpaired
  }
}

// What each ending says about the machine.
pub spec fn Machine.has_ended(self, ending: Ending) -> Bool {
  match ending {
    :finished => @has_finished()
    :unpaired => @is_at_rest()
      and @queues.memory.address_queue.is_empty() != @queues.memory.result_queue.is_empty()
    :deadlock => @is_deadlocked() and @names_awaited_queues()
    :fault => @names_real_fault()
    :cycle_limit => not @is_at_rest() and not @is_deadlocked()
  }
}

// No store was lost.
pub spec fn Machine.has_finished(self) -> Bool {
  @is_at_rest()
    and @queues.memory.address_queue.is_empty()
    and @queues.memory.result_queue.is_empty()
}

pub spec fn Machine.is_at_rest(self) -> Bool {
  @fetch.has_halted() and @compute.has_halted() and @queues.is_idle(@now)
}

pub spec fn Machine.faults(self, stream: Core) -> Bool {
  stream.side().faults(@queues.memory.size())
}

// A stream is blamed, and any that is has stopped at an instruction with the fault that's recorded.
pub spec fn Machine.names_real_fault(self) -> Bool {
  (fetch, compute) = (@fetch_time.latest, @compute_time.latest)
  (fetch is :bad_address | :zero_divisor or compute is :bad_address | :zero_divisor)
    and @is_fair_to(@fetch, fetch)
    and @is_fair_to(@compute, compute)
}

pub spec fn Machine.is_fair_to(self, stream: Core, recorded: Activity) -> Bool {
  match recorded {
    :bad_address => stream.side().uses_bad_address(@queues.memory.size())
    :zero_divisor => stream.side().divides_by_zero()
    :halted => stream.side().has_halted()
    else => true
  }
}

// Neither stream can go on, at least one has work left, and no memory request is outstanding.
pub spec fn Machine.is_deadlocked(self) -> Bool {
  (@fetch.has_halted() or @fetch.awaited(@queues, @now) is not none)
    and (@compute.has_halted() or @compute.awaited(@queues, @now) is not none)
    and not @both_halted()
    and @queues.is_idle(@now)
}

pub spec fn Machine.names_awaited_queues(self) -> Bool {
  @fetch_time.latest.queue == @fetch.awaited(@queues, @now)
    and @compute_time.latest.queue == @compute.awaited(@queues, @now)
    and (@fetch_time.latest is :halted) == @fetch.has_halted()
    and (@compute_time.latest is :halted) == @compute.has_halted()
}
