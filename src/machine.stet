// The clock. In each cycle, the stores that are due finish, then fetch tries one instruction, and
// then compute does. Each sees what was done before it.

must only panic explicitly

import ./cache { Cycle, Timing }
import ./core { Core }
import ./instructions { Program }
import ./queues { Activity, Depths, Queues }

pub type Ending = finished | unpaired | deadlock | fault | cycle_limit

const activity_count = Activity.all.size

// How a stream has spent its time.
pub type Timesheet {
  cycles: [Int; activity_count] = [0; activity_count],
  pub readonly latest: Activity = :working,
}

pub fn Timesheet.spent(self, activity: Activity) -> Int { @cycles[Int(activity)] }

inline fn Timesheet.add(edit self, activity: Activity, cycles: Cycle) {
  @cycles[Int(activity)] += cycles
  @latest = activity
}

pub type Machine {
  pub readonly fetch: Core,
  pub readonly compute: Core,
  pub readonly queues: Queues,
  pub readonly now: Cycle = 0,
  pub readonly fetch_time: Timesheet = Timesheet {},
  pub readonly compute_time: Timesheet = Timesheet {},
}

pub fn Machine.new(
  take fetch: Program,
  take compute: Program,
  image: [Int],
  depths: Depths,
  timing: Timing,
) -> Machine {
  require fetch.stream == :fetch, compute.stream == :compute

  Machine {
    fetch: Core.new(fetch),
    compute: Core.new(compute),
    queues: Queues.new(image, depths, timing),
  }
}

// Runs until the machine stops, or its clock reads `limit`.
pub fn Machine.run(edit self, limit: Cycle) -> Ending {
  while @now < limit {
    if @advance(limit) is some(ending) { return ending }
  }

  // Halting takes no time, so a run may finish just as the clock runs out.
  @queues.finish_stores(@now)
  if @both_halted() and @queues.next_answer(@now) is none {
    @ending_at_rest()
  } else {
    :cycle_limit
  }
}

// Runs one cycle. If neither stream could work in it, this also skips the cycles up to memory's
// next answer, since they'd all be the same.
inline fn Machine.advance(edit self, limit: Cycle) -> Ending? {
  proved require @now < limit

  @queues.finish_stores(@now)
  fetch = @fetch.step(edit @queues, @now)
  compute = @compute.step(edit @queues, @now)

  if is_fault(fetch) or is_fault(compute) {
    @spend(fetch, compute, @now + 1)
    return :fault
  }

  if fetch is :working or compute is :working {
    @spend(fetch, compute, @now + 1)
  } else if @queues.next_answer(@now) is some(answer) {
    @spend(fetch, compute, min(answer, limit))
  } else {
    @spend(fetch, compute, @now)
    return @ending_at_rest()
  }

  none
}

fn is_fault(activity: Activity) -> Bool { activity is :bad_address | :zero_divisor }

inline fn Machine.spend(edit self, fetch: Activity, compute: Activity, until: Cycle) {
  proved require @now <= until

  @fetch_time.add(fetch, until - @now)
  @compute_time.add(compute, until - @now)
  @now = until
}

fn Machine.both_halted(self) -> Bool {
  @fetch.instruction().op is :halt and @compute.instruction().op is :halt
}

// How the run ends, given that neither stream can work and no request is outstanding.
fn Machine.ending_at_rest(self) -> Ending {
  if not @both_halted() { return :deadlock }
  memory = @queues.memory
  if memory.addresses.is_empty() and memory.results.is_empty() { :finished } else { :unpaired }
}
