// Runs that are worked by hand. Those on generated programs are in generated_runs.tests.
import ./cache { Latency }
import ./generators { program }

// Every queue holds two values, and a word takes 10 cycles the first time and 1 after that.
fn machine_for(fetch: Str, compute: Str, forward: Latency? = none) -> Machine {
  Machine.new(
    program(fetch, :fetch),
    program(compute, :compute),
    [10, 11, 12, 13],
    Depths { operand: 2, index: 2, address: 2, result: 2, reply: 2 },
    Timing { hit: 1, miss: 10, lines: 4, line_words: 1, forward },
  )
}

test "a run, worked by hand" {
  // Words 0 and 1 are requested in cycles 0 and 1, and taken in 10 and 11. The sum is put in 13,
  // and written in 23. Only then can it be loaded, and it's taken in 24.
  var machine = machine_for(
    "load 0; load 1; store 2; load 2",
    "take r1; take r2; add r1, r1, r2; put r1; take r3",
  )

  expect machine.run(1000) == :finished and machine.now == 25
  expect machine.queues.memory.values() == [10, 11, 21, 13] and machine.compute.registers[3] == 21

  fetch = machine.fetch_time
  expect fetch.spent(:working) == 4 and fetch.spent(:operand_full) == 8
  expect fetch.spent(:unfinished_store) == 12 and fetch.spent(:halted) == 1
  compute = machine.compute_time
  expect compute.spent(:working) == 5 and compute.spent(:operand_in_flight) == 11
  expect compute.spent(:operand_empty) == 9
}

test "the same run, with forwarding" {
  // The last load now runs in cycle 11, as soon as there's room. The sum is put in 13, so it's
  // taken in 16. The run still lasts until it has been written.
  var machine = machine_for(
    "load 0; load 1; store 2; load 2",
    "take r1; take r2; add r1, r1, r2; put r1; take r3",
    forward: 3,
  )

  expect machine.run(1000) == :finished and machine.now == 23
  expect machine.queues.memory.values() == [10, 11, 21, 13] and machine.compute.registers[3] == 21
  expect machine.fetch_time.spent(:unfinished_store) == 0
  expect machine.compute_time.spent(:operand_forwarding) == 2
  expect machine.queues.lead.cycles.mean_tenths() == 83  // The leads are 10, 10 and 5.
}

fn stuck_on(fetch: Str, compute: Str, forward: Latency? = none) -> (Activity, Activity) {
  var machine = machine_for(fetch, compute, forward)
  expect machine.run(1000) == :deadlock
  (machine.fetch_time.latest, machine.compute_time.latest)
}

test "a deadlock says what each stream is waiting for" {
  expect stuck_on("take_reply r1", "take r1") == (:reply_empty, :operand_empty)
  expect stuck_on("store 0; load 0", "take r1; put r1") == (:unfinished_store, :operand_empty)
  expect stuck_on("a: load 0; jump a", "a: put 1; jump a") == (:operand_full, :result_full)
  expect stuck_on("a: store 0; jump a", "a: reply 1; jump a") == (:address_full, :reply_full)
  expect stuck_on("a: load_index 0; jump a", "halt") == (:index_full, :halted)
  expect stuck_on("take_index r1", "halt") == (:index_empty, :halted)
  expect stuck_on("halt", "take r1") == (:halted, :operand_empty)
}

test "a load whose result can never come doesn't prevent a deadlock" {
  expect stuck_on("store 0; load 0", "take r1; put r1", 1) == (:halted, :operand_no_result)
  expect stuck_on("store 0; load_index 0; take_index r1", "halt", 1) == (:index_no_result, :halted)
  expect stuck_on("store 0; a: load 0; jump a", "halt", 1) == (:operand_full, :halted)
}

test "a value that's being forwarded is outstanding, even behind a load that has no result" {
  var machine = machine_for(
    "store 0; store 1; {each("load 1; load 0", "load_index 1; load_index 0")}; take_reply r1",
    "set r1, 1; set r1, 2; set r1, 3; set r1, 4; put r1",
    forward: 50,
  )

  expect machine.run(1000) == :deadlock and machine.now == 54
}

test "a deadlock isn't declared while a request is outstanding" {
  var machine = machine_for(
    "{each("load", "load_index", "store")} 0; take_reply r1",
    "put 1; a: reply 1; jump a",
  )
  expect machine.run(1000) == :deadlock and machine.now == 10
}

test "a store with only one of its halves fails the run" {
  var machine =
    each(machine_for("store 0; store 1", "put 5"), machine_for("store 0", "put 5; put 6"))
  expect machine.run(1000) == :unpaired and machine.queues.memory.values() == [5, 11, 12, 13]
}

test "a fault stops both streams at the end of its cycle" {
  var machine = machine_for("set r1, 4; load r1", "a: jump a")
  expect machine.run(1000) == :fault and machine.now == 2 and machine.fetch.at == 1
  expect machine.fetch_time.latest == :bad_address and machine.compute_time.spent(:working) == 2
}

test "the cycle limit is exact" {
  limit = each(0..=12)
  var machine = machine_for("store 0", "put 5")
  expect machine.run(limit) == if limit < 10 { :cycle_limit } else { :finished }
  expect machine.now == min(limit, 10)
}
