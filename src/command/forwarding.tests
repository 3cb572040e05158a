// What --forward does to a run.
import server/scenarios { read_file }
import ../main { cycles_waiting, has_line, outcome, run_sources, whole_report, with_tool }

test "a word that's updated in place is forwarded each time" with scenarios {
  with_tool(() => {
    result = run_sources(
      "load 0; store 0; load 0; store 0; load 0; store 1",
      "take r1; put r1+1; take r1; put r1+1; take r1; put r1",
      "--out o --hit 2 --miss 10 --forward 3",
      memory: "5 0",
    )

    expect result.exit_code == 0 and read_file("o") == "7\n7\n"
    expect has_line(result, "Forwarded: 2 loads, 2 before the result was queued.")
    expect result.stdout == whole_report("updated_in_place")
  })
}

test "a forwarded load keeps its value, whatever is stored afterwards" with scenarios {
  with_tool(() => {
    result = run_sources(
      "store 0; store 0; load 0; store 0; store 1",
      "put 1; put 2; put 3; set r2, 8; wait: sub r2, r2, 1; bne r2, r0, wait; "
        + "take r1; sub r3, r1, 2; beq r3, r0, right; div r3, r3, 0; right: put r1",
      "--out o --hit 2 --miss 5 --address-depth 2 --forward 1",
      memory: "9 9",
    )

    expect result.exit_code == 0 and read_file("o") == "3\n2\n"
    expect has_line(result, "Forwarded: 1 load, 0 before the result was queued.")
    expect result.stdout == whole_report("stored_afterwards")
  })
}

test "loads in both queues await one result" with scenarios {
  with_tool(() => {
    result = run_sources(
      "store 0; load_index 0; send 1; load 0; take_index r1; store r1",
      "take r1; add r1, r1, 1; add r1, r1, 0; add r1, r1, 0; put r1; take r2; put r2+39",
      "--out o --hit 2 --miss 6 --forward 4",
      memory: "99 0 0",
    )

    expect result.exit_code == 0 and read_file("o") == "2\n0\n41\n"
    expect cycles_waiting(result, :index, "a result is being forwarded") == 3
    expect cycles_waiting(result, :operand, "a result is being forwarded") == 3
    expect has_line(result, "Forwarded: 2 loads, 2 before the result was queued.")
    expect result.stdout == whole_report("both_queues_await")
  })
}

test "without --forward, a load deadlocks if its store's result needs a later operand"
    with scenarios {
  with_tool(() => {
    result = run_sources(
      "store 0; load_index 0; send 1; load 0; take_index r1; store r1",
      "take r1; add r1, r1, 1; add r1, r1, 0; add r1, r1, 0; put r1; take r2; put r2+39",
      "--hit 2 --miss 6",
      memory: "99 0 0",
    )

    expect result.exit_code == 1
    expect result.stdout.contains("(load_index 0): a load is behind an unfinished store (word 0)")
    expect result.stdout == whole_report("deadlock_without_forwarding")
  })
}

test "a run lasts until a forwarded value arrives, even if nobody takes it" with scenarios {
  with_tool(() => {
    result =
      run_sources("store 0; load 0; load 0", "put 8", "--hit 2 --miss 6 --forward 50", memory: "4")

    expect result.exit_code == 0
    expect has_line(result, "Finished after 52 cycles.")
    expect result.stdout == whole_report("untaken_value")
  })
}

test "a load with no result doesn't prevent an unpaired store" with scenarios {
  with_tool(() => {
    result = run_sources("store 0; load 0", "halt", "--forward 5", memory: "4")

    expect result.exit_code == 1
    expect result.stdout.starts_with("Unpaired store after 2 cycles")
    expect result.stdout == whole_report("unpaired_with_load")
  })
}

test "a deadlock names the word whose store has no result" with scenarios {
  with_tool(() => {
    result = run_sources(
      "load 0; store 1; load 1; take_reply r1",
      "take r1; take r1; put r1; reply r1",
      "--hit 2 --miss 6 --forward 1",
      memory: "4 4",
    )

    expect result.exit_code == 1
    expect result.stdout.contains("(take r1): a store has no result yet (word 1)")
    expect result.stdout == whole_report("deadlock_with_no_result")
  })
}

test "a deadlock or a fault gives the word, only if its store has no result" with scenarios {
  no_result = "a store has no result yet (word 3)"
  forwarding = "a result is being forwarded"
  index = "fetch is waiting on the index queue at instruction 3 (take_index r1)"
  operand = "compute is waiting on the operand queue at instruction"
  takes_index = "store 3; load_index 3; send 0; take_index r1"
  (fetch, compute, ending, line) = each(
    (takes_index, "halt", "Deadlock", "{index}: {no_result}"),
    (takes_index, "take r1; div r1, r1, 0", "Fault", "{index}: {no_result}"),
    (takes_index, "put 1; take r1; div r1, r1, 0", "Fault", "{index}: {forwarding}"),
    ("store 3; load 3; load 4", "take r1", "Fault", "{operand} 0 (take r1): {no_result}"),
    ("store 3; load 3; load 4", "put 1; take r1", "Fault", "{operand} 1 (take r1): {forwarding}"),
  )

  with_tool(() => {
    (exit_code, lines) = outcome(run_sources(fetch, compute, "--forward 9"))
    expect exit_code == 1 and lines[0].starts_with(ending) and lines.has("  {line}")
  })
}
