// What --forward does to a run.
import server/scenarios { read_file }
import ../main { outcome, run_sources, with_tool }

test "a word that's updated in place is forwarded each time" with scenarios {
  with_tool(() => {
    result = run_sources(
      "load 0; store 0; load 0; store 0; load 0; store 1",
      "take r1; put r1+1; take r1; put r1+1; take r1; put r1",
      "--out o --hit 2 --miss 10 --forward 3",
      memory: "5 0",
    )

    expect result.exit_code == 0 and read_file("o") == "7\n7\n"
    expect result.stdout == """
      Finished after 21 cycles.

      Fetch's lead   mean  most
        in operands   2.0     3
        in cycles    12.0    14

      Fetch      cycles  share
        halted       15  71.4%
        working       6  28.6%

      Compute                                                      cycles  share
        waiting on the operand queue: memory hasn't answered           10  47.6%
        working                                                         6  28.6%
        waiting on the operand queue: a result is being forwarded       4  19.0%
        halted                                                          1   4.8%

      Queue      depth  peak  passed  left
        operand     32     3       3     0
        index       32     0       0     0
        address     32     3       3     0
        result      32     1       3     0
        reply       32     0       0     0

      Memory: 2 words, 3 cache hits, 1 miss.
      Forwarded: 2 loads, 2 before the result was queued.

      """
  })
}

test "a forwarded load keeps its value, whatever is stored afterwards" with scenarios {
  with_tool(() => {
    result = run_sources(
      "store 0; store 0; load 0; store 0; store 1",
      "put 1; put 2; put 3; set r2, 8; wait: sub r2, r2, 1; bne r2, r0, wait; "
        + "take r1; sub r3, r1, 2; beq r3, r0, right; div r3, r3, 0; right: put r1",
      "--out o --hit 2 --miss 5 --address-depth 2 --forward 1",
      memory: "9 9",
    )

    expect result.exit_code == 0 and read_file("o") == "3\n2\n"
    expect result.stdout == """
      Finished after 25 cycles.

      Fetch's lead   mean  most
        in operands   1.0     1
        in cycles    18.0    18

      Fetch                                      cycles  share
        halted                                       18  72.0%
        working                                       5  20.0%
        waiting on the address queue: it's full       2   8.0%

      Compute    cycles  share
        working      24  96.0%
        halted        1   4.0%

      Queue      depth  peak  passed  left
        operand     32     1       1     0
        index       32     0       0     0
        address      2     2       4     0
        result      32     3       4     0
        reply       32     0       0     0

      Memory: 2 words, 3 cache hits, 1 miss.
      Forwarded: 1 load, 0 before the result was queued.

      """
  })
}

test "loads in both queues await one result" with scenarios {
  with_tool(() => {
    result = run_sources(
      "store 0; load_index 0; send 1; load 0; take_index r1; store r1",
      "take r1; add r1, r1, 1; add r1, r1, 0; add r1, r1, 0; put r1; take r2; put r2+39",
      "--out o --hit 2 --miss 6 --forward 4",
      memory: "99 0 0",
    )

    expect result.exit_code == 0 and read_file("o") == "2\n0\n41\n"
    expect result.stdout == """
      Finished after 13 cycles.

      Fetch's lead   mean  most
        in operands   1.0     1
        in cycles     3.5     7

      Fetch                                                      cycles  share
        working                                                       6  46.2%
        waiting on the index queue: a store has no result yet         3  23.1%
        waiting on the index queue: a result is being forwarded       3  23.1%
        halted                                                        1   7.7%

      Compute                                                      cycles  share
        working                                                         7  53.8%
        waiting on the operand queue: a result is being forwarded       3  23.1%
        waiting on the operand queue: it's empty                        2  15.4%
        halted                                                          1   7.7%

      Queue      depth  peak  passed  left
        operand     32     1       2     0
        index       32     1       1     0
        address     32     2       2     0
        result      32     2       2     0
        reply       32     0       0     0

      Memory: 3 words, 1 cache hit, 1 miss.
      Forwarded: 2 loads, 2 before the result was queued.

      """
  })
}

test "without --forward, a load deadlocks if its store's result needs a later operand"
    with scenarios {
  with_tool(() => {
    result = run_sources(
      "store 0; load_index 0; send 1; load 0; take_index r1; store r1",
      "take r1; add r1, r1, 1; add r1, r1, 0; add r1, r1, 0; put r1; take r2; put r2+39",
      "--hit 2 --miss 6",
      memory: "99 0 0",
    )

    expect result.exit_code == 1
    expect result.stdout == """
      Deadlock after 1 cycle, with no memory request outstanding.
        fetch is waiting on the address queue at instruction 1 (load_index 0): a load is behind an unfinished store (word 0)
        compute is waiting on the operand queue at instruction 0 (take r1): it's empty

      Compute took no operands.

      Fetch      cycles   share
        working       1  100.0%

      Compute                                     cycles   share
        waiting on the operand queue: it's empty       1  100.0%

      Queue      depth  peak  passed  left
        operand     32     0       0     0
        index       32     0       0     0
        address     32     1       0     1
        result      32     0       0     0
        reply       32     0       0     0

      Memory: 3 words, 0 cache hits, 0 misses.

      """
  })
}

test "a run lasts until a forwarded value arrives, even if nobody takes it" with scenarios {
  with_tool(() => {
    result =
      run_sources("store 0; load 0; load 0", "put 8", "--hit 2 --miss 6 --forward 50", memory: "4")

    expect result.exit_code == 0
    expect result.stdout == """
      Finished after 52 cycles.

      Compute took no operands.

      Fetch      cycles  share
        halted       49  94.2%
        working       3   5.8%

      Compute    cycles  share
        halted       51  98.1%
        working       1   1.9%

      Queue      depth  peak  passed  left
        operand     32     2       0     2
        index       32     0       0     0
        address     32     1       1     0
        result      32     1       1     0
        reply       32     0       0     0

      Memory: 1 word, 0 cache hits, 1 miss.
      Forwarded: 2 loads, 0 before the result was queued.

      """
  })
}

test "a load with no result doesn't prevent an unpaired store" with scenarios {
  with_tool(() => {
    result = run_sources("store 0; load 0", "halt", "--forward 5", memory: "4")

    expect result.exit_code == 1
    expect result.stdout == """
      Unpaired store after 2 cycles: both streams halted with no result for 1 address.

      Compute took no operands.

      Fetch      cycles   share
        working       2  100.0%

      Compute   cycles   share
        halted       2  100.0%

      Queue      depth  peak  passed  left
        operand     32     1       0     1
        index       32     0       0     0
        address     32     1       0     1
        result      32     0       0     0
        reply       32     0       0     0

      Memory: 1 word, 0 cache hits, 0 misses.
      Forwarded: 1 load, 1 before the result was queued.

      """
  })
}

test "a deadlock names the word whose store has no result" with scenarios {
  with_tool(() => {
    result = run_sources(
      "load 0; store 1; load 1; take_reply r1",
      "take r1; take r1; put r1; reply r1",
      "--hit 2 --miss 6 --forward 1",
      memory: "4 4",
    )

    expect result.exit_code == 1
    expect result.stdout == """
      Deadlock after 7 cycles, with no memory request outstanding.
        fetch is waiting on the reply queue at instruction 3 (take_reply r1): it's empty
        compute is waiting on the operand queue at instruction 1 (take r1): a store has no result yet (word 1)

      Fetch's lead   mean  most
        in operands   2.0     2
        in cycles     6.0     6

      Fetch                                     cycles  share
        waiting on the reply queue: it's empty       4  57.1%
        working                                      3  42.9%

      Compute                                                 cycles  share
        waiting on the operand queue: memory hasn't answered       6  85.7%
        working                                                    1  14.3%

      Queue      depth  peak  passed  left
        operand     32     2       1     1
        index       32     0       0     0
        address     32     1       0     1
        result      32     0       0     0
        reply       32     0       0     0

      Memory: 2 words, 0 cache hits, 1 miss.
      Forwarded: 1 load, 1 before the result was queued.

      """
  })
}

test "a deadlock or a fault gives the word, only if its store has no result" with scenarios {
  no_result = "a store has no result yet (word 3)"
  forwarding = "a result is being forwarded"
  index = "fetch is waiting on the index queue at instruction 3 (take_index r1)"
  operand = "compute is waiting on the operand queue at instruction"
  takes_index = "store 3; load_index 3; send 0; take_index r1"
  (fetch, compute, ending, line) = each(
    (takes_index, "halt", "Deadlock", "{index}: {no_result}"),
    (takes_index, "take r1; div r1, r1, 0", "Fault", "{index}: {no_result}"),
    (takes_index, "put 1; take r1; div r1, r1, 0", "Fault", "{index}: {forwarding}"),
    ("store 3; load 3; load 4", "take r1", "Fault", "{operand} 0 (take r1): {no_result}"),
    ("store 3; load 3; load 4", "put 1; take r1", "Fault", "{operand} 1 (take r1): {forwarding}"),
  )

  with_tool(() => {
    (exit_code, lines) = outcome(run_sources(fetch, compute, "--forward 9"))
    expect exit_code == 1 and lines[0].starts_with(ending) and lines.has("  {line}")
  })
}
