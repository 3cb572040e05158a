// How the report is laid out.
import server/scenarios
import ../main { run_sources, with_tool }

// This is the run that machine.tests works through by hand.
test "a report has the ending, the lead, each stream's time, the queues and memory" with scenarios {
  with_tool(() => {
    result = run_sources(
      "load 0; load 1; store 2; load 2",
      "take r1; take r2; add r1, r1, r2; put r1; take r3",
      "--depth 2 --hit 1 --miss 10 --line-words 1",
    )

    expect result.stdout == """
      Finished after 25 cycles.

      Fetch's lead   mean  most
        in operands   1.3     2
        in cycles     7.0    10

      Fetch                                                                 cycles  share
        waiting on the address queue: a load is behind an unfinished store      12  48.0%
        waiting on the operand queue: it's full                                  8  32.0%
        working                                                                  4  16.0%
        halted                                                                   1   4.0%

      Compute                                                 cycles  share
        waiting on the operand queue: memory hasn't answered      11  44.0%
        waiting on the operand queue: it's empty                   9  36.0%
        working                                                    5  20.0%

      Queue      depth  peak  passed  left
        operand      2     2       3     0
        index        2     0       0     0
        address      2     1       1     0
        result       2     1       1     0
        reply        2     0       0     0

      Memory: 4 words, 1 cache hit, 3 misses.

      """
  })
}

test "each queue's figures are in its own row" with scenarios {
  with_tool(() => {
    result = run_sources(
      "send 1; send 2; send 3; load_index 0; load_index 1; take_index r1; "
        + "store 0; store 1; store 2; take_reply r1",
      "take r1; put r1; reply 1; reply 2; reply 3; reply 4",
      "--operand-depth 5 --index-depth 6 --address-depth 7 --result-depth 8 --reply-depth 9",
    )

    expect result.stdout.contains("""
      Queue      depth  peak  passed  left
        operand      5     2       1     2
        index        6     2       1     1
        address      7     3       1     2
        result       8     1       1     0
        reply        9     4       1     3
      """)
  })
}

test "a run that takes no operands has no lead" with scenarios {
  with_tool(() => {
    stdout = run_sources("halt", "halt").stdout
    expect stdout.starts_with("Finished after 0 cycles.\n\nCompute took no operands.\n")
  })
}

test "the index queue's rows tie in the order of memory, no result and forwarding" with scenarios {
  with_tool(() => {
    stdout = run_sources(
      "load_index 0; take_index r1; store 1; load_index 1; take_index r1",
      "set r1, 3; a: sub r1, r1, 1; bne r1, r0, a; put 1",
      "--hit 3 --miss 3 --forward 3",
    ).stdout

    expect stdout.contains("""
      waiting on the index queue: memory hasn't answered            2  18.2%
        waiting on the index queue: a store has no result yet         2  18.2%
        waiting on the index queue: a result is being forwarded       2  18.2%
      """)
  })
}

test "the operand queue's rows tie in the order of memory, no result and forwarding"
    with scenarios {
  with_tool(() => {
    stdout = run_sources(
      "load 0; store 1; load 1; store 2; load 2; a: jump a",
      "take r1; put 1; take r1; take r1",
      "--hit 2 --miss 2 --forward 3 --max-cycles 9",
    ).stdout

    expect stdout.contains("""
      waiting on the operand queue: memory hasn't answered            2  22.2%
        waiting on the operand queue: a store has no result yet         2  22.2%
        waiting on the operand queue: a result is being forwarded       2  22.2%
      """)
  })
}

test "with --forward, the last line counts the loads, however the run ends" with scenarios {
  zeros = "0 loads, 0"
  (fetch, compute, counts) = each(
    ("halt", "halt", zeros),
    ("load 9", "halt", zeros),
    ("take_reply r1", "halt", zeros),
    ("store 0", "halt", zeros),
    ("jump 0", "halt", zeros),
    ("store 0; a: load 0; load_index 0; jump a", "halt", "2,000 loads, 2,000"),
  )

  with_tool(() => {
    stdout = run_sources(fetch, compute, "--forward 2 --depth 1000 --max-cycles 5000").stdout
    expect stdout.ends_with("misses.\nForwarded: {counts} before the result was queued.\n")
  })
}
