// What `store_add` does, and when a load gets its total.
import server/scenarios { read_file }
import ../main { run_sources, with_tool }

test "additions to one word are all kept" with scenarios {
  with_tool(() => {
    result = run_sources(
      "set r1, 1; store_add 0; store_add r1-1; store_add r1",
      "put 5; put 7; put 1",
      "--out o --hit 2 --miss 10",
      memory: "100 20",
    )

    expect result.exit_code == 0 and read_file("o") == "112\n21\n"
    expect result.stdout == """
      Finished after 11 cycles.

      Compute took no operands.

      Fetch      cycles  share
        halted        7  63.6%
        working       4  36.4%

      Compute    cycles  share
        halted        8  72.7%
        working       3  27.3%

      Queue      depth  peak  passed  left
        operand     32     0       0     0
        index       32     0       0     0
        address     32     3       3     0
        result      32     3       3     0
        reply       32     0       0     0

      Memory: 2 words, 2 cache hits, 1 miss.

      """
  })
}

test "store_add wraps, and mixes with store on one word" with scenarios {
  with_tool(() => {
    result = run_sources(
      "set r1, 1; set r2, 2; store_add 0; store_add r1; store r1; store_add r1; store_add r2",
      "put 1; put 3; put 10; put 4; sub r1, r0, 5; put r1",
      "--out o --depth 2 --line-words 1 --hit 2 --miss 10",
      memory: "9223372036854775807 6 50",
    )

    expect result.exit_code == 0 and read_file("o") == "-9223372036854775808\n14\n45\n"
    expect result.stdout == """
      Finished after 25 cycles.

      Compute took no operands.

      Fetch                                      cycles  share
        halted                                       10  40.0%
        waiting on the address queue: it's full       8  32.0%
        working                                       7  28.0%

      Compute                                   cycles  share
        waiting on the result queue: it's full      10  40.0%
        halted                                       9  36.0%
        working                                      6  24.0%

      Queue      depth  peak  passed  left
        operand      2     0       0     0
        index        2     0       0     0
        address      2     2       5     0
        result       2     2       5     0
        reply        2     0       0     0

      Memory: 3 words, 2 cache hits, 3 misses.

      """
  })
}

test "store_add waits for room in the address queue" with scenarios {
  with_tool(() => {
    result = run_sources(
      "store 0; store_add 1; send 1",
      "take r1; put r1; put r1",
      "--address-depth 1 --hit 2 --miss 10",
      memory: "0 0",
    )

    expect result.exit_code == 1
    expect result.stdout == """
      Deadlock after 1 cycle, with no memory request outstanding.
        fetch is waiting on the address queue at instruction 1 (store_add 1): it's full
        compute is waiting on the operand queue at instruction 0 (take r1): it's empty

      Compute took no operands.

      Fetch      cycles   share
        working       1  100.0%

      Compute                                     cycles   share
        waiting on the operand queue: it's empty       1  100.0%

      Queue      depth  peak  passed  left
        operand     32     0       0     0
        index       32     0       0     0
        address      1     1       0     1
        result      32     0       0     0
        reply       32     0       0     0

      Memory: 2 words, 0 cache hits, 0 misses.

      """
  })
}

test "store_add faults outside memory" with scenarios {
  with_tool(() => {
    result = run_sources("set r1, 1; store_add r1+1", "put 1", "--hit 2 --miss 10", memory: "0 0")

    expect result.exit_code == 1
    expect result.stdout == """
      Fault after 2 cycles.
        fetch used word 2, which is outside memory, at instruction 1 (store_add r1+1)
        compute has halted

      Compute took no operands.

      Fetch                          cycles  share
        working                           1  50.0%
        using a word outside memory       1  50.0%

      Compute    cycles  share
        working       1  50.0%
        halted        1  50.0%

      Queue      depth  peak  passed  left
        operand     32     0       0     0
        index       32     0       0     0
        address     32     0       0     0
        result      32     1       0     1
        reply       32     0       0     0

      Memory: 2 words, 0 cache hits, 0 misses.

      """
  })
}

test "store_add can be left unpaired" with scenarios {
  with_tool(() => {
    result = run_sources("store_add 0; store_add 0", "put 9", "--hit 2 --miss 10", memory: "1")

    expect result.exit_code == 1
    expect result.stdout == """
      Unpaired store after 10 cycles: both streams halted with no result for 1 address.

      Compute took no operands.

      Fetch      cycles  share
        halted        8  80.0%
        working       2  20.0%

      Compute    cycles  share
        halted        9  90.0%
        working       1  10.0%

      Queue      depth  peak  passed  left
        operand     32     0       0     0
        index       32     0       0     0
        address     32     2       1     1
        result      32     1       1     0
        reply       32     0       0     0

      Memory: 1 word, 0 cache hits, 1 miss.

      """
  })
}

test "a load behind a store_add gets the total, with or without forwarding" with scenarios {
  options = each("", "--forward 1", "--forward 500")
  pause = each("", "set r2, 9; a: sub r2, r2, 1; bne r2, r0, a")
  with_tool(() => {
    result = run_sources(
      "store_add 0; store_add 0; load 0; store_add 0; store 1",
      "{pause}; put 5; put 7; put 1000; take r1; put r1",
      "--out o {options}",
      memory: "100 20",
    )

    expect result.exit_code == 0 and read_file("o") == "1112\n112\n"
  })
}

test "a forwarded total arrives when its store_add finishes" with scenarios {
  with_tool(() => {
    result = run_sources(
      "store_add 0; load 0",
      "put 5; take r1; a: sub r1, r1, 1; bne r1, r0, a",
      "--out o --forward 2",
      memory: "100 0",
    )

    expect result.exit_code == 0 and read_file("o") == "105\n0\n"
    expect result.stdout == """
      Finished after 411 cycles.

      Fetch's lead    mean  most
        in operands    1.0     1
        in cycles    199.0   199

      Fetch      cycles  share
        halted      409  99.5%
        working       2   0.5%

      Compute                                                 cycles  share
        working                                                  212  51.6%
        waiting on the operand queue: memory hasn't answered     199  48.4%

      Queue      depth  peak  passed  left
        operand     32     1       1     0
        index       32     0       0     0
        address     32     1       1     0
        result      32     1       1     0
        reply       32     0       0     0

      Memory: 2 words, 0 cache hits, 1 miss.
      Forwarded: 1 load, 0 before the result was queued.

      """
  })
}

test "a total waits for the stores that its store_add is behind" with scenarios {
  with_tool(() => {
    result = run_sources(
      "load 0; store 1; store_add 0; load_index 0; take_index r1; store r1",
      "take r1; put 7; put r1; put 9",
      "--out o --hit 2 --miss 10 --line-words 1 --forward 1",
      memory: "1 0 0",
    )

    expect result.exit_code == 0 and read_file("o") == "2\n7\n9\n"
    expect result.stdout == """
      Finished after 32 cycles.

      Fetch's lead   mean  most
        in operands   1.0     1
        in cycles    10.0    10

      Fetch                                                    cycles  share
        waiting on the index queue: a store has no result yet       9  28.1%
        halted                                                      9  28.1%
        waiting on the index queue: memory hasn't answered          8  25.0%
        working                                                     6  18.8%

      Compute                                                 cycles  share
        halted                                                    18  56.3%
        waiting on the operand queue: memory hasn't answered      10  31.3%
        working                                                    4  12.5%

      Queue      depth  peak  passed  left
        operand     32     1       1     0
        index       32     1       1     0
        address     32     2       3     0
        result      32     3       3     0
        reply       32     0       0     0

      Memory: 3 words, 1 cache hit, 3 misses.
      Forwarded: 1 load, 1 before the result was queued.

      """
  })
}

test "a total that's ready just in time is still counted as being forwarded" with scenarios {
  with_tool(() => {
    result = run_sources(
      "store_add 0; load 0",
      "put 5; take r1",
      "--out o --hit 2 --miss 10 --forward 9",
      memory: "100",
    )

    expect result.exit_code == 0 and read_file("o") == "105\n"
    expect result.stdout == """
      Finished after 11 cycles.

      Fetch's lead   mean  most
        in operands   1.0     1
        in cycles     9.0     9

      Fetch      cycles  share
        halted        9  81.8%
        working       2  18.2%

      Compute                                                      cycles  share
        waiting on the operand queue: a result is being forwarded       9  81.8%
        working                                                         2  18.2%

      Queue      depth  peak  passed  left
        operand     32     1       1     0
        index       32     0       0     0
        address     32     1       1     0
        result      32     1       1     0
        reply       32     0       0     0

      Memory: 1 word, 0 cache hits, 1 miss.
      Forwarded: 1 load, 0 before the result was queued.

      """
  })
}

test "a load whose latest store is a plain one doesn't wait for a store_add" with scenarios {
  with_tool(() => {
    result = run_sources(
      "store_add 0; store 0; load 0; store 1",
      "put 5; put 8; take r1; put r1",
      "--out o --hit 2 --miss 10 --forward 2",
      memory: "100 0",
    )

    expect result.exit_code == 0 and read_file("o") == "8\n8\n"
    expect result.stdout == """
      Finished after 10 cycles.

      Fetch's lead   mean  most
        in operands   1.0     1
        in cycles     2.0     2

      Fetch      cycles  share
        halted        6  60.0%
        working       4  40.0%

      Compute                                                      cycles  share
        working                                                         4  40.0%
        halted                                                          4  40.0%
        waiting on the operand queue: a result is being forwarded       2  20.0%

      Queue      depth  peak  passed  left
        operand     32     1       1     0
        index       32     0       0     0
        address     32     3       3     0
        result      32     3       3     0
        reply       32     0       0     0

      Memory: 2 words, 2 cache hits, 1 miss.
      Forwarded: 1 load, 0 before the result was queued.

      """
  })
}
