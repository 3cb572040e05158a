// Runs that don't finish: deadlocks, faults, unpaired stores and the cycle limit.
import server/scenarios { read_file }
import ../main { has_line, outcome, run_sources, whole_report, with_tool }

test "a deadlock names the queue that each stream is waiting on" with scenarios {
  with_tool(() => {
    expect outcome(run_sources("take_reply r1", "take r2", "--out o"))
      == (
        1,
        [
          "Deadlock after 0 cycles, with no memory request outstanding.",
          "  fetch is waiting on the reply queue at instruction 0 (take_reply r1): it's empty",
          "  compute is waiting on the operand queue at instruction 0 (take r2): it's empty",
        ],
      )

    expect read_file("o") is none
    expect outcome(run_sources("set r1, 1; store 2; load r1+1", "halt"))
      == (
        1,
        [
          "Deadlock after 2 cycles, with no memory request outstanding.",
          "  fetch is waiting on the address queue at instruction 2 (load r1+1): "
            + "a load is behind an unfinished store (word 2)",
          "  compute has halted",
        ],
      )
  })
}

test "a deadlock says why each queue blocks its stream" with scenarios {
  (fetch, compute, fetch_line, compute_line) = each(
    (
      "a: send 0; jump a",
      "a: put 1; jump a",
      "operand queue at instruction 0 (send 0): it's full",
      "result queue at instruction 0 (put 1): it's full",
    ),
    (
      "a: store 0; jump a",
      "a: reply 1; jump a",
      "address queue at instruction 0 (store 0): it's full",
      "reply queue at instruction 0 (reply 1): it's full",
    ),
    (
      "a: load_index 0; jump a",
      "take r1",
      "index queue at instruction 0 (load_index 0): it's full",
      "operand queue at instruction 0 (take r1): it's empty",
    ),
    (
      "take_index r1",
      "take r1",
      "index queue at instruction 0 (take_index r1): it's empty",
      "operand queue at instruction 0 (take r1): it's empty",
    ),
    (
      "store 3; load_index 3",
      "take r1",
      "address queue at instruction 1 (load_index 3): "
        + "a load is behind an unfinished store (word 3)",
      "operand queue at instruction 0 (take r1): it's empty",
    ),
  )

  with_tool(() => {
    (exit_code, lines) = outcome(run_sources(fetch, compute))
    expect exit_code == 1 and lines.size == 3
    expect lines[1] == "  fetch is waiting on the {fetch_line}"
    expect lines[2] == "  compute is waiting on the {compute_line}"
  })
}

test "a deadlock that begins just as the limit is reached names its queues" with scenarios {
  with_tool(() => {
    expect outcome(run_sources("load 0; take_reply r1", "halt", "--max-cycles 200"))
      == (
        1,
        [
          "Deadlock after 200 cycles, with no memory request outstanding.",
          "  fetch is waiting on the reply queue at instruction 1 (take_reply r1): it's empty",
          "  compute has halted",
        ],
      )
  })
}

test "a fault blames only the stream that has it, and saves nothing" with scenarios {
  (fetch, compute, fetch_line, compute_line) = each(
    (
      "store -1",
      "set r1, 1; put r1",
      "used word -1, which is outside memory, at instruction 0 (store -1)",
      "is at instruction 1 (put r1)",
    ),
    (
      "load_index 4",
      "halt",
      "used word 4, which is outside memory, at instruction 0 (load_index 4)",
      "has halted",
    ),
    (
      "take_reply r1",
      "rem r1, r1, r2",
      "is waiting on the reply queue at instruction 0 (take_reply r1): it's empty",
      "divided by zero at instruction 0 (rem r1, r1, r2)",
    ),
  )

  with_tool(() => {
    expect outcome(run_sources(fetch, compute, "--out o"))
      == (1, ["Fault after 1 cycle.", "  fetch {fetch_line}", "  compute {compute_line}"])
    expect read_file("o") is none
  })
}

test "both streams may fault in one cycle" with scenarios {
  with_tool(() => {
    expect outcome(run_sources("load 4", "div r1, r1, 0"))
      == (
        1,
        [
          "Fault after 1 cycle.",
          "  fetch used word 4, which is outside memory, at instruction 0 (load 4)",
          "  compute divided by zero at instruction 0 (div r1, r1, 0)",
        ],
      )
  })
}

test "an unpaired store says which half is missing" with scenarios {
  with_tool(() => {
    expect outcome(run_sources("store 0; store 1", "halt"))
      == (1, ["Unpaired store after 2 cycles: both streams halted with no result for 2 addresses."])
    expect outcome(run_sources("halt", "put 1"))
      == (1, ["Unpaired store after 1 cycle: both streams halted with no address for 1 result."])
  })
}

test "a run that the limit stops says where each stream is" with scenarios {
  with_tool(() => {
    expect outcome(run_sources("jump 0", "take r1", "--max-cycles 5000"))
      == (
        1,
        [
          "Stopped by the limit, after 5,000 cycles.",
          "  fetch is at instruction 0 (jump 0)",
          "  compute is at instruction 0 (take r1)",
        ],
      )
  })
}

test "a stream that's blocked for good doesn't stop a run while the other loops" with scenarios {
  with_tool(() => {
    options = "--out /dev/stdout --max-cycles 1500"
    result = run_sources("take_reply r1", "a: jump a", options, memory: "4\n")
    expect result.exit_code == 1 and has_line(result, "Stopped by the limit, after 1,500 cycles.")
    expect result.stdout == whole_report("blocked_beside_loop")
  })
}

test "a remainder by a word that's zero is a fault" with scenarios {
  with_tool(() => {
    result = run_sources(
      "load 0; take_reply r1",
      "take r1; rem r2, r1, r1; reply r2",
      "--hit 2 --miss 10",
      memory: "0\n",
    )

    expect result.exit_code == 1
    expect has_line(result, "  compute divided by zero at instruction 1 (rem r2, r1, r1)")
    expect result.stdout == whole_report("remainder_by_zero")
  })
}

test "spare results only end a run once its paired store has finished" with scenarios {
  with_tool(() => {
    result = run_sources("store 0", "put 1; put 2; put 3", "--hit 2 --miss 10", memory: "4\n")
    expect outcome(result)
      == (1, ["Unpaired store after 10 cycles: both streams halted with no address for 2 results."])
    expect result.stdout == whole_report("results_unpaired")
  })
}
