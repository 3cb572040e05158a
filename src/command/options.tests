// The options that shape the machine.
import server/scenarios { run_command }
import ../main { has_line, outcome, run_sources, whole_report, with_tool }

test "each queue's depth can be set alone" with scenarios {
  (queue, fetch, compute) = each(
    ("operand", "a: send 0; jump a", "halt"),
    ("index", "a: load_index 0; jump a", "halt"),
    ("address", "a: store 0; jump a", "halt"),
    ("result", "halt", "a: put 0; jump a"),
    ("reply", "halt", "a: reply 0; jump a"),
  )

  with_tool(() => {
    for options, cycles in Map.of_pairs([("--depth 7", 14), ("--depth 7 --{queue}-depth 3", 6)]) {
      stdout = run_sources(fetch, compute, "{options} --hit 1 --miss 1").stdout
      expect stdout.starts_with("Deadlock after {cycles} cycles")
      expect stdout.contains("is waiting on the {queue} queue at instruction 0")
    }
  })
}

test "the cache's shape can be set" with scenarios {
  // Word 2 is loaded twice, with word 0 in between. Each load waits for the one before.
  fetch = "load_index 2; take_index r1; load_index 0; take_index r1; load_index 2; take_index r1"
  (options, cycles) = each(
    ("--lines 1 --line-words 4", 37),
    ("--lines 4 --line-words 1", 65),
    ("--lines 2 --line-words 1", 93),
  )

  with_tool(() => {
    expect outcome(run_sources(fetch, "halt", "--hit 2 --miss 30 {options}"))
      == (0, ["Finished after {cycles} cycles."])
  })
}

test "--forward is from 1 to 1,000,000" with scenarios {
  with_tool(() => {
    expect outcome(run_sources("store 0; load 0", "put 1; take r1", "--forward 1000000"))
      == (0, ["Finished after 1,000,002 cycles."])
    for cycles in ["0", "-1", "1000001", "1.5", "soon", ""] {
      result = run_command("run f c --forward {cycles}")
      expect result.exit_code == 2 and result.stdout == "" and result.stderr.contains("--forward")
    }
  })
}

test "in a cache of two one-word lines, word 2 pushes word 0 out" with scenarios {
  with_tool(() => {
    result = run_sources(
      "store 0; load 0; load 2; load 0; store 1",
      "put 5; take r1; take r2; take r3; add r1, r1, r2; add r1, r1, r3; put r1",
      "--out /dev/stdout --operand-depth 1 --hit 2 --miss 10 --lines 2 --line-words 1",
      memory: "1 2 3\n",
    )

    expect result.exit_code == 0 and has_line(result, "Memory: 3 words, 1 cache hit, 4 misses.")
    expect result.stdout == whole_report("line_pushed_out") + "5\n13\n3\n"
  })
}
