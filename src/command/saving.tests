// What `run` does with --out. test/out.py tries it on real folders, links and streams.
import server/scenarios { CommandResult, check_all_or_nothing, read_file, run_command, write_file }
import ../main { outcome, refused, run_sources, whole_report, with_tool, write_inputs }

test "a finished run saves memory" with scenarios {
  with_tool(() => {
    result = run_sources("load 0; store 3", "take r1; put r1+5", "--out o")
    expect outcome(result) == (0, ["Finished after 205 cycles."])
    expect read_file("o") == "10\n11\n12\n15\n"
  })
}

test "a later run reads the total that was saved" with scenarios {
  with_tool(() => {
    fetch = "set r1, 1; store_add 0; store_add r1-1; store_add r1"
    expect run_sources(fetch, "put 5; put 7; put 1", "--out o", memory: "100 20").exit_code == 0
    saved = read_file("o") else panic("the run finished")
    result = run_sources(
      "load_index 0; take_index r1; load r1",
      "halt",
      "--hit 2 --miss 10",
      memory: saved,
    )

    expect result.exit_code == 1
    expect result.stdout.contains("fetch used word 112, which is outside memory")
    expect result.stdout == whole_report("saved_total")
  })
}

test "whatever fails, saved memory is the old file or the new one" with scenarios {
  with_tool(() => {
    expect run_sources("store 0", "put 1").exit_code == 0
    write_file("o", "old")
    check_all_or_nothing("run f c --memory m --out o")
  })
}

test "an --out that's an input is refused, however it's spelled" with scenarios {
  with_tool(() => {
    is_input = refused("--out would replace m, which is an input")
    expect run_sources("send 1", "take r1", "--out m") == is_input
    expect run_sources("store 0", "put 1", "--out ./m", memory: "4\n") == is_input
  })
}

test "an --out that's an input comes before a bad input" with scenarios {
  with_tool(() => {
    write_inputs("store 0", "put 1")
    expect run_command("run gone c -m m --out m")
      == refused("--out would replace m, which is an input")
  })
}

test "an --out whose folder is missing is refused before the run" with scenarios {
  with_tool(() => {
    expect run_sources("load 0", "halt", "--out missing/after.txt", memory: "4")
      == CommandResult { exit_code: 3, stderr: "sfc: missing/after.txt: no such file or folder\n" }
  })
}

test "a bad option or input comes before a bad --out" with scenarios {
  inputs = each("f c --depth 0", "gone c", "f gone", "c c", "f empty", "f c -m gone", "f c -m f")
  with_tool(() => {
    expect run_sources("store 0", "put 1").exit_code == 0
    write_file("empty", "")
    result = run_command("run {inputs} --out missing/o")
    expect result.exit_code == 2 and result == run_command("run {inputs}")
  })
}

test "--out /dev/stdout prints the words that a run computed, after its report" with scenarios {
  with_tool(() => {
    result = run_sources(
      "load 0; take_reply r1; store r1; store r1+1; store r1+2; store r1+3",
      "take r1; reply 1; div r2, r1, 2; put r2; rem r2, r1, 2; put r2; "
        + "shr r2, r1, 1; put r2; shl r2, r1, 65; put r2",
      "--out /dev/stdout --hit 2 --miss 10",
      memory: "-7 0 0 0 0\n",
    )

    expect result.exit_code == 0
    expect result.stdout == whole_report("negative_arithmetic") + "-7\n-3\n-1\n-4\n-14\n"
  })
}
