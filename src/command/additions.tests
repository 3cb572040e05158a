// What `store_add` does, and when a load gets its total.
import server/scenarios { read_file }
import ../main { cycles_waiting, run_sources, whole_report, with_tool }

test "additions to one word are all kept" with scenarios {
  with_tool(() => {
    result = run_sources(
      "set r1, 1; store_add 0; store_add r1-1; store_add r1",
      "put 5; put 7; put 1",
      "--out o --hit 2 --miss 10",
      memory: "100 20",
    )

    expect result.exit_code == 0 and read_file("o") == "112\n21\n"
    expect result.stdout == whole_report("additions_kept")
  })
}

test "store_add wraps, and mixes with store on one word" with scenarios {
  with_tool(() => {
    result = run_sources(
      "set r1, 1; set r2, 2; store_add 0; store_add r1; store r1; store_add r1; store_add r2",
      "put 1; put 3; put 10; put 4; sub r1, r0, 5; put r1",
      "--out o --depth 2 --line-words 1 --hit 2 --miss 10",
      memory: "9223372036854775807 6 50",
    )

    expect result.exit_code == 0 and read_file("o") == "-9223372036854775808\n14\n45\n"
    expect result.stdout == whole_report("additions_wrap")
  })
}

test "store_add waits for room in the address queue" with scenarios {
  with_tool(() => {
    result = run_sources(
      "store 0; store_add 1; send 1",
      "take r1; put r1; put r1",
      "--address-depth 1 --hit 2 --miss 10",
      memory: "0 0",
    )

    expect result.exit_code == 1
    expect result.stdout.contains("address queue at instruction 1 (store_add 1): it's full")
    expect result.stdout == whole_report("addition_without_room")
  })
}

test "store_add faults outside memory" with scenarios {
  with_tool(() => {
    result = run_sources("set r1, 1; store_add r1+1", "put 1", "--hit 2 --miss 10", memory: "0 0")

    expect result.exit_code == 1
    expect result.stdout.contains("fetch used word 2, which is outside memory")
    expect result.stdout == whole_report("addition_outside_memory")
  })
}

test "store_add can be left unpaired" with scenarios {
  with_tool(() => {
    result = run_sources("store_add 0; store_add 0", "put 9", "--hit 2 --miss 10", memory: "1")

    expect result.exit_code == 1
    expect result.stdout.contains("both streams halted with no result for 1 address")
    expect result.stdout == whole_report("addition_unpaired")
  })
}

test "a load behind a store_add gets the total, with or without forwarding" with scenarios {
  options = each("", "--forward 1", "--forward 500")
  pause = each("", "set r2, 9; a: sub r2, r2, 1; bne r2, r0, a")
  with_tool(() => {
    result = run_sources(
      "store_add 0; store_add 0; load 0; store_add 0; store 1",
      "{pause}; put 5; put 7; put 1000; take r1; put r1",
      "--out o {options}",
      memory: "100 20",
    )

    expect result.exit_code == 0 and read_file("o") == "1112\n112\n"
  })
}

test "a forwarded total arrives when its store_add finishes" with scenarios {
  with_tool(() => {
    result = run_sources(
      "store_add 0; load 0",
      "put 5; take r1; a: sub r1, r1, 1; bne r1, r0, a",
      "--out o --forward 2",
      memory: "100 0",
    )

    expect result.exit_code == 0 and read_file("o") == "105\n0\n"
    expect cycles_waiting(result, :operand, "memory hasn't answered") == 199
    expect result.stdout == whole_report("total_waits")
  })
}

test "a total waits for the stores that its store_add is behind" with scenarios {
  with_tool(() => {
    result = run_sources(
      "load 0; store 1; store_add 0; load_index 0; take_index r1; store r1",
      "take r1; put 7; put r1; put 9",
      "--out o --hit 2 --miss 10 --line-words 1 --forward 1",
      memory: "1 0 0",
    )

    expect result.exit_code == 0 and read_file("o") == "2\n7\n9\n"
    expect cycles_waiting(result, :index, "memory hasn't answered") == 8
    expect result.stdout == whole_report("total_behind_stores")
  })
}

test "a total that's ready just in time is still counted as being forwarded" with scenarios {
  with_tool(() => {
    result = run_sources(
      "store_add 0; load 0",
      "put 5; take r1",
      "--out o --hit 2 --miss 10 --forward 9",
      memory: "100",
    )

    expect result.exit_code == 0 and read_file("o") == "105\n"
    expect cycles_waiting(result, :operand, "a result is being forwarded") == 9
    expect result.stdout == whole_report("total_just_in_time")
  })
}

test "a load whose latest store is a plain one doesn't wait for a store_add" with scenarios {
  with_tool(() => {
    result = run_sources(
      "store_add 0; store 0; load 0; store 1",
      "put 5; put 8; take r1; put r1",
      "--out o --hit 2 --miss 10 --forward 2",
      memory: "100 0",
    )

    expect result.exit_code == 0 and read_file("o") == "8\n8\n"
    expect cycles_waiting(result, :operand, "a result is being forwarded") == 2
    expect cycles_waiting(result, :operand, "memory hasn't answered") is none
    expect result.stdout == whole_report("store_behind_addition")
  })
}
