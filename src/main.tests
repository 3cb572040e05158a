// These tests run the real main on a simulated machine.
import server/scenarios {
  CommandResult, check_all_or_nothing, read_file, read_file_bytes, run_command, write_file,
}

const halt = [u8(0); 8]

fn with_tool(scene: fn()) { scenarios.run(main, autostart: false, scene) }

fn refused(message: Str) -> CommandResult {
  CommandResult { exit_code: 2, stderr: "sfc: {message}\n" }
}

test "assemble saves a byte program" with scenarios {
  with_tool(() => {
    write_file("a.s", "put r2+1\n")
    expect run_command("assemble compute a.s --out a.bin") == CommandResult {}
    expect read_file_bytes("a.bin") == [0x31, 0, 0, 2, 1, 0, 0, 0]
  })
}

test "assemble saves nothing after a mistake" with scenarios {
  with_tool(() => {
    write_file("a.s", "put r2+1\n")
    expect run_command("assemble fetch a.s --out a.bin")
      == refused("a.s: line 1: only the other stream can do that")
    expect run_command("assemble fetch b.s --out a.bin") == refused("b.s: no such file or folder")
    expect run_command("assemble compute a.s --out ./a.s")
      == refused("--out would replace a.s, which is an input")
    expect read_file("a.bin") is none and read_file("a.s") == "put r2+1\n"
    expect run_command("assemble compute a.s --out missing/a.bin").exit_code == 3
  })
}

// Assembles two programs, whose lines are joined by semicolons, and runs them.
fn run_sources(
  fetch: Str,
  compute: Str,
  options: Str = "",
  memory: Str = "10 11 12 13",
) -> CommandResult {
  write_file("f", assembly.assemble(fetch.replace(";", "\n"), :fetch))
  write_file("c", assembly.assemble(compute.replace(";", "\n"), :compute))
  write_file("m", memory)
  run_command("run f c --memory m {options}")
}

// The exit code, and the report's first paragraph.
fn outcome(result: CommandResult) -> (Int, List<Text>) {
  expect result.stderr == ""
  (result.exit_code, result.stdout.cut_text("\n\n").0.lines().map(line => "{line}"))
}

test "a finished run saves memory" with scenarios {
  with_tool(() => {
    result = run_sources("load 0; store 3", "take r1; put r1+5", "--out o")
    expect outcome(result) == (0, ["Finished after 205 cycles."])
    expect read_file("o") == "10\n11\n12\n15\n"
  })
}

test "a deadlock names the queue that each stream is waiting on" with scenarios {
  with_tool(() => {
    expect outcome(run_sources("take_reply r1", "take r2", "--out o"))
      == (
        1,
        [
          "Deadlock after 0 cycles, with no memory request outstanding.",
          "  fetch is waiting on the reply queue at instruction 0 (take_reply r1): it's empty",
          "  compute is waiting on the operand queue at instruction 0 (take r2): it's empty",
        ],
      )

    expect read_file("o") is none
    expect outcome(run_sources("set r1, 1; store 2; load r1+1", "halt"))
      == (
        1,
        [
          "Deadlock after 2 cycles, with no memory request outstanding.",
          "  fetch is waiting on the address queue at instruction 2 (load r1+1): "
            + "a load is behind an unfinished store (word 2)",
          "  compute has halted",
        ],
      )
  })
}

test "a deadlock says why each queue blocks its stream" with scenarios {
  (fetch, compute, fetch_line, compute_line) = each(
    (
      "a: send 0; jump a",
      "a: put 1; jump a",
      "operand queue at instruction 0 (send 0): it's full",
      "result queue at instruction 0 (put 1): it's full",
    ),
    (
      "a: store 0; jump a",
      "a: reply 1; jump a",
      "address queue at instruction 0 (store 0): it's full",
      "reply queue at instruction 0 (reply 1): it's full",
    ),
    (
      "a: load_index 0; jump a",
      "take r1",
      "index queue at instruction 0 (load_index 0): it's full",
      "operand queue at instruction 0 (take r1): it's empty",
    ),
    (
      "take_index r1",
      "take r1",
      "index queue at instruction 0 (take_index r1): it's empty",
      "operand queue at instruction 0 (take r1): it's empty",
    ),
    (
      "store 3; load_index 3",
      "take r1",
      "address queue at instruction 1 (load_index 3): "
        + "a load is behind an unfinished store (word 3)",
      "operand queue at instruction 0 (take r1): it's empty",
    ),
  )

  with_tool(() => {
    (exit_code, lines) = outcome(run_sources(fetch, compute))
    expect exit_code == 1 and lines.size == 3
    expect lines[1] == "  fetch is waiting on the {fetch_line}"
    expect lines[2] == "  compute is waiting on the {compute_line}"
  })
}

test "a fault blames only the stream that has it, and saves nothing" with scenarios {
  (fetch, compute, fetch_line, compute_line) = each(
    (
      "store -1",
      "set r1, 1; put r1",
      "used word -1, which is outside memory, at instruction 0 (store -1)",
      "is at instruction 1 (put r1)",
    ),
    (
      "load_index 4",
      "halt",
      "used word 4, which is outside memory, at instruction 0 (load_index 4)",
      "has halted",
    ),
    (
      "take_reply r1",
      "rem r1, r1, r2",
      "is waiting on the reply queue at instruction 0 (take_reply r1): it's empty",
      "divided by zero at instruction 0 (rem r1, r1, r2)",
    ),
  )

  with_tool(() => {
    expect outcome(run_sources(fetch, compute, "--out o"))
      == (1, ["Fault after 1 cycle.", "  fetch {fetch_line}", "  compute {compute_line}"])
    expect read_file("o") is none
  })
}

test "each queue's depth can be set alone" with scenarios {
  (queue, fetch, compute) = each(
    ("operand", "a: send 0; jump a", "halt"),
    ("index", "a: load_index 0; jump a", "halt"),
    ("address", "a: store 0; jump a", "halt"),
    ("result", "halt", "a: put 0; jump a"),
    ("reply", "halt", "a: reply 0; jump a"),
  )

  with_tool(() => {
    for options, cycles in Map.of_pairs([("--depth 7", 14), ("--depth 7 --{queue}-depth 3", 6)]) {
      stdout = run_sources(fetch, compute, "{options} --hit 1 --miss 1").stdout
      expect stdout.starts_with("Deadlock after {cycles} cycles")
      expect stdout.contains("is waiting on the {queue} queue at instruction 0")
    }
  })
}

test "the cache's shape can be set" with scenarios {
  // Word 2 is loaded twice, with word 0 in between. Each load waits for the one before.
  fetch = "load_index 2; take_index r1; load_index 0; take_index r1; load_index 2; take_index r1"
  (options, cycles) = each(
    ("--lines 1 --line-words 4", 37),
    ("--lines 4 --line-words 1", 65),
    ("--lines 2 --line-words 1", 93),
  )

  with_tool(() => {
    expect outcome(run_sources(fetch, "halt", "--hit 2 --miss 30 {options}"))
      == (0, ["Finished after {cycles} cycles."])
  })
}

test "the other ways that a run can stop" with scenarios {
  with_tool(() => {
    expect outcome(run_sources("load 4", "div r1, r1, 0"))
      == (
        1,
        [
          "Fault after 1 cycle.",
          "  fetch used word 4, which is outside memory, at instruction 0 (load 4)",
          "  compute divided by zero at instruction 0 (div r1, r1, 0)",
        ],
      )

    expect outcome(run_sources("store 0; store 1", "halt"))
      == (1, ["Unpaired store after 2 cycles: both streams halted with no result for 2 addresses."])
    expect outcome(run_sources("halt", "put 1"))
      == (1, ["Unpaired store after 1 cycle: both streams halted with no address for 1 result."])
    expect outcome(run_sources("jump 0", "take r1", "--max-cycles 5000"))
      == (
        1,
        [
          "Stopped by the limit, after 5,000 cycles.",
          "  fetch is at instruction 0 (jump 0)",
          "  compute is at instruction 0 (take r1)",
        ],
      )
  })
}

test "a deadlock that begins just as the limit is reached names its queues" with scenarios {
  with_tool(() => {
    expect outcome(run_sources("load 0; take_reply r1", "halt", "--max-cycles 200"))
      == (
        1,
        [
          "Deadlock after 200 cycles, with no memory request outstanding.",
          "  fetch is waiting on the reply queue at instruction 1 (take_reply r1): it's empty",
          "  compute has halted",
        ],
      )
  })
}

test "run refuses bad files and options" with scenarios {
  with_tool(() => {
    expect run_sources("send 1", "take r1", "--out m")
      == refused("--out would replace m, which is an input")
    expect run_command("run c f")
      == refused("c: instruction 0, at byte 0: only the other stream can do that")
    write_file("m", "1\ntwo")
    expect run_command("run f c -m m")
      == refused("m: line 2: expected a signed 64-bit number, and found `two`")
    for options in ["--depth 0", "--depth 65537", "--lines 3", "--hit 0", "--hit 9 --miss 8"] {
      result = run_command("run f c {options}")
      expect result.exit_code == 2 and result.stdout == ""
      expect result.stderr.contains(options.cut(' ').0)
    }

    expect run_command("run f c --out missing/o").exit_code == 3
  })
}

test "an --out whose folder is missing is refused before the run" with scenarios {
  with_tool(() => {
    expect run_sources("load 0", "halt", "--out missing/after.txt", memory: "4")
      == CommandResult { exit_code: 3, stderr: "sfc: missing/after.txt: no such file or folder\n" }
  })
}

test "a bad option or input comes before a bad --out" with scenarios {
  inputs = each("f c --depth 0", "gone c", "f gone", "c c", "f empty", "f c -m gone", "f c -m f")
  with_tool(() => {
    expect run_sources("store 0", "put 1").exit_code == 0
    write_file("empty", "")
    result = run_command("run {inputs} --out missing/o")
    expect result.exit_code == 2 and result == run_command("run {inputs}")
  })
}

test "run refuses an empty program" with scenarios {
  programs = each("empty c", "f empty", "empty empty")
  with_tool(() => {
    expect run_sources("load 0", "halt").exit_code == 0
    write_file("empty", "")
    expect run_command("run {programs} --memory m --out o")
      == refused("empty: the program is empty")
    expect read_file("o") is none
  })
}

test "assemble refuses a source with no instructions" with scenarios {
  with_tool(() => {
    write_file("a.s", "# to be written\nstart:\n")
    expect run_command("assemble compute a.s --out a.bin") == refused("a.s: the program is empty")
    expect read_file("a.bin") is none
  })
}

test "a stream may just halt, and memory may be empty" with scenarios {
  with_tool(() => {
    expect outcome(run_sources("halt", "halt", "--out o", memory: ""))
      == (0, ["Finished after 0 cycles."])
    expect read_file("o") == ""
  })
}

test "run says to assemble a program that may be assembly" with scenarios {
  (source, problem) =
    each(("load 0\n", "the file ends in the middle of it"), ("load 10\n", "there's no such opcode"))

  with_tool(() => {
    write_file("fetch.s", source)
    write_file("halt", halt)
    write_file("m", "4\n")
    expect run_command("run fetch.s halt --memory m") == refused(
      "fetch.s: instruction 0, at byte 0: {problem}; if this is assembly, assemble it first"
    )
  })
}

test "whatever is wrong with a program, the hint is given just if it could be text" (
  op: instructions.Op?,
  rest: List<u8>,
  stream: Stream,
) with scenarios {
  set_time_limit(120s)
  var bytes = copy rest
  if op is some(first) { bytes.insert(0, first.code) }
  if each(false, true) { bytes.grow_to(bytes.size.round_up(8), 1) }
  with_tool(() => {
    write_file("p", bytes)
    write_file("halt", halt)
    result = run_command("run {if stream is :fetch { "p halt" } else { "halt p" }} --max-cycles 9")
    could_be_text = bytes.size > 0 and bytes.all(byte => byte > 0)
    expect result.stderr.ends_with("; if this is assembly, assemble it first\n")
      == (result.exit_code == 2 and could_be_text)
  })
}

test "a valid program with no zero byte runs" with scenarios {
  with_tool(() => {
    add = "add r1, r1, r1-1"
    expect outcome(run_sources(add, add)) == (0, ["Finished after 1 cycle."])
    expect read_file_bytes("f") == [0x02, 1, 1, 1, 0xff, 0xff, 0xff, 0xff]
  })
}

test "a comment ends at a lone CR" with scenarios {
  with_tool(() => {
    write_file("a.s", "# Adds one.\rput r2+1\r")
    expect run_command("assemble compute a.s --out a.bin") == CommandResult {}
    expect read_file_bytes("a.bin") == [0x31, 0, 0, 2, 1, 0, 0, 0]

    write_file("halt", halt)
    write_file("m", "1 2 # first\r3 4\n5 6\n")
    expect run_command("run halt halt --memory m --out o").exit_code == 0
    expect read_file("o") == "1\n2\n3\n4\n5\n6\n"
  })
}

// The opcode of `load_index` is `#`, so this program looks like one long comment.
test "a byte program isn't taken for text" with scenarios {
  with_tool(() => {
    write_file("a.s", "load_index 0\n")
    expect run_command("assemble fetch a.s --out a.bin") == CommandResult {}
    not_text = refused("a.bin: line 1: it isn't UTF-8 text")
    expect run_command("assemble fetch a.bin --out a.s") == not_text
    expect read_file("a.s") == "load_index 0\n"

    write_file("halt", halt)
    expect run_command("run halt halt --memory a.bin") == not_text
  })
}

test "a file that isn't UTF-8 is refused with its line" with scenarios {
  command = each("run halt halt --memory latin1", "assemble fetch latin1 --out o")
  with_tool(() => {
    write_file("halt", halt)
    write_file("latin1", concat(["# Lengths are\n# in ", [u8(0xc5)], "\n\n"]))
    expect run_command(command) == refused("latin1: line 2: it isn't UTF-8 text")
  })
}

test "a byte that text can't have is found, even in a comment" (
  comments: List<Text>,
  after: List<u8>,
) with scenarios {
  set_time_limit(120s)
  command = each("run halt halt --memory m --out o", "assemble fetch m --out o")
  bad_byte = u8(each(0x00, 0xff))
  before = comments.map(comment => "#{comment.bytes.percent_encode()}\n").join("")
  with_tool(() => {
    write_file("halt", halt)
    write_file("m", concat([before, "#", [bad_byte], after]))
    expect run_command(command) == refused("m: line {comments.size + 1}: it isn't UTF-8 text")
    expect read_file("o") is none
  })
}

// This is the run that machine.tests works through by hand.
test "a whole report" with scenarios {
  with_tool(() => {
    result = run_sources(
      "load 0; load 1; store 2; load 2",
      "take r1; take r2; add r1, r1, r2; put r1; take r3",
      "--depth 2 --hit 1 --miss 10 --line-words 1",
    )

    expect result.stdout == """
      Finished after 25 cycles.

      Fetch's lead   mean  most
        in operands   1.3     2
        in cycles     7.0    10

      Fetch                                                                 cycles  share
        waiting on the address queue: a load is behind an unfinished store      12  48.0%
        waiting on the operand queue: it's full                                  8  32.0%
        working                                                                  4  16.0%
        halted                                                                   1   4.0%

      Compute                                                 cycles  share
        waiting on the operand queue: memory hasn't answered      11  44.0%
        waiting on the operand queue: it's empty                   9  36.0%
        working                                                    5  20.0%

      Queue      depth  peak  passed  left
        operand      2     2       3     0
        index        2     0       0     0
        address      2     1       1     0
        result       2     1       1     0
        reply        2     0       0     0

      Memory: 4 words, 1 cache hit, 3 misses.

      """
  })
}

test "each queue's figures are in its own row" with scenarios {
  with_tool(() => {
    result = run_sources(
      "send 1; send 2; send 3; load_index 0; load_index 1; take_index r1; "
        + "store 0; store 1; store 2; take_reply r1",
      "take r1; put r1; reply 1; reply 2; reply 3; reply 4",
      "--operand-depth 5 --index-depth 6 --address-depth 7 --result-depth 8 --reply-depth 9",
    )

    expect result.stdout.contains("""
      Queue      depth  peak  passed  left
        operand      5     2       1     2
        index        6     2       1     1
        address      7     3       1     2
        result       8     1       1     0
        reply        9     4       1     3
      """)
  })
}

test "the report of a run that takes no time" with scenarios {
  with_tool(() => {
    stdout = run_sources("halt", "halt").stdout
    expect stdout.starts_with("Finished after 0 cycles.\n\nCompute took no operands.\n")
  })
}

test "a word that's updated in place is forwarded each time" with scenarios {
  with_tool(() => {
    result = run_sources(
      "load 0; store 0; load 0; store 0; load 0; store 1",
      "take r1; put r1+1; take r1; put r1+1; take r1; put r1",
      "--out o --hit 2 --miss 10 --forward 3",
      memory: "5 0",
    )

    expect result.exit_code == 0 and read_file("o") == "7\n7\n"
    expect result.stdout == """
      Finished after 21 cycles.

      Fetch's lead   mean  most
        in operands   2.0     3
        in cycles    12.0    14

      Fetch      cycles  share
        halted       15  71.4%
        working       6  28.6%

      Compute                                                      cycles  share
        waiting on the operand queue: memory hasn't answered           10  47.6%
        working                                                         6  28.6%
        waiting on the operand queue: a result is being forwarded       4  19.0%
        halted                                                          1   4.8%

      Queue      depth  peak  passed  left
        operand     32     3       3     0
        index       32     0       0     0
        address     32     3       3     0
        result      32     1       3     0
        reply       32     0       0     0

      Memory: 2 words, 3 cache hits, 1 miss.
      Forwarded: 2 loads, 2 before the result was queued.

      """
  })
}

test "a forwarded load keeps its value, whatever is stored afterwards" with scenarios {
  with_tool(() => {
    result = run_sources(
      "store 0; store 0; load 0; store 0; store 1",
      "put 1; put 2; put 3; set r2, 8; wait: sub r2, r2, 1; bne r2, r0, wait; "
        + "take r1; sub r3, r1, 2; beq r3, r0, right; div r3, r3, 0; right: put r1",
      "--out o --hit 2 --miss 5 --address-depth 2 --forward 1",
      memory: "9 9",
    )

    expect result.exit_code == 0 and read_file("o") == "3\n2\n"
    expect result.stdout == """
      Finished after 25 cycles.

      Fetch's lead   mean  most
        in operands   1.0     1
        in cycles    18.0    18

      Fetch                                      cycles  share
        halted                                       18  72.0%
        working                                       5  20.0%
        waiting on the address queue: it's full       2   8.0%

      Compute    cycles  share
        working      24  96.0%
        halted        1   4.0%

      Queue      depth  peak  passed  left
        operand     32     1       1     0
        index       32     0       0     0
        address      2     2       4     0
        result      32     3       4     0
        reply       32     0       0     0

      Memory: 2 words, 3 cache hits, 1 miss.
      Forwarded: 1 load, 0 before the result was queued.

      """
  })
}

test "loads in both queues await one result" with scenarios {
  with_tool(() => {
    result = run_sources(
      "store 0; load_index 0; send 1; load 0; take_index r1; store r1",
      "take r1; add r1, r1, 1; add r1, r1, 0; add r1, r1, 0; put r1; take r2; put r2+39",
      "--out o --hit 2 --miss 6 --forward 4",
      memory: "99 0 0",
    )

    expect result.exit_code == 0 and read_file("o") == "2\n0\n41\n"
    expect result.stdout == """
      Finished after 13 cycles.

      Fetch's lead   mean  most
        in operands   1.0     1
        in cycles     3.5     7

      Fetch                                                      cycles  share
        working                                                       6  46.2%
        waiting on the index queue: a store has no result yet         3  23.1%
        waiting on the index queue: a result is being forwarded       3  23.1%
        halted                                                        1   7.7%

      Compute                                                      cycles  share
        working                                                         7  53.8%
        waiting on the operand queue: a result is being forwarded       3  23.1%
        waiting on the operand queue: it's empty                        2  15.4%
        halted                                                          1   7.7%

      Queue      depth  peak  passed  left
        operand     32     1       2     0
        index       32     1       1     0
        address     32     2       2     0
        result      32     2       2     0
        reply       32     0       0     0

      Memory: 3 words, 1 cache hit, 1 miss.
      Forwarded: 2 loads, 2 before the result was queued.

      """
  })
}

test "without --forward, those loads deadlock" with scenarios {
  with_tool(() => {
    result = run_sources(
      "store 0; load_index 0; send 1; load 0; take_index r1; store r1",
      "take r1; add r1, r1, 1; add r1, r1, 0; add r1, r1, 0; put r1; take r2; put r2+39",
      "--hit 2 --miss 6",
      memory: "99 0 0",
    )

    expect result.exit_code == 1
    expect result.stdout == """
      Deadlock after 1 cycle, with no memory request outstanding.
        fetch is waiting on the address queue at instruction 1 (load_index 0): a load is behind an unfinished store (word 0)
        compute is waiting on the operand queue at instruction 0 (take r1): it's empty

      Compute took no operands.

      Fetch      cycles   share
        working       1  100.0%

      Compute                                     cycles   share
        waiting on the operand queue: it's empty       1  100.0%

      Queue      depth  peak  passed  left
        operand     32     0       0     0
        index       32     0       0     0
        address     32     1       0     1
        result      32     0       0     0
        reply       32     0       0     0

      Memory: 3 words, 0 cache hits, 0 misses.

      """
  })
}

test "a deadlock names the word whose store has no result" with scenarios {
  with_tool(() => {
    result = run_sources(
      "load 0; store 1; load 1; take_reply r1",
      "take r1; take r1; put r1; reply r1",
      "--hit 2 --miss 6 --forward 1",
      memory: "4 4",
    )

    expect result.exit_code == 1
    expect result.stdout == """
      Deadlock after 7 cycles, with no memory request outstanding.
        fetch is waiting on the reply queue at instruction 3 (take_reply r1): it's empty
        compute is waiting on the operand queue at instruction 1 (take r1): a store has no result yet (word 1)

      Fetch's lead   mean  most
        in operands   2.0     2
        in cycles     6.0     6

      Fetch                                     cycles  share
        waiting on the reply queue: it's empty       4  57.1%
        working                                      3  42.9%

      Compute                                                 cycles  share
        waiting on the operand queue: memory hasn't answered       6  85.7%
        working                                                    1  14.3%

      Queue      depth  peak  passed  left
        operand     32     2       1     1
        index       32     0       0     0
        address     32     1       0     1
        result      32     0       0     0
        reply       32     0       0     0

      Memory: 2 words, 0 cache hits, 1 miss.
      Forwarded: 1 load, 1 before the result was queued.

      """
  })
}

test "a load with no result doesn't prevent an unpaired store" with scenarios {
  with_tool(() => {
    result = run_sources("store 0; load 0", "halt", "--forward 5", memory: "4")

    expect result.exit_code == 1
    expect result.stdout == """
      Unpaired store after 2 cycles: both streams halted with no result for 1 address.

      Compute took no operands.

      Fetch      cycles   share
        working       2  100.0%

      Compute   cycles   share
        halted       2  100.0%

      Queue      depth  peak  passed  left
        operand     32     1       0     1
        index       32     0       0     0
        address     32     1       0     1
        result      32     0       0     0
        reply       32     0       0     0

      Memory: 1 word, 0 cache hits, 0 misses.
      Forwarded: 1 load, 1 before the result was queued.

      """
  })
}

test "a run lasts until a forwarded value arrives, even if nobody takes it" with scenarios {
  with_tool(() => {
    result =
      run_sources("store 0; load 0; load 0", "put 8", "--hit 2 --miss 6 --forward 50", memory: "4")

    expect result.exit_code == 0
    expect result.stdout == """
      Finished after 52 cycles.

      Compute took no operands.

      Fetch      cycles  share
        halted       49  94.2%
        working       3   5.8%

      Compute    cycles  share
        halted       51  98.1%
        working       1   1.9%

      Queue      depth  peak  passed  left
        operand     32     2       0     2
        index       32     0       0     0
        address     32     1       1     0
        result      32     1       1     0
        reply       32     0       0     0

      Memory: 1 word, 0 cache hits, 1 miss.
      Forwarded: 2 loads, 0 before the result was queued.

      """
  })
}

test "--forward is from 1 to 1,000,000" with scenarios {
  with_tool(() => {
    expect outcome(run_sources("store 0; load 0", "put 1; take r1", "--forward 1000000"))
      == (0, ["Finished after 1,000,002 cycles."])
    for cycles in ["0", "-1", "1000001", "1.5", "soon", ""] {
      result = run_command("run f c --forward {cycles}")
      expect result.exit_code == 2 and result.stdout == "" and result.stderr.contains("--forward")
    }
  })
}

test "a deadlock or a fault gives the word, only if its store has no result" with scenarios {
  no_result = "a store has no result yet (word 3)"
  forwarding = "a result is being forwarded"
  index = "fetch is waiting on the index queue at instruction 3 (take_index r1)"
  operand = "compute is waiting on the operand queue at instruction"
  takes_index = "store 3; load_index 3; send 0; take_index r1"
  (fetch, compute, ending, line) = each(
    (takes_index, "halt", "Deadlock", "{index}: {no_result}"),
    (takes_index, "take r1; div r1, r1, 0", "Fault", "{index}: {no_result}"),
    (takes_index, "put 1; take r1; div r1, r1, 0", "Fault", "{index}: {forwarding}"),
    ("store 3; load 3; load 4", "take r1", "Fault", "{operand} 0 (take r1): {no_result}"),
    ("store 3; load 3; load 4", "put 1; take r1", "Fault", "{operand} 1 (take r1): {forwarding}"),
  )

  with_tool(() => {
    (exit_code, lines) = outcome(run_sources(fetch, compute, "--forward 9"))
    expect exit_code == 1 and lines[0].starts_with(ending) and lines.has("  {line}")
  })
}

test "rows that tie are in the order of memory, no result and forwarding" with scenarios {
  with_tool(() => {
    stdout = run_sources(
      "load_index 0; take_index r1; store 1; load_index 1; take_index r1",
      "set r1, 3; a: sub r1, r1, 1; bne r1, r0, a; put 1",
      "--hit 3 --miss 3 --forward 3",
    ).stdout

    expect stdout.contains("""
      waiting on the index queue: memory hasn't answered            2  18.2%
        waiting on the index queue: a store has no result yet         2  18.2%
        waiting on the index queue: a result is being forwarded       2  18.2%
      """)
  })
}

test "the operand queue's rows tie in the same order" with scenarios {
  with_tool(() => {
    stdout = run_sources(
      "load 0; store 1; load 1; store 2; load 2; a: jump a",
      "take r1; put 1; take r1; take r1",
      "--hit 2 --miss 2 --forward 3 --max-cycles 9",
    ).stdout

    expect stdout.contains("""
      waiting on the operand queue: memory hasn't answered            2  22.2%
        waiting on the operand queue: a store has no result yet         2  22.2%
        waiting on the operand queue: a result is being forwarded       2  22.2%
      """)
  })
}

test "with --forward, the last line counts the loads, however the run ends" with scenarios {
  zeros = "0 loads, 0"
  (fetch, compute, counts) = each(
    ("halt", "halt", zeros),
    ("load 9", "halt", zeros),
    ("take_reply r1", "halt", zeros),
    ("store 0", "halt", zeros),
    ("jump 0", "halt", zeros),
    ("store 0; a: load 0; load_index 0; jump a", "halt", "2,000 loads, 2,000"),
  )

  with_tool(() => {
    stdout = run_sources(fetch, compute, "--forward 2 --depth 1000 --max-cycles 5000").stdout
    expect stdout.ends_with("misses.\nForwarded: {counts} before the result was queued.\n")
  })
}

test "store_add has opcode 26, and only fetch may use it" with scenarios {
  with_tool(() => {
    write_file("a.s", "set r1, 1\nstore_add 0\nstore_add r1-1\nstore_add r1\n")
    expect run_command("assemble fetch a.s --out a.bin") == CommandResult {}
    expect read_file_bytes("a.bin") == concat([
      [u8(0x01), 1, 0, 0, 1, 0, 0, 0],
      [u8(0x26), 0, 0, 0, 0, 0, 0, 0],
      [u8(0x26), 0, 0, 1, 0xff, 0xff, 0xff, 0xff],
      [u8(0x26), 0, 0, 1, 0, 0, 0, 0],
    ])

    expect run_command("run a.bin a.bin")
      == refused("a.bin: instruction 1, at byte 8: only the other stream can do that")
    write_file("b.s", "put 1\nstore_add 0\n")
    expect run_command("assemble compute b.s --out b.bin")
      == refused("b.s: line 2: only the other stream can do that")
  })
}

test "additions to one word are all kept" with scenarios {
  with_tool(() => {
    result = run_sources(
      "set r1, 1; store_add 0; store_add r1-1; store_add r1",
      "put 5; put 7; put 1",
      "--out o --hit 2 --miss 10",
      memory: "100 20",
    )

    expect result.exit_code == 0 and read_file("o") == "112\n21\n"
    expect result.stdout == """
      Finished after 11 cycles.

      Compute took no operands.

      Fetch      cycles  share
        halted        7  63.6%
        working       4  36.4%

      Compute    cycles  share
        halted        8  72.7%
        working       3  27.3%

      Queue      depth  peak  passed  left
        operand     32     0       0     0
        index       32     0       0     0
        address     32     3       3     0
        result      32     3       3     0
        reply       32     0       0     0

      Memory: 2 words, 2 cache hits, 1 miss.

      """
  })
}

test "a later run reads the total that was saved" with scenarios {
  with_tool(() => {
    fetch = "set r1, 1; store_add 0; store_add r1-1; store_add r1"
    expect run_sources(fetch, "put 5; put 7; put 1", "--out o", memory: "100 20").exit_code == 0
    saved = read_file("o") else panic("the run finished")
    result = run_sources(
      "load_index 0; take_index r1; load r1",
      "halt",
      "--hit 2 --miss 10",
      memory: saved,
    )

    expect result.exit_code == 1
    expect result.stdout == """
      Fault after 12 cycles.
        fetch used word 112, which is outside memory, at instruction 2 (load r1)
        compute has halted

      Compute took no operands.

      Fetch                                                 cycles  share
        waiting on the index queue: memory hasn't answered       9  75.0%
        working                                                  2  16.7%
        using a word outside memory                              1   8.3%

      Compute   cycles   share
        halted      12  100.0%

      Queue      depth  peak  passed  left
        operand     32     0       0     0
        index       32     1       1     0
        address     32     0       0     0
        result      32     0       0     0
        reply       32     0       0     0

      Memory: 2 words, 0 cache hits, 1 miss.

      """
  })
}

test "store_add wraps, and mixes with store on one word" with scenarios {
  with_tool(() => {
    result = run_sources(
      "set r1, 1; set r2, 2; store_add 0; store_add r1; store r1; store_add r1; store_add r2",
      "put 1; put 3; put 10; put 4; sub r1, r0, 5; put r1",
      "--out o --depth 2 --line-words 1 --hit 2 --miss 10",
      memory: "9223372036854775807 6 50",
    )

    expect result.exit_code == 0 and read_file("o") == "-9223372036854775808\n14\n45\n"
    expect result.stdout == """
      Finished after 25 cycles.

      Compute took no operands.

      Fetch                                      cycles  share
        halted                                       10  40.0%
        waiting on the address queue: it's full       8  32.0%
        working                                       7  28.0%

      Compute                                   cycles  share
        waiting on the result queue: it's full      10  40.0%
        halted                                       9  36.0%
        working                                      6  24.0%

      Queue      depth  peak  passed  left
        operand      2     0       0     0
        index        2     0       0     0
        address      2     2       5     0
        result       2     2       5     0
        reply        2     0       0     0

      Memory: 3 words, 2 cache hits, 3 misses.

      """
  })
}

test "store_add waits for room in the address queue" with scenarios {
  with_tool(() => {
    result = run_sources(
      "store 0; store_add 1; send 1",
      "take r1; put r1; put r1",
      "--address-depth 1 --hit 2 --miss 10",
      memory: "0 0",
    )

    expect result.exit_code == 1
    expect result.stdout == """
      Deadlock after 1 cycle, with no memory request outstanding.
        fetch is waiting on the address queue at instruction 1 (store_add 1): it's full
        compute is waiting on the operand queue at instruction 0 (take r1): it's empty

      Compute took no operands.

      Fetch      cycles   share
        working       1  100.0%

      Compute                                     cycles   share
        waiting on the operand queue: it's empty       1  100.0%

      Queue      depth  peak  passed  left
        operand     32     0       0     0
        index       32     0       0     0
        address      1     1       0     1
        result      32     0       0     0
        reply       32     0       0     0

      Memory: 2 words, 0 cache hits, 0 misses.

      """
  })
}

test "store_add faults outside memory" with scenarios {
  with_tool(() => {
    result = run_sources("set r1, 1; store_add r1+1", "put 1", "--hit 2 --miss 10", memory: "0 0")

    expect result.exit_code == 1
    expect result.stdout == """
      Fault after 2 cycles.
        fetch used word 2, which is outside memory, at instruction 1 (store_add r1+1)
        compute has halted

      Compute took no operands.

      Fetch                          cycles  share
        working                           1  50.0%
        using a word outside memory       1  50.0%

      Compute    cycles  share
        working       1  50.0%
        halted        1  50.0%

      Queue      depth  peak  passed  left
        operand     32     0       0     0
        index       32     0       0     0
        address     32     0       0     0
        result      32     1       0     1
        reply       32     0       0     0

      Memory: 2 words, 0 cache hits, 0 misses.

      """
  })
}

test "store_add can be left unpaired" with scenarios {
  with_tool(() => {
    result = run_sources("store_add 0; store_add 0", "put 9", "--hit 2 --miss 10", memory: "1")

    expect result.exit_code == 1
    expect result.stdout == """
      Unpaired store after 10 cycles: both streams halted with no result for 1 address.

      Compute took no operands.

      Fetch      cycles  share
        halted        8  80.0%
        working       2  20.0%

      Compute    cycles  share
        halted        9  90.0%
        working       1  10.0%

      Queue      depth  peak  passed  left
        operand     32     0       0     0
        index       32     0       0     0
        address     32     2       1     1
        result      32     1       1     0
        reply       32     0       0     0

      Memory: 1 word, 0 cache hits, 1 miss.

      """
  })
}

test "a load behind a store_add gets the total, with or without forwarding" with scenarios {
  options = each("", "--forward 1", "--forward 500")
  pause = each("", "set r2, 9; a: sub r2, r2, 1; bne r2, r0, a")
  with_tool(() => {
    result = run_sources(
      "store_add 0; store_add 0; load 0; store_add 0; store 1",
      "{pause}; put 5; put 7; put 1000; take r1; put r1",
      "--out o {options}",
      memory: "100 20",
    )

    expect result.exit_code == 0 and read_file("o") == "1112\n112\n"
  })
}

test "a forwarded total arrives when its store_add finishes" with scenarios {
  with_tool(() => {
    result = run_sources(
      "store_add 0; load 0",
      "put 5; take r1; a: sub r1, r1, 1; bne r1, r0, a",
      "--out o --forward 2",
      memory: "100 0",
    )

    expect result.exit_code == 0 and read_file("o") == "105\n0\n"
    expect result.stdout == """
      Finished after 411 cycles.

      Fetch's lead    mean  most
        in operands    1.0     1
        in cycles    199.0   199

      Fetch      cycles  share
        halted      409  99.5%
        working       2   0.5%

      Compute                                                 cycles  share
        working                                                  212  51.6%
        waiting on the operand queue: memory hasn't answered     199  48.4%

      Queue      depth  peak  passed  left
        operand     32     1       1     0
        index       32     0       0     0
        address     32     1       1     0
        result      32     1       1     0
        reply       32     0       0     0

      Memory: 2 words, 0 cache hits, 1 miss.
      Forwarded: 1 load, 0 before the result was queued.

      """
  })
}

test "a total waits for the stores that its store_add is behind" with scenarios {
  with_tool(() => {
    result = run_sources(
      "load 0; store 1; store_add 0; load_index 0; take_index r1; store r1",
      "take r1; put 7; put r1; put 9",
      "--out o --hit 2 --miss 10 --line-words 1 --forward 1",
      memory: "1 0 0",
    )

    expect result.exit_code == 0 and read_file("o") == "2\n7\n9\n"
    expect result.stdout == """
      Finished after 32 cycles.

      Fetch's lead   mean  most
        in operands   1.0     1
        in cycles    10.0    10

      Fetch                                                    cycles  share
        waiting on the index queue: a store has no result yet       9  28.1%
        halted                                                      9  28.1%
        waiting on the index queue: memory hasn't answered          8  25.0%
        working                                                     6  18.8%

      Compute                                                 cycles  share
        halted                                                    18  56.3%
        waiting on the operand queue: memory hasn't answered      10  31.3%
        working                                                    4  12.5%

      Queue      depth  peak  passed  left
        operand     32     1       1     0
        index       32     1       1     0
        address     32     2       3     0
        result      32     3       3     0
        reply       32     0       0     0

      Memory: 3 words, 1 cache hit, 3 misses.
      Forwarded: 1 load, 1 before the result was queued.

      """
  })
}

test "a total that's ready just in time is still counted as being forwarded" with scenarios {
  with_tool(() => {
    result = run_sources(
      "store_add 0; load 0",
      "put 5; take r1",
      "--out o --hit 2 --miss 10 --forward 9",
      memory: "100",
    )

    expect result.exit_code == 0 and read_file("o") == "105\n"
    expect result.stdout == """
      Finished after 11 cycles.

      Fetch's lead   mean  most
        in operands   1.0     1
        in cycles     9.0     9

      Fetch      cycles  share
        halted        9  81.8%
        working       2  18.2%

      Compute                                                      cycles  share
        waiting on the operand queue: a result is being forwarded       9  81.8%
        working                                                         2  18.2%

      Queue      depth  peak  passed  left
        operand     32     1       1     0
        index       32     0       0     0
        address     32     1       1     0
        result      32     1       1     0
        reply       32     0       0     0

      Memory: 1 word, 0 cache hits, 1 miss.
      Forwarded: 1 load, 0 before the result was queued.

      """
  })
}

test "a load whose latest store is a plain one doesn't wait for a store_add" with scenarios {
  with_tool(() => {
    result = run_sources(
      "store_add 0; store 0; load 0; store 1",
      "put 5; put 8; take r1; put r1",
      "--out o --hit 2 --miss 10 --forward 2",
      memory: "100 0",
    )

    expect result.exit_code == 0 and read_file("o") == "8\n8\n"
    expect result.stdout == """
      Finished after 10 cycles.

      Fetch's lead   mean  most
        in operands   1.0     1
        in cycles     2.0     2

      Fetch      cycles  share
        halted        6  60.0%
        working       4  40.0%

      Compute                                                      cycles  share
        working                                                         4  40.0%
        halted                                                          4  40.0%
        waiting on the operand queue: a result is being forwarded       2  20.0%

      Queue      depth  peak  passed  left
        operand     32     1       1     0
        index       32     0       0     0
        address     32     3       3     0
        result      32     3       3     0
        reply       32     0       0     0

      Memory: 2 words, 2 cache hits, 1 miss.
      Forwarded: 1 load, 0 before the result was queued.

      """
  })
}

test "whatever fails, saved memory is the old file or the new one" with scenarios {
  with_tool(() => {
    expect run_sources("store 0", "put 1").exit_code == 0
    write_file("o", "old")
    check_all_or_nothing("run f c --memory m --out o")
  })
}
