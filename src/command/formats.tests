// What assembly, byte programs and memory files may hold.
import server/scenarios { CommandResult, read_file, read_file_bytes, run_command, write_file }
import ../main { halt, outcome, refused, run_sources, whole_report, with_tool }

test "assemble saves a byte program" with scenarios {
  with_tool(() => {
    write_file("a.s", "put r2+1\n")
    expect run_command("assemble compute a.s --out a.bin") == CommandResult {}
    expect read_file_bytes("a.bin") == [0x31, 0, 0, 2, 1, 0, 0, 0]
  })
}

test "store_add has opcode 26, and only fetch may use it" with scenarios {
  with_tool(() => {
    write_file("a.s", "set r1, 1\nstore_add 0\nstore_add r1-1\nstore_add r1\n")
    expect run_command("assemble fetch a.s --out a.bin") == CommandResult {}
    expect read_file_bytes("a.bin") == concat([
      [u8(0x01), 1, 0, 0, 1, 0, 0, 0],
      [u8(0x26), 0, 0, 0, 0, 0, 0, 0],
      [u8(0x26), 0, 0, 1, 0xff, 0xff, 0xff, 0xff],
      [u8(0x26), 0, 0, 1, 0, 0, 0, 0],
    ])

    expect run_command("run a.bin a.bin")
      == refused("a.bin: instruction 1, at byte 8: only the other stream can do that")
    write_file("b.s", "put 1\nstore_add 0\n")
    expect run_command("assemble compute b.s --out b.bin")
      == refused("b.s: line 2: only the other stream can do that")
  })
}

test "a valid program with no zero byte runs" with scenarios {
  with_tool(() => {
    add = "add r1, r1, r1-1"
    expect outcome(run_sources(add, add)) == (0, ["Finished after 1 cycle."])
    expect read_file_bytes("f") == [0x02, 1, 1, 1, 0xff, 0xff, 0xff, 0xff]
  })
}

test "a stream may just halt, and memory may be empty" with scenarios {
  with_tool(() => {
    expect outcome(run_sources("halt", "halt", "--out o", memory: ""))
      == (0, ["Finished after 0 cycles."])
    expect read_file("o") == ""
  })
}

test "a comment ends at a lone CR" with scenarios {
  with_tool(() => {
    write_file("a.s", "# Adds one.\rput r2+1\r")
    expect run_command("assemble compute a.s --out a.bin") == CommandResult {}
    expect read_file_bytes("a.bin") == [0x31, 0, 0, 2, 1, 0, 0, 0]

    write_file("halt", halt)
    write_file("m", "1 2 # first\r3 4\n5 6\n")
    expect run_command("run halt halt --memory m --out o").exit_code == 0
    expect read_file("o") == "1\n2\n3\n4\n5\n6\n"
  })
}

// The opcode of `load_index` is `#`, so this program looks like one long comment.
test "a byte program isn't taken for text" with scenarios {
  with_tool(() => {
    write_file("a.s", "load_index 0\n")
    expect run_command("assemble fetch a.s --out a.bin") == CommandResult {}
    not_text = refused("a.bin: line 1: it isn't UTF-8 text")
    expect run_command("assemble fetch a.bin --out a.s") == not_text
    expect read_file("a.s") == "load_index 0\n"

    write_file("halt", halt)
    expect run_command("run halt halt --memory a.bin") == not_text
  })
}

test "a file that isn't UTF-8 is refused with its line" with scenarios {
  command = each("run halt halt --memory latin1", "assemble fetch latin1 --out o")
  with_tool(() => {
    write_file("halt", halt)
    write_file("latin1", concat(["# Lengths are\n# in ", [u8(0xc5)], "\n\n"]))
    expect run_command(command) == refused("latin1: line 2: it isn't UTF-8 text")
  })
}

test "a byte that text can't have is found, even in a comment" (
  comments: List<Text>,
  after: List<u8>,
) with scenarios {
  set_time_limit(120s)
  command = each("run halt halt --memory m --out o", "assemble fetch m --out o")
  bad_byte = u8(each(0x00, 0xff))
  before = comments.map(comment => "#{comment.bytes.percent_encode()}\n").join("")
  with_tool(() => {
    write_file("halt", halt)
    write_file("m", concat([before, "#", [bad_byte], after]))
    expect run_command(command) == refused("m: line {comments.size + 1}: it isn't UTF-8 text")
    expect read_file("o") is none
  })
}

test "a memory file may mix a byte-order mark, signs, tabs, comments and line ends" with scenarios {
  with_tool(() => {
    memory = "\u{feff}1 +2 # first\r-3\r\n\n4\t5#6"
    result = run_sources("halt", "halt", "--out /dev/stdout", memory)
    expect result.exit_code == 0
    expect result.stdout == whole_report("no_cycles") + "1\n2\n-3\n4\n5\n"
  })
}

test "a word that doesn't fit in 64 bits is refused" with scenarios {
  with_tool(() => {
    expect run_sources("halt", "halt", memory: "1\n9223372036854775808\n")
      == refused("m: line 2: expected a signed 64-bit number, and found `9223372036854775808`")
  })
}
