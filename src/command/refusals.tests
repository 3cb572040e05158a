// Bad inputs and options, and what's said of them.
import server/scenarios { read_file, run_command, write_file }
import ../instructions { Stream }
import ../main { halt, refused, run_sources, with_tool, write_inputs }

test "assemble saves nothing after a mistake" with scenarios {
  with_tool(() => {
    write_file("a.s", "put r2+1\n")
    expect run_command("assemble fetch a.s --out a.bin")
      == refused("a.s: line 1: only the other stream can do that")
    expect run_command("assemble fetch b.s --out a.bin") == refused("b.s: no such file or folder")
    expect run_command("assemble compute a.s --out ./a.s")
      == refused("--out would replace a.s, which is an input")
    expect read_file("a.bin") is none and read_file("a.s") == "put r2+1\n"
    expect run_command("assemble compute a.s --out missing/a.bin").exit_code == 3
  })
}

test "assemble refuses a source with no instructions" with scenarios {
  with_tool(() => {
    write_file("a.s", "# to be written\nstart:\n")
    expect run_command("assemble compute a.s --out a.bin") == refused("a.s: the program is empty")
    expect read_file("a.bin") is none
  })
}

test "run says where a program or a memory file is wrong" with scenarios {
  with_tool(() => {
    write_inputs("send 1", "take r1", memory: "1\ntwo")
    expect run_command("run c f")
      == refused("c: instruction 0, at byte 0: only the other stream can do that")
    expect run_command("run f c -m m")
      == refused("m: line 2: expected a signed 64-bit number, and found `two`")
  })
}

test "run names an option that's out of range" with scenarios {
  with_tool(() => {
    write_inputs("send 1", "take r1")
    for options in ["--depth 0", "--depth 65537", "--lines 3", "--hit 0", "--hit 9 --miss 8"] {
      result = run_command("run f c {options}")
      expect result.exit_code == 2 and result.stdout == ""
      expect result.stderr.contains(options.cut(' ').0)
    }
  })
}

test "run refuses an empty program" with scenarios {
  programs = each("empty c", "f empty", "empty empty")
  with_tool(() => {
    expect run_sources("load 0", "halt").exit_code == 0
    write_file("empty", "")
    expect run_command("run {programs} --memory m --out o")
      == refused("empty: the program is empty")
    expect read_file("o") is none
  })
}

test "run says to assemble a program that may be assembly" with scenarios {
  (source, problem) =
    each(("load 0\n", "the file ends in the middle of it"), ("load 10\n", "there's no such opcode"))

  with_tool(() => {
    write_file("fetch.s", source)
    write_file("halt", halt)
    write_file("m", "4\n")
    expect run_command("run fetch.s halt --memory m") == refused(
      "fetch.s: instruction 0, at byte 0: {problem}; if this is assembly, assemble it first"
    )
  })
}

test "whatever is wrong with a program, the hint is given just if it could be text" (
  op: instructions.Op?,
  rest: List<u8>,
  stream: Stream,
) with scenarios {
  set_time_limit(120s)
  var bytes = copy rest
  if op is some(first) { bytes.insert(0, first.code) }
  if each(false, true) { bytes.grow_to(bytes.size.round_up(8), 1) }
  with_tool(() => {
    write_file("p", bytes)
    write_file("halt", halt)
    result = run_command("run {if stream is :fetch { "p halt" } else { "halt p" }} --max-cycles 9")
    could_be_text = bytes.size > 0 and bytes.all(byte => byte > 0)
    expect result.stderr.ends_with("; if this is assembly, assemble it first\n")
      == (result.exit_code == 2 and could_be_text)
  })
}
