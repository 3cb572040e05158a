// These tests run the real main on a simulated machine.
import server/scenarios { CommandResult, read_file, read_file_bytes, run_command, write_file }

fn with_tool(scene: fn()) { scenarios.run(main, autostart: false, scene) }

fn refused(message: Str) -> CommandResult {
  CommandResult { exit_code: 2, stderr: "sfc: {message}\n" }
}

test "assemble saves a byte program" with scenarios {
  with_tool(() => {
    write_file("a.s", "put r2+1\n")
    expect run_command("assemble compute a.s --out a.bin") == CommandResult {}
    expect read_file_bytes("a.bin") == [0x31, 0, 0, 2, 1, 0, 0, 0]
  })
}

test "assemble saves nothing after a mistake" with scenarios {
  with_tool(() => {
    write_file("a.s", "put r2+1\n")
    expect run_command("assemble fetch a.s --out a.bin")
      == refused("a.s: line 1: only the other stream can do that")
    expect run_command("assemble fetch b.s --out a.bin") == refused("b.s: no such file or folder")
    expect run_command("assemble compute a.s --out ./a.s")
      == refused("--out would replace a.s, which is an input")
    expect read_file("a.bin") is none and read_file("a.s") == "put r2+1\n"
    expect run_command("assemble compute a.s --out missing/a.bin").exit_code == 3
  })
}
