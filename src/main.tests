// Helpers for the tests in command/, which run the real main on a simulated machine.
import server/scenarios { CommandResult, run_command, write_file }
import ./queues { Queue }

pub const halt = [u8(0); 8]

pub fn with_tool(scene: fn()) { scenarios.run(main, autostart: false, scene) }

pub fn refused(message: Str) -> CommandResult {
  CommandResult { exit_code: 2, stderr: "sfc: {message}\n" }
}

const four_words = "10 11 12 13"

// Assembles two programs, whose lines are joined by semicolons, into the files f and c. Memory's
// words go in m.
pub fn write_inputs(fetch: Str, compute: Str, memory: Str = four_words) {
  write_file("f", assembly.assemble(fetch.replace(";", "\n"), :fetch))
  write_file("c", assembly.assemble(compute.replace(";", "\n"), :compute))
  write_file("m", memory)
}

// Writes those three files, and runs them.
pub fn run_sources(
  fetch: Str,
  compute: Str,
  options: Str = "",
  memory: Str = four_words,
) -> CommandResult {
  write_inputs(fetch, compute, memory)
  run_command("run f c --memory m {options}")
}

// The exit code, and the report's first paragraph.
pub fn outcome(result: CommandResult) -> (Int, List<Text>) {
  expect result.stderr == ""
  (result.exit_code, result.stdout.cut_text("\n\n").0.lines().map(line => "{line}"))
}

pub fn has_line(result: CommandResult, line: Str) -> Bool { result.stdout.lines().has(line) }

// The cycles that the report counts for this wait, or none if it has no such row.
pub fn cycles_waiting(result: CommandResult, queue: Queue, reason: Str) -> Int? {
  figures = try result.stdout.cut_text("  waiting on the {queue.name} queue: {reason}").1
  (try figures.words().first()).replace(",", "").to_int()
}

const reports = embed "command/reports/"

// A test first states the part of a report that it's about. It can then compare all of the report
// with one of these files, so that no other figure changes unnoticed.
pub fn whole_report(name: Str) -> Text {
  (_, bytes) = reports.first_where(file => file.0 == "{name}.txt") else panic("no report {name}")
  bytes.utf8_lossy()
}
