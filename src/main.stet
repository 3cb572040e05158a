// The command line, the reading of its inputs and the printing of a report.

must only panic explicitly

import cli
import io
import system
import ./assembly
import ./cache { Cycle, Latency, PowerOfTwo, Timing }
import ./failure { Failure }
import ./image
import ./instructions { Program, Stream }
import ./lines
import ./machine { Machine }
import ./out_file
import ./queues { Depths }
import ./report
import ./ring { Depth }

// Emulates a machine whose fetch and compute streams are joined only by bounded queues.
type Command =
  | run(fetch: cli.File, compute: cli.File, Run)  // run two byte programs, and print a report
  | assemble(stream: Stream, source: cli.File, Assemble)  // turn text into a byte program

data Run {
  memory: cli.File?,           // memory's words, in decimal
  out: cli.File?,              // where to save memory, if the run finishes
  depth: Depth = 32,           // how many values each queue holds
  operand_depth: Depth?,       // the same, for the operand queue alone
  index_depth: Depth?,         // the same, for the index queue alone
  address_depth: Depth?,       // the same, for the address queue alone
  result_depth: Depth?,        // the same, for the result queue alone
  reply_depth: Depth?,         // the same, for the reply queue alone
  hit: Latency = 4,            // the cycles that memory takes for a word in the cache
  miss: Latency = 200,         // the cycles that it takes for any other
  lines: PowerOfTwo = 512,     // how many lines the cache has
  line_words: PowerOfTwo = 8,  // how many words are in a line
  forward: Latency?,           // pass a store's result to the loads behind it, in this many cycles
  max_cycles: Cycle?,          // stop a run that takes longer than this
} where hit <= miss, "--hit is above --miss"

data Assemble {
  out: cli.File,  // where to save the byte program
}

Command is cli.Cli
Run is cli.Cli { memory as "-m --memory", out as "-o --out" }
Assemble is cli.Cli { out as "-o --out" }

fn read_bytes(file: cli.File) -> List<u8> fails Failure {
  io.read(file.path()) catch e { fail :bad_input("{e.unquoted()}") }
}

fn read_text(file: cli.File) -> Text fails Failure {
  bytes = read_bytes(file)
  lines.into_text(bytes) catch e { fail :bad_input("{file.text()}: {e}") }
}

fn assemble(stream: Stream, source: cli.File, out: cli.File) -> u8 fails Failure {
  out_file.refuse_to_replace(source, out)
  text = read_text(source)
  bytes = assembly.assemble(text, stream) catch e { fail :bad_input("{source.text()}: {e}") }
  out_file.save_program(out, bytes)
  0
}

fn read_program(file: cli.File, stream: Stream) -> Program fails Failure {
  bytes = read_bytes(file)
  instructions.decode(bytes, stream) catch e {
    // Assembly can't have a zero byte, and nearly every byte program does.
    may_be_text = not bytes.is_empty() and not bytes.has(0)
    hint = if may_be_text { "; if this is assembly, assemble it first" } else { "" }
    fail :bad_input("{file.text()}: {e}{hint}")
  }
}

fn read_image(file: cli.File) -> List<Int> fails Failure {
  text = read_text(file)
  image.parse(text) catch e { fail :bad_input("{file.text()}: {e}") }
}

fn Run.depths(self) -> Depths {
  Depths {
    operand: @operand_depth else @depth,
    index: @index_depth else @depth,
    address: @address_depth else @depth,
    result: @result_depth else @depth,
    reply: @reply_depth else @depth,
  }
}

fn Run.timing(self) -> Timing {
  Timing { hit: @hit, miss: @miss, lines: @lines, line_words: @line_words, forward: @forward }
}

fn read_machine(fetch: cli.File, compute: cli.File, options: Run) -> Machine fails Failure {
  Machine.new(
    read_program(fetch, :fetch),
    read_program(compute, :compute),
    if options.memory is some(file) { read_image(file) } else { [] },
    options.depths(),
    options.timing(),
  )
}

fn run(fetch: cli.File, compute: cli.File, options: Run) -> u8 fails Failure {
  // Only a run that finishes exits with 0, and a deadlock's report is what's printed.
  claim if succeeds {
    any Machine.run(stopped, _) returned how {
      result == (if how is :finished { 0 } else { 1 })
        and (how is not :deadlock
          or io.printed() is some(shown) and report.deadlock_text(stopped).is_prefix_of(shown))
    }
  }

  // What's saved is the memory of a run that finished.
  claim never uses files except [files.read, out_file.save_memory]
  claim before out_file.save_memory(_, bytes) {
    any Machine.run(stopped, _) returned :finished {
      stopped.has_finished() and bytes == image.text_of(stopped.queues.memory.values())
    }
  }

  // No cycle runs until --out has been checked.
  claim before Machine.run {
    if options.out is some(out) { out_file.why_unusable(out) returned none }
  }

  // If it exits with 0, memory was saved where --out says.
  claim if succeeds and result == 0 and options.out is some(out) {
    out_file.save_memory(out) returned _
  }

  if options.out is some(out) {
    var inputs: List<cli.File> = [fetch, compute]
    if options.memory is some(file) { inputs.push(file) }
    out_file.check_before_run(out, inputs, () => { _ = read_machine(fetch, compute, options) })
  }

  var emulated = read_machine(fetch, compute, options)
  ending = emulated.run(options.max_cycles else cache.max_cycles)
  text = report.text_of(emulated, ending)
  io.with_stdout(add => add(text)) catch e { fail :lost_output("{e.unquoted()}") }
  if ending is not :finished { return 1 }

  if options.out is some(out) {
    out_file.save_memory(out, image.text_of(emulated.queues.memory.values()))
  }

  0
}

fn report_error(exit_code: u8, message: Str) -> u8 {
  io.report(exit_code, "sfc: {system.unquoted_line(message)}")
}

fn main() -> u8 {
  // A run's exit code is passed on, and a failure never exits with 0.
  claim every run returned exit_code { result == exit_code }
  claim if run failed _ { result == 2 or result == 3 }

  command = cli.read<Command>("sfc") catch e { return cli.report(e) }
  {
    match command {
      :run(fetch, compute, options) => run(fetch, compute, options)
      :assemble(stream, source, options) => assemble(stream, source, options.out)
    }
  } catch failure {
    match failure {
      :bad_input(message) => report_error(2, message)
      :unusable_out(message) | :lost_output(message) => report_error(3, message)
    }
  }
}
