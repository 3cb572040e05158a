// The command line, and all of the program's reading and writing.
import cli
import io
import system
import ./assembly
import ./instructions { Stream }

// Emulates a machine whose fetch and compute streams are joined only by bounded queues.
type Command =
  | assemble(stream: Stream, source: cli.File, Assemble)  // turn text into a byte program

data Assemble {
  out: cli.File,  // where to save the byte program
}

Command is cli.Cli
Assemble is cli.Cli { out as "-o --out" }

type Failure = bad_input(Text) | lost_output(Text)

fn read_text(file: cli.File) -> Text fails Failure {
  io.read_text(file.path()) catch e { fail :bad_input("{e.unquoted()}") }
}

fn refuse_to_replace(input: cli.File, out: cli.File) fails Failure {
  is_same = io.is_same_file(input.path(), out.path()) catch e { fail :bad_input("{e.unquoted()}") }
  if is_same {
    fail :bad_input("--out would replace {input.text()}, which is an input")
  }
}

fn assemble(stream: Stream, source: cli.File, out: cli.File) -> u8 fails Failure {
  refuse_to_replace(source, out)
  text = read_text(source)
  bytes = assembly.assemble(text, stream) catch e { fail :bad_input("{source.text()}: {e}") }
  io.save_or_print(out.path(), add => add(bytes)) catch e { fail :lost_output("{e.unquoted()}") }
  0
}

fn report_error(exit_code: u8, message: Str) -> u8 {
  io.report(exit_code, "sfc: {system.unquoted_line(message)}")
}

fn main() -> u8 {
  command = cli.read<Command>("sfc") catch e { return cli.report(e) }
  {
    match command {
      :assemble(stream, source, options) => assemble(stream, source, options.out)
    }
  } catch failure {
    match failure {
      :bad_input(message) => report_error(2, message)
      :lost_output(message) => report_error(3, message)
    }
  }
}
