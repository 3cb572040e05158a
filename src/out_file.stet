// The file that --out names: which are refused, and how one is saved.

must only panic explicitly

import cli
import file_details
import io
import unix { FileInfo }
import ./failure { Failure }

// Refuses an --out that a run mustn't or couldn't save to. The first of these is what's reported:
// 1. --out is a file that's also one of the inputs.
// 2. An input is bad. The caller finds that next, unless --out is unusable, when it's found here
//    by `read_inputs`.
// 3. --out is unusable.
pub fn check_before_run(out: cli.File, inputs: [cli.File], read_inputs: fn() fails Failure)
    fails Failure {
  if why_unusable(out) is some(reason) {
    read_inputs()
    fail :unusable_out("{out.text()}: {reason}")
  }

  for input in inputs { refuse_to_replace(input, out) }
}

pub fn refuse_to_replace(input: cli.File, out: cli.File) fails Failure {
  is_same = io.is_same_file(input.path(), out.path()) catch e { fail :bad_input("{e.unquoted()}") }
  if is_same {
    fail :bad_input("--out would replace {input.text()}, which is an input")
  }
}

// Why no file can be saved here, if it's a folder or has no folder to go in. This only looks.
pub fn why_unusable(out: cli.File) -> Text? {
  path = out.path()
  found = io.stat(path) catch e {
    // The limits deny a look at a link to a folder that the link is in.
    return if e.reason is :denied { "{e.reason}" } else { why_not_creatable(path) }
  }

  if found is some(stat) {
    return if stat.kind is :folder { "it's a folder" } else { none }
  }

  // If a link leads to nothing yet, a save makes the file that it names.
  new_file = (if io.exists(path) { file_details.resolve_link(path) } else { path }) catch _ {
    return "it's a link that can't be followed"
  }

  why_not_creatable(new_file)
}

// Why a new file can't be given this name. The limits cover the file and not its folder, so
// `io.stat` can't be asked about that.
fn why_not_creatable(file: Path) -> Text? {
  if file.display().ends_with("/") { return "only a folder's name can end in a slash" }
  match FileInfo.open_parent(file, :read) {
    :failed(reason) if reason is :missing | :not_folder | :invalid => "{reason}"
    else => none
  }
}

// This replaces the file even if standard output goes there.
pub fn save_program(out: cli.File, bytes: [u8]) fails Failure { save_or_print(out.path(), bytes) }

// A save replaces its file, so if the report went there, the words are printed after it instead.
pub fn save_memory(out: cli.File, words: [u8]) fails Failure {
  has_report = io.is_same_file(out.path(), "/dev/stdout") catch e {
    fail :lost_output("{e.unquoted()}")
  }

  save_or_print(if has_report { none } else { out.path() }, words)
}

fn save_or_print(out: Path?, bytes: [u8]) fails Failure {
  io.save_or_print(out, add => add(bytes)) catch e { fail :lost_output("{e.unquoted()}") }
}
