// Why a command gives up, with the message that it prints.
pub type Failure =
  | bad_input(Text)     // An option or an input file is wrong.
  | unusable_out(Text)  // No file could be saved at --out, so nothing was run.
  | lost_output(Text)   // The report or a file couldn't be written.
