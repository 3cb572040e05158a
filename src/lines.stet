// The lines of a text file, for both assembly and memory. A line ends with LF, CR LF or CR, and `#`
// starts a comment that runs to the end of its line.

must only panic explicitly

pub data NotText { line: Size }

NotText is Shown {
  fn text(self) -> Text { "line {@line}: it isn't UTF-8 text" }
}

// A zero byte is refused too. Otherwise a byte program that begins with `load_index`, whose opcode
// is `#`, could pass for a comment.
pub fn into_text(take bytes: List<u8>) -> Text fails NotText {
  end = min(bytes.find_or_end(0), bytes.find_invalid_utf8() else bytes.size)
  if end < bytes.size {
    fail NotText { line: Lines.new(bytes[..end].utf8_lossy()).count() }
  }

  bytes.into_text() else panic("no byte is invalid")
}

// `number` counts from 1, and `content` leaves out any comment.
pub data Line { number: Size, content: Str }

pub type Lines { rest: Str?, number: Size = 0 }

// Some editors begin a file with a byte-order mark, which isn't part of its first line.
pub fn Lines.new(text: Str) -> Lines { Lines { rest: text.trim_prefix("\u{feff}") } }

pub Lines is Iterator {
  fn next(edit self) -> Line? {
    (line, rest) = cut_line(try @rest)
    @rest = rest
    @number += 1
    Line { number: @number, content: line.cut('#').0 }
  }
}

// Returns the first line, and what follows its line end if it has one.
fn cut_line(text: Str) -> (Str, Str?) {
  end = text.find_in(ascii_set("\r\n")) else return (text, none)
  (text[..end], text[end..].strip_prefix("\r\n") else text[end + 1..])
}
