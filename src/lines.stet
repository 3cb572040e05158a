// The lines of a text file, for both assembly and memory. A line ends with LF, CR LF or CR, and `#`
// starts a comment that runs to the end of its line.

must only panic explicitly

// `number` counts from 1, and `content` leaves out any comment.
pub data Line { number: Size, content: Str }

pub type Lines { rest: Str?, count: Size = 0 }

// Some editors begin a file with a byte-order mark, which isn't part of its first line.
pub fn Lines.new(text: Str) -> Lines { Lines { rest: text.trim_prefix("\u{feff}") } }

pub Lines is Iterator {
  fn next(edit self) -> Line? {
    (line, rest) = cut_line(try @rest)
    @rest = rest
    @count += 1
    Line { number: @count, content: line.cut('#').0 }
  }
}

// Returns the first line, and what follows its line end if it has one.
fn cut_line(text: Str) -> (Str, Str?) {
  end = text.find_in(ascii_set("\r\n")) else return (text, none)
  (text[..end], text[end..].strip_prefix("\r\n") else text[end + 1..])
}

test "each kind of line end counts once" {
  expect Lines.new("a\nb#\r\nc # d\r\re").map(line => "{line.number}:{line.content}")
    == ["1:a", "2:b", "3:c ", "4:", "5:e"]
}
