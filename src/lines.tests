pub table LineEnd | text: Str {
  lf              | "\n"
  cr_lf           | "\r\n"
  cr              | "\r"
}

// What follows a line's content, for tests that write assembly or memory. A generated comment may
// have line ends of its own, which are left out so that it stays on its line.
pub fn line_tail(comment: Text?, end: LineEnd) -> Text {
  text = comment else return end.text
  "#{text.replace("\n", "").replace("\r", "")}{end.text}"
}

test "each kind of line end counts once" {
  expect Lines.new("a\nb#\r\nc # d\r\re").map(line => "{line.number}:{line.content}")
    == ["1:a", "2:b", "3:c ", "4:", "5:e"]
}
