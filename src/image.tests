import ./lines { LineEnd, line_tail }

expect parse("1 -2\t+3 # 4\r\n\n5#6") == [1, -2, 3, 5]
expect parse("") == []
expect parse("\u{feff}1 2") == [1, 2]
expect parse("1\n2,3") fails NotAWord { line: 2, found: "2,3" }
expect parse("9223372036854775808") fails NotAWord { line: 1, .. }

test "a saved image reads back the same" (words: List<Int>) {
  expect parse(text_of(words)) == words
}

data WrittenLine { words: List<Int>, comment: Text?, end: LineEnd }

test "every word outside a comment is read, however its line ends" (written: List<WrittenLine>) {
  var text = ""
  for line in written {
    for word in line.words { text.add(" {word}") }
    text.add(line_tail(line.comment, line.end))
  }

  expect parse(text) == written.flat_map(line => line.words)
}

test "a bad word's line is the one that an editor shows" {
  end = each(LineEnd.all).text
  expect parse("1 # one{end}{end}2{end}three{end}") fails NotAWord { line: 4, found: "three" }
}
