// Memory as text: signed 64-bit numbers in decimal, from word 0 on, with spaces or line breaks
// between them. `#` starts a comment.

must only panic explicitly

import ./lines { Lines }

pub data NotAWord { line: Int, found: Text }

NotAWord is Shown {
  fn text(self) -> Text {
    "line {@line}: expected a signed 64-bit number, and found `{@found}`"
  }
}

// How much of a bad word a message repeats.
const quoted_bytes = 40

pub fn parse(text: Str) -> List<Int> fails NotAWord {
  var words = List<Int>()
  for line in Lines.new(text) {
    for word in line.content.words() {
      value = word.to_int()
        else fail NotAWord { line: line.number, found: word.first_bytes(quoted_bytes) }
      words.push(value)
    }
  }

  words
}

// Word n goes on line n + 1.
pub fn text_of(words: [Int]) -> Text {
  var text = ""
  for word in words { text.add("{word}\n") }
  text
}

expect parse("1 -2\t+3 # 4\r\n\n5#6") == [1, -2, 3, 5]
expect parse("") == []
expect parse("\u{feff}1 2") == [1, 2]
expect parse("1\n2,3") fails NotAWord { line: 2, found: "2,3" }
expect parse("9223372036854775808") fails NotAWord { line: 1, .. }

test "a saved image reads back the same" (words: List<Int>) {
  expect parse(text_of(words)) == words
}

data WrittenLine { words: List<Int>, comment: Text?, end: LineEnd }

table LineEnd | text: Str {
  lf          | "\n"
  cr_lf       | "\r\n"
  cr          | "\r"
}

test "every word outside a comment is read, however its line ends" (written: List<WrittenLine>) {
  var text = ""
  for line in written {
    for word in line.words { text.add(" {word}") }
    if line.comment is some(comment) { text.add("#{comment.replace("\n", "").replace("\r", "")}") }
    text.add(line.end.text)
  }

  expect parse(text) == written.flat_map(line => line.words)
}

test "a bad word's line is the one that an editor shows" {
  end = each(LineEnd.all).text
  expect parse("1 # one{end}{end}2{end}three{end}") fails NotAWord { line: 4, found: "three" }
}
