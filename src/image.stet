// Memory as text: signed 64-bit numbers in decimal, from word 0 on, with spaces or line breaks
// between them. `#` starts a comment.

must only panic explicitly

import ./lines { Lines }

pub data NotAWord { line: Int, found: Text }

NotAWord is Shown {
  fn text(self) -> Text {
    "line {@line}: expected a signed 64-bit number, and found `{@found}`"
  }
}

// How much of a bad word a message repeats.
const quoted_bytes = 40

pub fn parse(text: Str) -> List<Int> fails NotAWord {
  var words = List<Int>()
  for line in Lines.new(text) {
    for word in line.content.words() {
      value = word.to_int()
        else fail NotAWord { line: line.number, found: word.first_bytes(quoted_bytes) }
      words.push(value)
    }
  }

  words
}

// Word n goes on line n + 1.
pub fn text_of(words: [Int]) -> Text {
  var text = ""
  for word in words { text.add("{word}\n") }
  text
}
