// Programs as text. A line has a label, an instruction or both, and `#` starts a comment:
//
//   next: load r1+2    # operands come in the order of the instruction's fields
//         bne r1, r0, next

import ./instructions { Empty, Instruction, Op, Register, Stream }
import ./lines { Line, Lines }

pub data Mistake { line: Int, message: Text }

Mistake is Shown {
  fn text(self) -> Text { "line {@line}: {@message}" }
}

// A mistake that doesn't know its line yet.
data Unreadable { message: Text }

data Statement { line: Int, text: Str }

// Returns a stream's byte program.
pub fn assemble(source: Str, stream: Stream) -> List<u8> fails Mistake | Empty {
  claim if succeeds { result.size > 0 }

  var statements = List<Statement>(), labels = Map<Text, Size>()
  for Line { number: line, content } in Lines.new(source) {
    var text = content.trim()
    while text.cut(':') is (label, some(rest)) {
      if not is_label(label) { fail Mistake { line, message: "`{label}` can't be a label" } }
      if labels.has(label) {
        fail Mistake { line, message: "`{label}` is already a label" }
      }

      labels[label] = statements.size
      text = rest.trim()
    }

    if not text.is_empty() { statements.push(Statement { line, text }) }
  }

  if statements.is_empty() { fail Empty {} }

  var code = List<Instruction>()
  for statement in statements {
    instruction = parse(statement.text, labels) catch e {
      fail Mistake { line: statement.line, message: e.message }
    }

    if instruction.problem(stream, statements.size) is some(problem) {
      fail Mistake { line: statement.line, message: problem.message }
    }

    code.push(instruction)
  }

  instructions.encode(code)
}

// A label can't start with a digit, since a target may also be an instruction's number.
fn is_label(word: Str) -> Bool {
  word.bytes.first() is some(first)
    and not first.is_digit()
    and word.bytes.all(byte => byte.is_letter() or byte.is_digit() or byte == '_')
}

fn parse(text: Str, labels: Map<Text, Size>) -> Instruction fails Unreadable {
  mnemonic = text.words().first() else panic("a statement isn't blank")
  op = Op.all.first_where(each_op => each_op.mnemonic == mnemonic)
    else fail Unreadable { message: "there's no instruction `{mnemonic}`" }
  rest = text[mnemonic.size..]
  operands = if rest.is_empty() { [] } else { rest.split(',').map(operand => operand.trim()) }

  match (op.shape, operands[..]) {
    (:bare, []) => Instruction { op }
    (:d, [d]) => Instruction { op, d: register(d) }
    (:x, [x]) => with_x(Instruction { op }, x)
    (:d_x, [d, x]) => with_x(Instruction { op, d: register(d) }, x)
    (:d_a_x, [d, a, x]) => with_x(Instruction { op, d: register(d), a: register(a) }, x)
    (:target, [to]) => Instruction { op, n: target(to, labels) }
    (:a_b_target, [a, b, to]) => {
      Instruction { op, a: register(a), b: register(b), n: target(to, labels) }
    }
    else => fail Unreadable { message: "expected `{mnemonic}{operand_names(op.shape)}`" }
  }
}

table operand_names(shape: instructions.Shape) -> Str {
  :bare       => ""
  :d          => " D"
  :x          => " X"
  :d_x        => " D, X"
  :d_a_x      => " D, A, X"
  :target     => " TARGET"
  :a_b_target => " A, B, TARGET"
}

fn register(text: Str) -> Register fails Unreadable {
  if text.strip_prefix("r")?.parse_digits(10) is some(n) and Register.of(n) is some(found) {
    return found
  }

  fail Unreadable { message: "expected a register from r0 to r15, and found `{text}`" }
}

fn constant(text: Str) -> i32 fails Unreadable {
  if text.to_int() is some(n) and i32.of(n) is some(found) { return found }
  fail Unreadable { message: "expected a signed 32-bit number, and found `{text}`" }
}

// Reads `r1`, `-5`, `r1+5` or `r1 - 5`.
fn with_x(instruction: Instruction, text: Str) -> Instruction fails Unreadable {
  if not text.starts_with("r") { return Instruction { ..instruction, n: constant(text) } }
  sign = text.find_in(ascii_set("+-")) else return Instruction { ..instruction, b: register(text) }
  Instruction {
    ..instruction,
    b: register(text[..sign].trim()),
    n: constant("{text[sign..sign + 1]}{text[sign + 1..].trim()}"),
  }
}

fn target(text: Str, labels: Map<Text, Size>) -> i32 fails Unreadable {
  if not is_label(text) { return constant(text) }
  at = labels.get(text) else fail Unreadable { message: "there's no label `{text}`" }
  i32.of(at) else fail Unreadable { message: "`{text}` is too far into the program" }
}

// Returns a line that assembles to this instruction, with a number for its target.
pub fn disassemble(instruction: Instruction) -> Text {
  Instruction { op, d, a, b, n } = instruction
  x = if b == 0 { "{n}" } else if n > 0 { "r{b}+{n}" } else if n < 0 { "r{b}{n}" } else { "r{b}" }

  match op.shape {
    :bare => op.mnemonic
    :d => "{op.mnemonic} r{d}"
    :x => "{op.mnemonic} {x}"
    :d_x => "{op.mnemonic} r{d}, {x}"
    :d_a_x => "{op.mnemonic} r{d}, r{a}, {x}"
    :target => "{op.mnemonic} {n}"
    :a_b_target => "{op.mnemonic} r{a}, r{b}, {n}"
  }
}
