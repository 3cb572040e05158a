// The instruction set, and its byte format. An instruction is eight bytes:
//
//   0     the opcode
//   1     d, the register that's written
//   2     a, a register that's read
//   3     b, another register that's read
//   4..8  n, a signed 32-bit number, lowest byte first
//
// Most instructions read one value, x = b + n. Since r0 is always 0, that can be a register, a
// constant or their sum. A jump or a branch uses n as the number of the instruction to go to.

must not panic

pub const instruction_bytes = 8
pub const register_count = 16

pub type Register = u8 where it < register_count
pub type Stream = fetch | compute

// Which fields an instruction uses. The others have to be 0.
pub table Shape | has_d: Bool | has_a: Bool | has_b: Bool | has_n: Bool | has_target: Bool {
  bare          | false       | false       | false       | false       | false
  d             | true        | false       | false       | false       | false
  x             | false       | false       | true        | true        | false
  d_x           | true        | false       | true        | true        | false
  d_a_x         | true        | true        | true        | true        | false
  target        | false       | false       | false       | true        | true
  a_b_target    | false       | true        | true        | true        | true
}

// `owner` is the only stream that may use the operation, or none if both may.
pub table Op   | code: u8 | mnemonic: Str | shape: Shape | owner: Stream? {
  halt         | 0x00     | "halt"        | :bare        | none
  set          | 0x01     | "set"         | :d_x         | none
  add          | 0x02     | "add"         | :d_a_x       | none
  sub          | 0x03     | "sub"         | :d_a_x       | none
  mul          | 0x04     | "mul"         | :d_a_x       | none
  div          | 0x05     | "div"         | :d_a_x       | none
  rem          | 0x06     | "rem"         | :d_a_x       | none
  bit_and      | 0x07     | "and"         | :d_a_x       | none
  bit_or       | 0x08     | "or"          | :d_a_x       | none
  bit_xor      | 0x09     | "xor"         | :d_a_x       | none
  shl          | 0x0a     | "shl"         | :d_a_x       | none
  shr          | 0x0b     | "shr"         | :d_a_x       | none
  jump         | 0x10     | "jump"        | :target      | none
  beq          | 0x11     | "beq"         | :a_b_target  | none
  bne          | 0x12     | "bne"         | :a_b_target  | none
  blt          | 0x13     | "blt"         | :a_b_target  | none
  bge          | 0x14     | "bge"         | :a_b_target  | none
  load         | 0x20     | "load"        | :x           | :fetch
  send         | 0x21     | "send"        | :x           | :fetch
  store        | 0x22     | "store"       | :x           | :fetch
  load_index   | 0x23     | "load_index"  | :x           | :fetch
  take_index   | 0x24     | "take_index"  | :d           | :fetch
  take_reply   | 0x25     | "take_reply"  | :d           | :fetch
  store_add    | 0x26     | "store_add"   | :x           | :fetch
  take_operand | 0x30     | "take"        | :d           | :compute
  put          | 0x31     | "put"         | :x           | :compute
  reply        | 0x32     | "reply"       | :x           | :compute
}

pub data Instruction { op: Op, d: Register = 0, a: Register = 0, b: Register = 0, n: i32 = 0 }

pub table Problem  | message: Str {
  incomplete       | "the file ends in the middle of it"
  unknown_opcode   | "there's no such opcode"
  other_stream     | "only the other stream can do that"
  unknown_register | "the registers are r0 to r15"
  writes_zero      | "r0 is always 0, and can't be written"
  unused_field     | "a field that it doesn't use isn't 0"
  outside_target   | "its target is outside the program"
}

// `at` counts instructions, from 0.
pub data Invalid { at: Size, problem: Problem }

Invalid is Shown {
  fn text(self) -> Text {
    "instruction {@at}, at byte {i128(@at) * instruction_bytes}: {@problem.message}"
  }
}

// A program with no instructions. A stream that has nothing to do is written `halt`.
pub data Empty {}

Empty is Shown {
  fn text(self) -> Text { "the program is empty" }
}

// Returns what's wrong with having this in a stream's program of `count` instructions. A target may
// be just past the last of them, where every program halts.
pub fn Instruction.problem(self, stream: Stream, count: Size) -> Problem? {
  shape = @op.shape
  if @op.owner is some(owner) and owner != stream { return :other_stream }
  if shape.has_d and @d == 0 { return :writes_zero }
  if not shape.has_d and @d != 0 or not shape.has_a and @a != 0 { return :unused_field }
  if not shape.has_b and @b != 0 or not shape.has_n and @n != 0 { return :unused_field }
  if shape.has_target and not (0 <= @n <= count) { return :outside_target }
  none
}

// Instructions that have been checked for one stream, and a final halt.
pub type Program { pub readonly stream: Stream, pub readonly code: List<Instruction> }
  // No program is empty, however it was made.
  claim @code.size > 1

  // A stream can't run off the end of its program, or jump out of it.
  claim @code[@code.size - 1].op is :halt
  claim every instruction in @code { instruction.problem(@stream, @code.size - 1) is none }

pub fn decode(bytes: [u8], stream: Stream) -> Program fails Invalid | Empty {
  if bytes.is_empty() { fail Empty {} }
  count = bytes.size / instruction_bytes
  if bytes.size % instruction_bytes != 0 { fail Invalid { at: count, problem: :incomplete } }

  var code = List<Instruction>()
  for at in 0..count {
    start = at * instruction_bytes
    instruction = decode_one(bytes[start..start + instruction_bytes]) catch problem {
      fail Invalid { at, problem }
    }

    if instruction.problem(stream, count) is some(problem) { fail Invalid { at, problem } }
    code.push(instruction)
  }

  code.push(Instruction { op: :halt })
  Program { stream, code }
}

fn decode_one(bytes: [u8]) -> Instruction fails Problem {
  require bytes.size == instruction_bytes

  op = Op.all.first_where(each_op => each_op.code == bytes[0]) else fail :unknown_opcode
  d = Register.of(bytes[1]) else fail :unknown_register
  a = Register.of(bytes[2]) else fail :unknown_register
  b = Register.of(bytes[3]) else fail :unknown_register
  Instruction { op, d, a, b, n: i32.wrap(bytes.load_le32(4)) }
}

pub fn encode(code: [Instruction]) -> List<u8> {
  var bytes = List<u8>()
  for instruction in code {
    bytes.extend([instruction.op.code, instruction.d, instruction.a, instruction.b])
    bytes.put_le32(u32.wrap(instruction.n))
  }

  bytes
}
