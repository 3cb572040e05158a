test "the format, worked by hand" {
  bytes: List<u8> = [0x03, 1, 2, 15, 0xfe, 0xff, 0xff, 0xff, 0x12, 0, 1, 2, 2, 0, 0, 0]
  sub = Instruction { op: :sub, d: 1, a: 2, b: 15, n: -2 }
  branch = Instruction { op: :bne, a: 1, b: 2, n: 2 }
  expect decode(bytes, :compute).code == [sub, branch, Instruction { op: :halt }]
  expect encode([sub, branch]) == bytes
}

test "an empty program is refused" { expect decode([], each(Stream.all)) fails Empty {} }

fn refusal(second: [u8], stream: Stream) -> Problem? {
  _ = decode(concat([[u8(0); 8], second]), stream) catch Invalid(e) {
    expect e.at == 1
    return e.problem
  }

  none
}

test "a bad instruction is refused, with its position" {
  expect refusal([0, 0, 0], :fetch) == :incomplete
  expect refusal([0x0c, 0, 0, 0, 0, 0, 0, 0], :fetch) == :unknown_opcode
  expect refusal([0x20, 0, 0, 0, 0, 0, 0, 0], :compute) == :other_stream
  expect refusal([0x26, 0, 0, 0, 0, 0, 0, 0], :compute) == :other_stream
  expect refusal([0x31, 0, 0, 0, 0, 0, 0, 0], :fetch) == :other_stream
  expect refusal([0x02, 16, 0, 0, 0, 0, 0, 0], :fetch) == :unknown_register
  expect refusal([0x02, 1, 16, 0, 0, 0, 0, 0], :fetch) == :unknown_register
  expect refusal([0x02, 1, 0, 16, 0, 0, 0, 0], :fetch) == :unknown_register
  expect refusal([0x02, 0, 0, 0, 0, 0, 0, 0], :fetch) == :writes_zero
  expect refusal([0x10, 0, 0, 0, 2, 0, 0, 0], :fetch) is none
  expect refusal([0x10, 0, 0, 0, 3, 0, 0, 0], :fetch) == :outside_target
  expect refusal([0x10, 0, 0, 0, 0xff, 0xff, 0xff, 0xff], :fetch) == :outside_target

  var halt = [u8(0); 8]
  halt[each(1..8)] = 1
  expect refusal(halt, :fetch) == :unused_field
}

test "decoding undoes encoding" (instruction: Instruction) {
  expect decode_one(encode([instruction])) == instruction
}

test "whatever is accepted has only one spelling" (bytes: [u8; 8], op: Op, stream: Stream) {
  var spelled = bytes
  spelled[0] = op.code
  program = decode(spelled, stream) catch _ { return }
  expect encode(program.code[..1]) == spelled[..]
}
