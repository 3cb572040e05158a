import ./lines { LineEnd, line_tail }

fn listing(source: Str, stream: Stream) -> List<Text> {
  instructions.decode(assemble(source, stream), stream).code.map(each_one => disassemble(each_one))
}

test "labels, comments and every way to write x" {
  source = """
    # Counts down.
    set r1, 3
    top: again:
      load r1 + 4  # a: comment
      store\tr1-4
      send -7
      add r1,r1,r0-1
      beq r1, r0, end
      jump again
    end:
    """
  expect listing(source, :fetch).join("; ")
    == "set r1, 3; load r1+4; store r1-4; send -7; add r1, r1, -1; beq r1, r0, 7; jump 1; halt"
}

fn mistake(source: Str) -> Text {
  _ = assemble(source, :compute) catch e { return "{e}" }
  "accepted"
}

test "a mistake is reported with its line" {
  expect mistake("\n# two\nfly r1") == "line 3: there's no instruction `fly`"
  expect mistake("add r1, r2") == "line 1: expected `add D, A, X`"
  expect mistake("halt 1") == "line 1: expected `halt`"
  expect mistake("take r16") == "line 1: expected a register from r0 to r15, and found `r16`"
  expect mistake("take r0") == "line 1: r0 is always 0, and can't be written"
  expect mistake("load 5") == "line 1: only the other stream can do that"
  expect mistake("jump away") == "line 1: there's no label `away`"
  expect mistake("jump 2") == "line 1: its target is outside the program"
  expect mistake("a:\na: halt") == "line 2: `a` is already a label"
  expect mistake("1a: halt") == "line 1: `1a` can't be a label"
  expect mistake("put r1-2147483648") == "accepted"
  expect mistake("\u{feff}halt") == "accepted"
  expect mistake("put r1+-1") == "line 1: expected a signed 32-bit number, and found `+-1`"
  expect mistake("put 2147483648")
    == "line 1: expected a signed 32-bit number, and found `2147483648`"
}

test "a disassembled instruction reads back the same" (any_fields: Instruction) {
  shape = any_fields.op.shape
  instruction = Instruction {
    op: any_fields.op,
    d: if shape.has_d { any_fields.d } else { 0 },
    a: if shape.has_a { any_fields.a } else { 0 },
    b: if shape.has_b { any_fields.b } else { 0 },
    n: if shape.has_n { any_fields.n } else { 0 },
  }

  expect parse(disassemble(instruction), Map()) == instruction
}

test "damaged text is refused, or gives a program that decodes" (position: u8, inserted: Text) {
  var source = "top: take r1 # c\nadd r2, r1, r3-4\nbne r1, r2, top\nput 5"
  source.insert(Int(position) % source.size, inserted)
  bytes = assemble(source, :compute) catch _ { return }
  _ = instructions.decode(bytes, :compute)
}

data WrittenLine { put: i32?, comment: Text?, end: LineEnd }

test "every instruction is assembled, however its line ends" (written: List<WrittenLine>) {
  var source = "", code = List<Instruction>()
  for line in written {
    if line.put is some(n) {
      source.add("put {n}")
      code.push(Instruction { op: :put, n })
    }

    source.add(line_tail(line.comment, line.end))
  }

  if code.is_empty() {
    expect assemble(source, :compute) fails Empty {}
  } else {
    expect assemble(source, :compute) == instructions.encode(code)
  }
}

test "a mistake's line is the one that an editor shows" {
  end = each(LineEnd.all).text
  expect mistake("halt # one{end}{end}halt{end}fly{end}") == "line 4: there's no instruction `fly`"
}

// The assembler assumes that whatever is left of a line after trimming has a first word.
test "a line of one character is blank or refused" {
  byte = u8(each(0..128))
  is_blank = byte.is_space() or byte == '#'
  expect (mistake("halt\n{Char(byte)}") == "accepted") == is_blank
}
