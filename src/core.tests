import ./assembly
import ./cache { Timing }
import ./queues { Depths }

// Runs a program that needs no queue from r1 = left and r2 = right, and returns why it stopped
// and r3.
fn run_alone(source: Str, left: Int, right: Int) -> (Activity, Int) {
  var core = Core.new(instructions.decode(assembly.assemble(source, :compute), :compute))
  var unused = Queues.new(
    [],
    Depths { operand: 1, index: 1, address: 1, result: 1, reply: 1 },
    Timing { hit: 1, miss: 1, lines: 1, line_words: 1 },
  )

  core.registers[1] = left
  core.registers[2] = right
  loop {
    activity = core.step(edit unused, 0)
    if activity is not :working { return (activity, core.registers[3]) }
  }
}

fn answer(mnemonic: Str, left: Int, right: Int) -> Int {
  (activity, value) = run_alone("{mnemonic} r3, r1, r2", left, right)
  expect activity == :halted
  value
}

test "arithmetic" {
  expect answer("add", 7, -2) == 5 and answer("sub", 7, -2) == 9 and answer("mul", 7, -2) == -14
  expect answer("div", -7, 2) == -3 and answer("rem", -7, 2) == -1 and answer("div", 7, -1) == -7
  expect answer("and", 12, 10) == 8 and answer("or", 12, 10) == 14 and answer("xor", 12, 10) == 6
  expect answer("shl", 3, 4) == 48 and answer("shr", -9, 1) == -5
  expect run_alone("set r3, r1-3\nmul r3, r3, r2+1", 10, 4) == (:halted, 35)
}

test "arithmetic wraps, and a shift uses the low six bits of its count" {
  (least, most) = (Int.min_value(), Int.max_value())
  expect answer("add", most, 1) == least and answer("sub", least, 1) == most
  expect answer("mul", most, 2) == -2 and run_alone("set r3, r1+1", most, 0) == (:halted, least)
  expect answer("div", least, -1) == least and answer("rem", least, -1) == 0
  expect answer("shl", 3, -1) == least and answer("shl", 3, 65) == 6 and answer("shr", 8, 64) == 8
}

test "dividing by zero stops at that instruction" {
  expect run_alone("{each("div", "rem")} r3, r1, r2\nset r3, 1", 5, 0) == (:zero_divisor, 0)
}

test "branches compare signed numbers" {
  (left, right) = (each(-1, 0, 1), 0)
  (mnemonic, is_taken) = each(
    ("beq", left == right),
    ("bne", left != right),
    ("blt", left < right),
    ("bge", left >= right),
  )

  source = "{mnemonic} r1, r2, taken\njump end\ntaken: set r3, 1\nend:"
  expect run_alone(source, left, right) == (:halted, Int(is_taken))
}
