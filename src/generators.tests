// Programs and hardware for tests of the whole machine. A test either takes these types as its
// parameters, or draws them with the `random_` functions.
import random
import ./assembly
import ./cache { Timing }
import ./instructions { Empty, Instruction, Op, Program, Stream }
import ./queues { Depths }

// Assembles lines that are joined by semicolons.
pub fn program(source: Str, stream: Stream) -> Program {
  instructions.decode(assembly.assemble(source.replace(";", "\n"), stream), stream)
}

// Just the instructions that the source has, which may be none.
pub fn code_of(source: Str, stream: Stream) -> List<Instruction> {
  decoded = program(source, stream) catch Empty(_) { return [] }
  copy decoded.code[..decoded.code.size - 1]  // Decoding adds a halt at the end.
}

// Generated programs use a few words, so that loads and stores often meet.
pub const image = [3, 0, 5, 1, 2, 4]

pub type Address = Int where 0 <= it < 6
pub type Small = Int where 1 <= it <= 4

pub data Hardware {
  depths: [Small; 5],
  hit: Small,
  miss: Speed,
  has_four_lines: Bool,
  has_two_word_lines: Bool,
  forward: Speed? = none,
}

// A miss and forwarding each take from 1 to 64 cycles. The steps are far apart, so that either can
// be much the slower, while a run stays short enough for the model to take cycle by cycle.
pub table Speed | hits_per_miss: Int | forward_cycles: Int {
  fastest       | 1                  | 1
  fast          | 4                  | 8
  slow          | 9                  | 27
  slowest       | 16                 | 64
}

pub fn Hardware.queue_depths(self) -> Depths {
  [operand, index, address, result, reply] = @depths
  Depths { operand, index, address, result, reply }
}

pub fn Hardware.timing(self) -> Timing {
  Timing {
    hit: @hit,
    miss: @hit * @miss.hits_per_miss,
    lines: if @has_four_lines { 4 } else { 1 },
    line_words: if @has_two_word_lines { 2 } else { 1 },
    forward: if @forward is some(speed) { speed.forward_cycles } else { none },
  }
}

// A piece of work for both streams. Any list of them can run to its end.
pub type Job =
  | add_word(Address)
  | add_through_pointer(Address)
  | add_constant(i8)
  | save_total(Address)
  | add_total_to(Address)
  | save_where_compute_says(Address)
  | fetch_idles
  | compute_idles

// Compute keeps a total in r1.
pub fn sources(jobs: [Job]) -> (Text, Text) {
  add = "take r2; mul r1, r1, 3; add r1, r1, r2"
  parts = jobs.map(job => match job {
    :add_word(address) => ("load {address}", "{add}")
    :add_through_pointer(address) => {
      ("load_index {address}; take_index r1; and r1, r1, 3; load r1+2", "{add}")
    }
    :add_constant(n) => ("send {n}", "{add}")
    :save_total(address) => ("store {address}", "put r1")
    :add_total_to(address) => ("store_add {address}", "put r1")
    :save_where_compute_says(n) => ("take_reply r1; store r1", "put r1; reply {n}")
    :fetch_idles => ("set r3, 0; set r3, 0; set r3, 0", "")
    :compute_idles => ("", "set r3, 0; set r3, 0; set r3, 0")
  })

  (parts.map(part => part.0).join(";"), parts.map(part => part.1).join(";"))
}

// An instruction that's slipped into a program, to put its streams out of step or make them loop.
pub data Stray { place: u8, op: Op, d: Small, a: Small, b: Small, n: i8 }

pub fn with_strays(source: Str, stream: Stream, strays: [Stray]) -> List<Instruction> {
  var code = code_of(source, stream)
  for stray in strays.filter(each_one => (each_one.op.owner else stream) == stream) {
    shape = stray.op.shape
    n = if shape.has_target { Int(stray.n).floor_mod(code.size + 2) } else { Int(stray.n) % 6 }
    code.insert(Int(stray.place) % (code.size + 1), Instruction {
      op: stray.op,
      d: if shape.has_d { u8(stray.d) } else { 0 },
      a: if shape.has_a { u8(stray.a - 1) } else { 0 },
      b: if shape.has_b { u8(stray.b - 1) } else { 0 },
      n: if shape.has_n { i32(n) } else { 0 },
    })
  }

  code
}

pub fn random_programs(edit rng: random.Rng) -> (List<Instruction>, List<Instruction>) {
  jobs = List.filled_by(rng.below(40), _ => random_job(edit rng))
  strays = List.filled_by(rng.below(4), _ => random_stray(edit rng))
  (fetch, compute) = sources(jobs)
  (with_strays(fetch, :fetch, strays), with_strays(compute, :compute, strays))
}

pub fn random_hardware(edit rng: random.Rng, forwards: Bool) -> Hardware {
  var depths: [Small; 5] = [1; 5]
  for edit depth in depths { depth = random_small(edit rng) }
  Hardware {
    depths,
    hit: random_small(edit rng),
    miss: random_speed(edit rng),
    has_four_lines: rng.below(2) == 0,
    has_two_word_lines: rng.below(2) == 0,
    forward: if forwards { random_speed(edit rng) } else { none },
  }
}

fn random_small(edit rng: random.Rng) -> Small { 1 + rng.below(4) }

fn random_speed(edit rng: random.Rng) -> Speed { Speed.all[rng.below(Speed.all.size)] }

fn random_job(edit rng: random.Rng) -> Job {
  match rng.below(12) {
    0..=2 => :add_word(rng.below(6))
    3 => :add_through_pointer(rng.below(6))
    4 => :add_constant(i8(rng.below(100)))
    5 | 6 => :save_total(rng.below(6))
    7 => :save_where_compute_says(rng.below(6))
    8 | 9 => :add_total_to(rng.below(6))
    10 => :fetch_idles
    else => :compute_idles
  }
}

fn random_stray(edit rng: random.Rng) -> Stray {
  Stray {
    place: u8(rng.below(256)),
    op: Op.all[rng.below(Op.all.size)],
    d: random_small(edit rng),
    a: random_small(edit rng),
    b: random_small(edit rng),
    n: i8(rng.below(100)),
  }
}
