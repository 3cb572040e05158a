import random
import ./assembly
import ./cache { Latency }
import ./instructions { Instruction, Op, Stream }
import ./lead { Series }
import ./model { Model, Side }
import ./report

fn program(source: Str, stream: Stream) -> Program {
  instructions.decode(assembly.assemble(source.replace(";", "\n"), stream), stream)
}

// Every queue holds two values, and a word takes 10 cycles the first time and 1 after that.
fn machine_for(fetch: Str, compute: Str, forward: Latency? = none) -> Machine {
  Machine.new(
    program(fetch, :fetch),
    program(compute, :compute),
    [10, 11, 12, 13],
    Depths { operand: 2, index: 2, address: 2, result: 2, reply: 2 },
    Timing { hit: 1, miss: 10, lines: 4, line_words: 1, forward },
  )
}

test "a run, worked by hand" {
  // Words 0 and 1 are requested in cycles 0 and 1, and taken in 10 and 11. The sum is put in 13,
  // and written in 23. Only then can it be loaded, and it's taken in 24.
  var machine = machine_for(
    "load 0; load 1; store 2; load 2",
    "take r1; take r2; add r1, r1, r2; put r1; take r3",
  )

  expect machine.run(1000) == :finished and machine.now == 25
  expect machine.queues.memory.values() == [10, 11, 21, 13] and machine.compute.registers[3] == 21

  fetch = machine.fetch_time
  expect fetch.spent(:working) == 4 and fetch.spent(:operand_full) == 8
  expect fetch.spent(:unfinished_store) == 12 and fetch.spent(:halted) == 1
  compute = machine.compute_time
  expect compute.spent(:working) == 5 and compute.spent(:operand_in_flight) == 11
  expect compute.spent(:operand_empty) == 9
}

test "the same run, with forwarding" {
  // The last load now runs in cycle 11, as soon as there's room. The sum is put in 13, so it's
  // taken in 16. The run still lasts until it has been written.
  var machine = machine_for(
    "load 0; load 1; store 2; load 2",
    "take r1; take r2; add r1, r1, r2; put r1; take r3",
    forward: 3,
  )

  expect machine.run(1000) == :finished and machine.now == 23
  expect machine.queues.memory.values() == [10, 11, 21, 13] and machine.compute.registers[3] == 21
  expect machine.fetch_time.spent(:unfinished_store) == 0
  expect machine.compute_time.spent(:operand_forwarding) == 2
  expect machine.queues.lead.cycles.mean_tenths() == 83  // The leads are 10, 10 and 5.
}

fn stuck_on(fetch: Str, compute: Str, forward: Latency? = none) -> (Activity, Activity) {
  var machine = machine_for(fetch, compute, forward)
  expect machine.run(1000) == :deadlock
  (machine.fetch_time.latest, machine.compute_time.latest)
}

test "a deadlock says what each stream is waiting for" {
  expect stuck_on("take_reply r1", "take r1") == (:reply_empty, :operand_empty)
  expect stuck_on("store 0; load 0", "take r1; put r1") == (:unfinished_store, :operand_empty)
  expect stuck_on("a: load 0; jump a", "a: put 1; jump a") == (:operand_full, :result_full)
  expect stuck_on("a: store 0; jump a", "a: reply 1; jump a") == (:address_full, :reply_full)
  expect stuck_on("a: load_index 0; jump a", "halt") == (:index_full, :halted)
  expect stuck_on("take_index r1", "halt") == (:index_empty, :halted)
  expect stuck_on("halt", "take r1") == (:halted, :operand_empty)
}

test "a load whose result can never come doesn't prevent a deadlock" {
  expect stuck_on("store 0; load 0", "take r1; put r1", 1) == (:halted, :operand_no_result)
  expect stuck_on("store 0; load_index 0; take_index r1", "halt", 1) == (:index_no_result, :halted)
  expect stuck_on("store 0; a: load 0; jump a", "halt", 1) == (:operand_full, :halted)
}

test "a value that's being forwarded is outstanding, even behind a load that has no result" {
  var machine = machine_for(
    "store 0; store 1; {each("load 1; load 0", "load_index 1; load_index 0")}; take_reply r1",
    "set r1, 1; set r1, 2; set r1, 3; set r1, 4; put r1",
    forward: 50,
  )

  expect machine.run(1000) == :deadlock and machine.now == 54
}

test "a deadlock isn't declared while a request is outstanding" {
  var machine = machine_for(
    "{each("load", "load_index", "store")} 0; take_reply r1",
    "put 1; a: reply 1; jump a",
  )
  expect machine.run(1000) == :deadlock and machine.now == 10
}

test "a store with only one of its halves fails the run" {
  var machine =
    each(machine_for("store 0; store 1", "put 5"), machine_for("store 0", "put 5; put 6"))
  expect machine.run(1000) == :unpaired and machine.queues.memory.values() == [5, 11, 12, 13]
}

test "a fault stops both streams at the end of its cycle" {
  var machine = machine_for("set r1, 4; load r1", "a: jump a")
  expect machine.run(1000) == :fault and machine.now == 2 and machine.fetch.at == 1
  expect machine.fetch_time.latest == :bad_address and machine.compute_time.spent(:working) == 2
}

test "the cycle limit is exact" {
  limit = each(0..=12)
  var machine = machine_for("store 0", "put 5")
  expect machine.run(limit) == if limit < 10 { :cycle_limit } else { :finished }
  expect machine.now == min(limit, 10)
}

// Generated programs use a few words, so that loads and stores often meet.
const image = [3, 0, 5, 1, 2, 4]

type Address = Int where 0 <= it < 6
type Small = Int where 1 <= it <= 4

data Hardware {
  depths: [Small; 5],
  hit: Small,
  miss: Small,
  lines: Bool,
  long_lines: Bool,
  forward: Small? = none,
}

fn Hardware.queue_depths(self) -> Depths {
  [operand, index, address, result, reply] = @depths
  Depths { operand, index, address, result, reply }
}

fn Hardware.timing(self) -> Timing {
  Timing {
    hit: @hit,
    miss: @hit * @miss * @miss,
    lines: if @lines { 4 } else { 1 },
    line_words: if @long_lines { 2 } else { 1 },
    forward: if @forward is some(n) { n * n * n } else { none },
  }
}

// A piece of work for both streams. Any list of them can run to its end.
type Job =
  | add_word(Address)
  | add_through_pointer(Address)
  | add_constant(i8)
  | save_total(Address)
  | add_total_to(Address)
  | save_where_compute_says(Address)
  | fetch_idles
  | compute_idles

// Compute keeps a total in r1.
fn sources(jobs: [Job]) -> (Text, Text) {
  add = "take r2; mul r1, r1, 3; add r1, r1, r2"
  parts = jobs.map(job => match job {
    :add_word(address) => ("load {address}", "{add}")
    :add_through_pointer(address) => {
      ("load_index {address}; take_index r1; and r1, r1, 3; load r1+2", "{add}")
    }
    :add_constant(n) => ("send {n}", "{add}")
    :save_total(address) => ("store {address}", "put r1")
    :add_total_to(address) => ("store_add {address}", "put r1")
    :save_where_compute_says(n) => ("take_reply r1; store r1", "put r1; reply {n}")
    :fetch_idles => ("set r3, 0; set r3, 0; set r3, 0", "")
    :compute_idles => ("", "set r3, 0; set r3, 0; set r3, 0")
  })

  (parts.map(part => part.0).join(";"), parts.map(part => part.1).join(";"))
}

// What the jobs leave in memory if one ordinary processor does them in turn, and the total.
fn one_at_a_time(jobs: [Job]) -> (List<Int>, Int) {
  var words = copy image[..], total = 0
  for job in jobs {
    match job {
      :add_word(address) => total = total *% 3 +% words[address]
      :add_through_pointer(address) => total = total *% 3 +% words[(words[address] & 3) + 2]
      :add_constant(n) => total = total *% 3 +% Int(n)
      :save_total(address) | :save_where_compute_says(address) => words[address] = total
      :add_total_to(address) => words[address] = words[address] +% total
      :fetch_idles | :compute_idles => {}
    }
  }

  (words, total)
}

test "any hardware computes what one processor would" (jobs: List<Job>, hardware: Hardware) {
  (fetch, compute) = sources(jobs)
  var machine = machine_on(
    with_strays(fetch, :fetch, []),
    with_strays(compute, :compute, []),
    hardware.queue_depths(),
    hardware.timing(),
  )

  expect machine.run(cache.max_cycles) == :finished
  expect (machine.queues.memory.values(), machine.compute.registers[1]) == one_at_a_time(jobs)
}

// An instruction that's slipped into a program, to put its streams out of step or make them loop.
data Stray { place: u8, op: Op, d: Small, a: Small, b: Small, n: i8 }

fn with_strays(source: Str, stream: Stream, strays: [Stray]) -> List<Instruction> {
  // The source may have no instructions, so it's assembled with a halt, and then both halts are
  // cut.
  var code = copy program("{source}; halt", stream).code
  code.truncate(code.size - 2)
  for stray in strays.filter(each_one => (each_one.op.owner else stream) == stream) {
    shape = stray.op.shape
    n = if shape.has_target { Int(stray.n).floor_mod(code.size + 2) } else { Int(stray.n) % 6 }
    code.insert(Int(stray.place) % (code.size + 1), Instruction {
      op: stray.op,
      d: if shape.has_d { u8(stray.d) } else { 0 },
      a: if shape.has_a { u8(stray.a - 1) } else { 0 },
      b: if shape.has_b { u8(stray.b - 1) } else { 0 },
      n: if shape.has_n { i32(n) } else { 0 },
    })
  }

  if code.is_empty() { code.push(Instruction { op: :halt }) }
  code
}

fn machine_on(
  fetch: [Instruction],
  compute: [Instruction],
  depths: Depths,
  timing: Timing,
) -> Machine {
  Machine.new(
    instructions.decode(instructions.encode(fetch), :fetch),
    instructions.decode(instructions.encode(compute), :compute),
    image,
    depths,
    timing,
  )
}

fn expect_like_model(
  fetch: List<Instruction>,
  compute: List<Instruction>,
  hardware: Hardware,
  limit: Cycle,
) -> Ending {
  (depths, timing) = (hardware.queue_depths(), hardware.timing())
  var model = Model {
    sides: [Side { code: fetch }, Side { code: compute }],
    first_words: copy image[..],
    words: copy image[..],
    depths,
    timing,
  }

  var machine = machine_on(fetch, compute, depths, timing)
  ending = machine.run(limit)
  expect ending == model.run(limit) and machine.now == model.now
  expect machine.queues.memory.values() == model.words
  expect machine.queues.cache.hits == model.hits
  expect machine.queues.cache.misses == model.misses.size
  (operands, indexes) = (machine.queues.operands, machine.queues.indexes)
  expect operands.forwarded + indexes.forwarded == model.forwards.size
  expect operands.early + indexes.early == model.forwards.count(is_early => is_early)
  expect_summary(machine.queues.lead.operands, model.leads.map(measured => measured.0))
  expect_summary(machine.queues.lead.cycles, model.leads.map(measured => measured.1))
  expect_like_side(machine.fetch, machine.fetch_time, model.sides[0], ending)
  expect_like_side(machine.compute, machine.compute_time, model.sides[1], ending)

  text = report.text_of(machine, ending)
  expect_printed_time(text, "Fetch", model.sides[0].diary)
  expect_printed_time(text, "Compute", model.sides[1].diary)
  ending
}

// A stream's table has one row for each thing that it did, and so accounts for all of its cycles.
fn expect_printed_time(text: Str, title: Str, diary: [Activity]) {
  paragraph = text.cut_text("\n\n{title}  ").1 else panic("the report has no table for {title}")
  rows = paragraph.cut_text("\n\n").0.lines()[1..].map(row => row.words().list().join(" "))
  expect rows.size == Set.of(diary).size
  for activity in Set.of(diary) {
    waiting = if activity.queue is some(queue) { "waiting on the {queue.name} queue: " } else { "" }
    cycles = diary.count(done => done == activity).with_commas()
    expect rows.any(row => row.starts_with("{waiting}{activity.description} {cycles} "))
  }
}

fn expect_summary(series: Series, measured: [Int]) {
  expect series.count == measured.size and series.most == (measured.max() else 0)
  if measured.size > 0 {
    mean = measured.sum().mul_div(10, measured.size, :half_up)
    expect series.mean_tenths() == mean.map(tenths => i128(tenths))
  }
}

fn expect_like_side(actual: Core, time: Timesheet, side: Side, ending: Ending) {
  expect actual.at == side.at and actual.registers[..] == side.registers
  if ending is :deadlock | :fault { expect time.latest == side.latest }
  for activity in Activity.all {
    expect time.spent(activity) == side.diary.count(done => done == activity)
  }
}

test "the machine agrees with the model" (
  jobs: List<Job>,
  fetch_strays: List<Stray>,
  compute_strays: List<Stray>,
  hardware: Hardware,
  limit: u8,
) {
  (fetch, compute) = sources(jobs)
  _ = expect_like_model(
    with_strays(fetch, :fetch, fetch_strays),
    with_strays(compute, :compute, compute_strays),
    hardware,
    each(Int(limit), 600),
  )
}

// Generated lists of strays mostly stop a run early, so these runs have few, and go on for longer.
test "long runs agree with the model, however they end" {
  set_time_limit(120s)
  forwards = each(false, true)
  var rng = random.new(1), endings = Set<Ending>()
  for _ in 0..300 {
    (fetch, compute) = random_programs(edit rng)
    endings.add(expect_like_model(fetch, compute, random_hardware(edit rng, forwards), 600))
  }

  expect endings == Set.of(Ending.all)
}

test "a limit stops only a run that would take longer" {
  set_time_limit(120s)
  forwards = each(false, true)
  var rng = random.new(3), endings = Set<Ending>()
  for _ in 0..200 {
    (fetch, compute) = random_programs(edit rng)
    hardware = random_hardware(edit rng, forwards)
    start = machine_on(fetch, compute, hardware.queue_depths(), hardware.timing())
    var roomy = copy start, exact = copy start, short = copy start
    ending = roomy.run(600)
    endings.add(ending)
    expect exact.run(roomy.now) == ending
    expect report.text_of(exact, ending) == report.text_of(roomy, ending)
    if roomy.now > 0 { expect short.run(roomy.now - 1) == :cycle_limit }
  }

  expect endings == Set.of(Ending.all)
}

// What's proved about timing needs a run that finishes. This covers the others that come to rest.
test "timing neither causes nor cures a deadlock" {
  set_time_limit(120s)
  forwards = each(false, true)
  var rng = random.new(2), endings = Set<Ending>()
  for _ in 0..200 {
    (fetch, compute) = random_programs(edit rng)
    hardware = random_hardware(edit rng, forwards)
    depths = hardware.queue_depths()
    var first = machine_on(fetch, compute, depths, hardware.timing())
    ending = first.run(600)
    if ending is :fault | :cycle_limit { continue }

    endings.add(ending)
    var second = machine_on(fetch, compute, depths, random_hardware(edit rng, forwards).timing())
    expect second.run(600 * 2 * 64) == ending  // Each instruction may now wait for a miss.
    expect second.fetch == first.fetch and second.compute == first.compute
    expect second.queues.memory.values() == first.queues.memory.values()
    if ending is :deadlock {
      expect second.fetch_time.latest == first.fetch_time.latest
      expect second.compute_time.latest == first.compute_time.latest
    }
  }

  expect endings == Set.of([Ending.finished, :unpaired, :deadlock])
}

test "a run that finishes without forwarding finishes with it, and leaves the same memory" {
  set_time_limit(120s)
  var rng = random.new(4), compared = 0
  for _ in 0..200 {
    (fetch, compute) = random_programs(edit rng)
    hardware = random_hardware(edit rng, false)
    depths = hardware.queue_depths()
    var plain = machine_on(fetch, compute, depths, hardware.timing())
    if plain.run(600) is not :finished { continue }

    for forward in [1, 7, cache.max_latency] {
      var other = machine_on(fetch, compute, depths, Timing { ..hardware.timing(), forward })
      expect other.run(600 * 2 * cache.max_latency) == :finished
      expect other.queues.memory.values() == plain.queues.memory.values()
      if other.queues.operands.early > 0 { compared += 1 }
    }
  }

  expect compared > 30
}

// The jobs above keep the streams in step. These do nothing but use the queues, in any order, on
// two words. So many loads await each result, in both queues, and results come early or never.
test "crowds of forwarded loads agree with the model" {
  set_time_limit(120s)
  stores = each("store 0;store 0;store 1", "store_add 0;store_add 0;store 0;store_add 1")
  choices = "load 0;load 0;load 1;load_index 0;load_index 1;{stores};take_index r1;set r2, 0"
  fetch_lines = choices.split(';').list()
  var rng = random.new(5), endings = Set<Ending>()
  for _ in 0..400 {
    fetch = List.filled_by(rng.below(20), _ => "{fetch_lines[rng.below(fetch_lines.size)]}")
    compute = List.filled_by(rng.below(16), at => match rng.below(4) {
      0 => "put r1+{at}"
      1 => "take r2; add r1, r1, r2"
      else => "add r1, r1, 1"
    })

    var hardware = random_hardware(edit rng, true)
    if rng.below(2) == 0 { hardware.depths = [4; 5] }
    endings.add(
      expect_like_model(
        with_strays(fetch.join(";"), :fetch, []),
        with_strays(compute.join(";"), :compute, []),
        hardware,
        600,
      )
    )
  }

  expect endings.has_all(Set.of([Ending.finished, :unpaired, :deadlock]))
}

fn random_programs(edit rng: random.Rng) -> (List<Instruction>, List<Instruction>) {
  jobs = List.filled_by(rng.below(40), _ => random_job(edit rng))
  strays = List.filled_by(rng.below(4), _ => random_stray(edit rng))
  (fetch, compute) = sources(jobs)
  (with_strays(fetch, :fetch, strays), with_strays(compute, :compute, strays))
}

fn random_hardware(edit rng: random.Rng, forwards: Bool) -> Hardware {
  var depths: [Small; 5] = [1; 5]
  for edit depth in depths { depth = small(edit rng) }
  Hardware {
    depths,
    hit: small(edit rng),
    miss: small(edit rng),
    lines: rng.below(2) == 0,
    long_lines: rng.below(2) == 0,
    forward: if forwards { small(edit rng) } else { none },
  }
}

fn small(edit rng: random.Rng) -> Small { 1 + rng.below(4) }

fn random_job(edit rng: random.Rng) -> Job {
  match rng.below(12) {
    0..=2 => :add_word(rng.below(6))
    3 => :add_through_pointer(rng.below(6))
    4 => :add_constant(i8(rng.below(100)))
    5 | 6 => :save_total(rng.below(6))
    7 => :save_where_compute_says(rng.below(6))
    8 | 9 => :add_total_to(rng.below(6))
    10 => :fetch_idles
    else => :compute_idles
  }
}

fn random_stray(edit rng: random.Rng) -> Stray {
  Stray {
    place: u8(rng.below(256)),
    op: Op.all[rng.below(Op.all.size)],
    d: small(edit rng),
    a: small(edit rng),
    b: small(edit rng),
    n: i8(rng.below(100)),
  }
}
