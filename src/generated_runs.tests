// Generated programs on generated hardware, compared with one processor, with the model, and with
// other runs of themselves.
import random
import ./cache { Cycle, Timing }
import ./core { Core }
import ./generators {
  Hardware, Job, Stray, code_of, image, random_hardware, random_programs, sources, with_strays,
}
import ./instructions { Instruction, Program, Stream }
import ./lead { Series }
import ./machine { Ending, Machine, Timesheet }
import ./model { Model, Side }
import ./queues { Activity, Depths }
import ./report

// An empty program is refused, so a stream that was given nothing to do just halts.
fn program_of(code: [Instruction], stream: Stream) -> Program {
  if code.is_empty() { return generators.program("halt", stream) }
  instructions.decode(instructions.encode(code), stream)
}

fn machine_on(
  fetch: [Instruction],
  compute: [Instruction],
  depths: Depths,
  timing: Timing,
) -> Machine {
  Machine.new(program_of(fetch, :fetch), program_of(compute, :compute), image, depths, timing)
}

// What the jobs leave in memory if one ordinary processor does them in turn, and the total.
fn one_at_a_time(jobs: [Job]) -> (List<Int>, Int) {
  var words = copy image[..], total = 0
  for job in jobs {
    match job {
      :add_word(address) => total = total *% 3 +% words[address]
      :add_through_pointer(address) => total = total *% 3 +% words[(words[address] & 3) + 2]
      :add_constant(n) => total = total *% 3 +% Int(n)
      :save_total(address) | :save_where_compute_says(address) => words[address] = total
      :add_total_to(address) => words[address] = words[address] +% total
      :fetch_idles | :compute_idles => {}
    }
  }

  (words, total)
}

fn expect_like_model(
  fetch: List<Instruction>,
  compute: List<Instruction>,
  hardware: Hardware,
  limit: Cycle,
) -> Ending {
  (depths, timing) = (hardware.queue_depths(), hardware.timing())
  var model = Model {
    sides: [Side { code: fetch }, Side { code: compute }],
    first_words: copy image[..],
    words: copy image[..],
    depths,
    timing,
  }

  var machine = machine_on(fetch, compute, depths, timing)
  ending = machine.run(limit)
  expect ending == model.run(limit) and machine.now == model.now
  expect machine.queues.memory.values() == model.words
  expect machine.queues.cache.hits == model.hits
  expect machine.queues.cache.misses == model.misses.size
  (operands, indexes) = (machine.queues.operands, machine.queues.indexes)
  expect operands.forwarded + indexes.forwarded == model.forwards.size
  expect operands.early + indexes.early == model.forwards.count(is_early => is_early)
  expect_summary(machine.queues.lead.operands, model.leads.map(measured => measured.0))
  expect_summary(machine.queues.lead.cycles, model.leads.map(measured => measured.1))
  expect_like_side(machine.fetch, machine.fetch_time, model.sides[0], ending)
  expect_like_side(machine.compute, machine.compute_time, model.sides[1], ending)

  text = report.text_of(machine, ending)
  expect_printed_time(text, "Fetch", model.sides[0].diary)
  expect_printed_time(text, "Compute", model.sides[1].diary)
  ending
}

// A stream's table has one row for each thing that it did, and so accounts for all of its cycles.
fn expect_printed_time(text: Str, title: Str, diary: [Activity]) {
  paragraph = text.cut_text("\n\n{title}  ").1 else panic("the report has no table for {title}")
  rows = paragraph.cut_text("\n\n").0.lines()[1..].map(row => row.words().list().join(" "))
  expect rows.size == Set.of(diary).size
  for activity in Set.of(diary) {
    waiting = if activity.queue is some(queue) { "waiting on the {queue.name} queue: " } else { "" }
    cycles = diary.count(done => done == activity).with_commas()
    expect rows.any(row => row.starts_with("{waiting}{activity.description} {cycles} "))
  }
}

fn expect_summary(series: Series, measured: [Int]) {
  expect series.count == measured.size and series.most == (measured.max() else 0)
  if measured.size > 0 {
    mean = measured.sum().mul_div(10, measured.size, :half_up)
    expect series.mean_tenths() == mean.map(tenths => i128(tenths))
  }
}

fn expect_like_side(actual: Core, time: Timesheet, side: Side, ending: Ending) {
  expect actual.at == side.at and actual.registers[..] == side.registers
  if ending is :deadlock | :fault { expect time.latest == side.latest }
  for activity in Activity.all {
    expect time.spent(activity) == side.diary.count(done => done == activity)
  }
}

test "any hardware computes what one processor would" (jobs: List<Job>, hardware: Hardware) {
  (fetch, compute) = sources(jobs)
  var machine = machine_on(
    code_of(fetch, :fetch),
    code_of(compute, :compute),
    hardware.queue_depths(),
    hardware.timing(),
  )

  expect machine.run(cache.max_cycles) == :finished
  expect (machine.queues.memory.values(), machine.compute.registers[1]) == one_at_a_time(jobs)
}

test "the machine agrees with the model" (
  jobs: List<Job>,
  fetch_strays: List<Stray>,
  compute_strays: List<Stray>,
  hardware: Hardware,
  limit: u8,
) {
  (fetch, compute) = sources(jobs)
  _ = expect_like_model(
    with_strays(fetch, :fetch, fetch_strays),
    with_strays(compute, :compute, compute_strays),
    hardware,
    each(Int(limit), 600),
  )
}

// Generated lists of strays mostly stop a run early, so these runs have few, and go on for longer.
test "long runs agree with the model, however they end" {
  set_time_limit(120s)
  forwards = each(false, true)
  var rng = random.new(1), endings = Set<Ending>()
  for _ in 0..300 {
    (fetch, compute) = random_programs(edit rng)
    endings.add(expect_like_model(fetch, compute, random_hardware(edit rng, forwards), 600))
  }

  expect endings == Set.of(Ending.all)
}

test "a limit stops only a run that would take longer" {
  set_time_limit(120s)
  forwards = each(false, true)
  var rng = random.new(3), endings = Set<Ending>()
  for _ in 0..200 {
    (fetch, compute) = random_programs(edit rng)
    hardware = random_hardware(edit rng, forwards)
    start = machine_on(fetch, compute, hardware.queue_depths(), hardware.timing())
    var roomy = copy start, exact = copy start, short = copy start
    ending = roomy.run(600)
    endings.add(ending)
    expect exact.run(roomy.now) == ending
    expect report.text_of(exact, ending) == report.text_of(roomy, ending)
    if roomy.now > 0 { expect short.run(roomy.now - 1) == :cycle_limit }
  }

  expect endings == Set.of(Ending.all)
}

// What's proved about timing needs a run that finishes. This covers the others that come to rest.
test "timing neither causes nor cures a deadlock" {
  set_time_limit(120s)
  forwards = each(false, true)
  var rng = random.new(2), endings = Set<Ending>()
  for _ in 0..200 {
    (fetch, compute) = random_programs(edit rng)
    hardware = random_hardware(edit rng, forwards)
    depths = hardware.queue_depths()
    var first = machine_on(fetch, compute, depths, hardware.timing())
    ending = first.run(600)
    if ending is :fault | :cycle_limit { continue }

    endings.add(ending)
    var second = machine_on(fetch, compute, depths, random_hardware(edit rng, forwards).timing())
    expect second.run(600 * 2 * 64) == ending  // Each instruction may now wait for a miss.
    expect second.fetch == first.fetch and second.compute == first.compute
    expect second.queues.memory.values() == first.queues.memory.values()
    if ending is :deadlock {
      expect second.fetch_time.latest == first.fetch_time.latest
      expect second.compute_time.latest == first.compute_time.latest
    }
  }

  expect endings == Set.of([Ending.finished, :unpaired, :deadlock])
}

test "a run that finishes without forwarding finishes with it, and leaves the same memory" {
  set_time_limit(120s)
  var rng = random.new(4), compared = 0
  for _ in 0..200 {
    (fetch, compute) = random_programs(edit rng)
    hardware = random_hardware(edit rng, false)
    depths = hardware.queue_depths()
    var plain = machine_on(fetch, compute, depths, hardware.timing())
    if plain.run(600) is not :finished { continue }

    for forward in [1, 7, cache.max_latency] {
      var other = machine_on(fetch, compute, depths, Timing { ..hardware.timing(), forward })
      expect other.run(600 * 2 * cache.max_latency) == :finished
      expect other.queues.memory.values() == plain.queues.memory.values()
      if other.queues.operands.early > 0 { compared += 1 }
    }
  }

  expect compared > 30
}

// The jobs above keep the streams in step. These do nothing but use the queues, in any order, on
// two words. So many loads await each result, in both queues, and results come early or never.
test "crowds of forwarded loads agree with the model" {
  set_time_limit(120s)
  stores = each("store 0;store 0;store 1", "store_add 0;store_add 0;store 0;store_add 1")
  choices = "load 0;load 0;load 1;load_index 0;load_index 1;{stores};take_index r1;set r2, 0"
  fetch_lines = choices.split(';').list()
  var rng = random.new(5), endings = Set<Ending>()
  for _ in 0..400 {
    fetch = List.filled_by(rng.below(20), _ => "{fetch_lines[rng.below(fetch_lines.size)]}")
    compute = List.filled_by(rng.below(16), at => match rng.below(4) {
      0 => "put r1+{at}"
      1 => "take r2; add r1, r1, r2"
      else => "add r1, r1, 1"
    })

    var hardware = random_hardware(edit rng, true)
    if rng.below(2) == 0 { hardware.depths = [4; 5] }
    endings.add(
      expect_like_model(
        code_of(fetch.join(";"), :fetch),
        code_of(compute.join(";"), :compute),
        hardware,
        600,
      )
    )
  }

  expect endings.has_all(Set.of([Ending.finished, :unpaired, :deadlock]))
}
