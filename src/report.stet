// What a run prints.
import unicode
import ./assembly
import ./core { Core }
import ./lead { Lead, Series }
import ./machine { Ending, Machine, Timesheet }
import ./queues { Activity, Queue, Queues }
import ./ring { Ring }

pub fn text_of(run: Machine, ending: Ending) -> Text {
  proved require run.has_ended(ending)
  claim first_word(ending).is_prefix_of(result)
  claim if ending is :deadlock { deadlock_text(run).is_prefix_of(result) }

  paragraphs = [
    outcome(run, ending),
    lead_table(run.queues.lead),
    time_table("Fetch", run.fetch_time, run.now),
    time_table("Compute", run.compute_time, run.now),
    queue_table(run.queues),
    memory_line(run.queues) + forwarded_line(run.queues),
  ]

  paragraphs.join("\n")
}

spec fn first_word(ending: Ending) -> [u8] {
  match ending {
    :finished => "Finished "
    :unpaired => "Unpaired "
    :deadlock => "Deadlock "
    :fault => "Fault "
    :cycle_limit => "Stopped "
  }
}

// Names the queue that blocks each stream. That's worked out here from the stream's next
// instruction and the queues, and not from what the run recorded.
pub spec fn deadlock_text(run: Machine) -> [u8] {
  "Deadlock after {run.now.with_noun("cycle")}, with no memory request outstanding.\n"
    + ("  fetch " + blocked_status(run, run.fetch, run.fetch_time.latest) + "\n")
    + ("  compute " + blocked_status(run, run.compute, run.compute_time.latest) + "\n")
}

spec fn blocked_status(run: Machine, stream: Core, activity: Activity) -> [u8] {
  queue = stream.awaited(run.queues, run.now) else return "has halted"
  name = match queue {
    :operand => "operand"
    :index => "index"
    :address => "address"
    :result => "result"
    :reply => "reply"
  }

  "is waiting on the " + name + " queue {position(stream)}: {reason(run.queues, stream, activity)}"
}

fn outcome(run: Machine, ending: Ending) -> Text {
  proved require run.has_ended(ending)
  claim if ending is :deadlock { result == deadlock_text(run) }

  after = "after {run.now.with_noun("cycle")}"
  match ending {
    :finished => "Finished {after}.\n"
    :unpaired => "Unpaired store {after}: both streams halted with {unpaired(run)}.\n"
    :deadlock => "Deadlock {after}, with no memory request outstanding.\n{last_activities(run)}"
    :fault => "Fault {after}.\n{last_activities(run)}"
    :cycle_limit => "Stopped by the limit, {after}.\n"
      + "  fetch is {position(run.fetch)}\n"
      + "  compute is {position(run.compute)}\n"
  }
}

fn unpaired(run: Machine) -> Text {
  memory = run.queues.memory
  if memory.address_queue.is_empty() {
    "no address for {memory.result_queue.size.with_noun("result")}"
  } else {
    "no result for {memory.address_queue.size.with_noun("address", "addresses")}"
  }
}

fn last_activities(run: Machine) -> Text {
  "  fetch {status(run.queues, run.fetch, run.fetch_time.latest)}\n"
    + "  compute {status(run.queues, run.compute, run.compute_time.latest)}\n"
}

fn status(links: Queues, stream: Core, activity: Activity) -> Text {
  at = position(stream)
  if activity.queue is some(queue) {
    return "is waiting on the {queue.name} queue {at}: {reason(links, stream, activity)}"
  }

  match activity {
    :bad_address => "used word {stream.x()}, which is outside memory, {at}"
    :zero_divisor => "divided by zero {at}"
    :halted => "has halted"
    else => "is {at}"
  }
}

fn reason(links: Queues, stream: Core, activity: Activity) -> Text {
  address: Int? = match activity {
    :unfinished_store => stream.x()
    :operand_no_result => links.operands.awaited_word()
    :index_no_result => links.indexes.awaited_word()
    else => none
  }

  word = if address is some(n) { " (word {n})" } else { "" }
  "{activity.description}{word}"
}

fn position(stream: Core) -> Text {
  "at instruction {stream.at} ({assembly.disassemble(stream.instruction())})"
}

fn lead_table(measured: Lead) -> Text {
  if measured.operands.count == 0 { return "Compute took no operands.\n" }
  rows: List<List<Text>> = [
    ["Fetch's lead", "mean", "most"],
    lead_row("in operands", measured.operands),
    lead_row("in cycles", measured.cycles),
  ]

  unicode.format_table(rows, [:left, :right, :right])
}

fn lead_row(unit: Str, series: Series) -> List<Text> {
  mean = series.mean_tenths() else panic("an operand was taken")
  ["  {unit}", with_one_decimal(mean), series.most.with_commas()]
}

fn with_one_decimal(tenths: i128) -> Text {
  whole = Int.of(tenths / 10) else panic("a mean is no larger than its largest measurement")
  "{whole.with_commas()}.{tenths % 10}"
}

// Lists what a stream spent any time on, with the most first.
fn time_table(title: Str, time: Timesheet, total: Int) -> Text {
  var rows: List<List<Text>> = [[title, "cycles", "share"]]
  for activity in Activity.all.sorted_by(each_one => -time.spent(each_one)) {
    cycles = time.spent(activity)
    if cycles == 0 { break }
    waiting = if activity.queue is some(queue) { "waiting on the {queue.name} queue: " } else { "" }
    share = cycles.mul_div(1000, total, :half_up) else panic("these cycles are part of the total")
    rows.push([
      "  {waiting}{activity.description}",
      cycles.with_commas(),
      "{with_one_decimal(share)}%",
    ])
  }

  unicode.format_table(rows, [:left, :right, :right])
}

fn queue_table(links: Queues) -> Text {
  rows: List<List<Text>> = [
    ["Queue", "depth", "peak", "passed", "left"],
    queue_row(:operand, links.operands.ring),
    queue_row(:index, links.indexes.ring),
    queue_row(:address, links.memory.address_queue),
    queue_row(:result, links.memory.result_queue),
    queue_row(:reply, links.replies),
  ]

  unicode.format_table(rows, [:left, :right, :right, :right, :right])
}

fn queue_row<T: Plain>(queue: Queue, items: Ring<T>) -> List<Text> {
  counts: List<Int> = [items.depth(), items.peak, items.popped, items.size]
  ["  {queue.name}"] + counts.map(count => count.with_commas())
}

fn memory_line(links: Queues) -> Text {
  hits = links.cache.hits.with_noun("cache hit")
  misses = links.cache.misses.with_noun("miss", "misses")
  "Memory: {links.memory.size().with_noun("word")}, {hits}, {misses}.\n"
}

fn forwarded_line(links: Queues) -> Text {
  if links.forward() is none { return "" }
  count = links.operands.forwarded + links.indexes.forwarded
  early = links.operands.early + links.indexes.early
  "Forwarded: {count.with_noun("load")}, {early.with_commas()} before the result was queued.\n"
}
