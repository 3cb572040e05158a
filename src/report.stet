// What a run prints.
import ./assembly
import ./core { Core }
import ./machine { Ending, Machine }
import ./queues { Activity }

pub fn text_of(run: Machine, ending: Ending) -> Text { outcome(run, ending) }

fn outcome(run: Machine, ending: Ending) -> Text {
  after = "after {run.now.with_noun("cycle")}"
  match ending {
    :finished => "Finished {after}.\n"
    :unpaired => "Unpaired store {after}: both streams halted with {unpaired(run)}.\n"
    :deadlock => "Deadlock {after}, with no memory request outstanding.\n{last_activities(run)}"
    :fault => "Fault {after}.\n{last_activities(run)}"
    :cycle_limit => "Stopped by the limit, {after}.\n"
      + "  fetch is {position(run.fetch)}\n"
      + "  compute is {position(run.compute)}\n"
  }
}

fn unpaired(run: Machine) -> Text {
  memory = run.queues.memory
  if memory.addresses.is_empty() {
    "no address for {memory.results.size().with_noun("result")}"
  } else {
    "no result for {memory.addresses.size().with_noun("address", "addresses")}"
  }
}

fn last_activities(run: Machine) -> Text {
  "  fetch {status(run.fetch, run.fetch_time.latest)}\n"
    + "  compute {status(run.compute, run.compute_time.latest)}\n"
}

fn status(stream: Core, activity: Activity) -> Text {
  at = position(stream)
  if activity.queue is some(queue) {
    word = if activity is :unfinished_store { " (word {stream.x()})" } else { "" }
    return "is waiting on the {queue.name} queue {at}: {activity.description}{word}"
  }

  match activity {
    :bad_address => "used word {stream.x()}, which is outside memory, {at}"
    :zero_divisor => "divided by zero {at}"
    :halted => "has halted"
    else => "is {at}"
  }
}

fn position(stream: Core) -> Text {
  "at instruction {stream.at} ({assembly.disassemble(stream.instruction())})"
}
