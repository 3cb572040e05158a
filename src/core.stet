// One stream's registers, and how it runs an instruction. The two streams share this code, since
// a Program only holds the operations that its stream may use.

must only panic explicitly

import ./cache { Cycle }
import ./instructions { Instruction, Program, register_count }
import ./loads { Loads }
import ./queues { Activity, Queue, Queues }
import ./untimed { Side, fits, traffic_after }

pub type Core {
  pub readonly program: Program,
  pub readonly registers: [Int; register_count],

  // The number of the instruction to run next.
  pub readonly at: Size,
}
  claim @at < @program.code.size and @registers[0] == 0

pub spec fn Core.side(self) -> Side { Side { code: @program.code, registers: @registers, at: @at } }

pub fn Core.new(take program: Program) -> Core {
  claim result.program == program and result.side() == Side.new(program)

  Core { program, registers: [0; register_count], at: 0 }
}

pub fn Core.instruction(self) -> Instruction { @program.code[@at] }

pub fn Core.has_halted(self) -> Bool { @instruction().op is :halt }

// The value of the next instruction's x, which for a load or a store is its address.
pub fn Core.x(self) -> Int { @registers[@instruction().b] +% Int(@instruction().n) }

// Runs the next instruction, or else changes nothing and says why it couldn't. The machine's
// arithmetic is 64-bit two's complement, so it's meant to wrap.
pub inline fn Core.step(edit self, edit queues: Queues, now: Cycle) -> Activity {
  spec side = (old self).side()
  spec was = (old queues).traffic()

  // It does what the untimed machine would. So a load queues what the latest store to its address
  // leaves there, and a take gets the oldest value.
  claim if result is :working {
    side.input(was) is some(input)
      and @side() == side.after(input)
      and queues.traffic() == traffic_after(was, side.instruction().op, input)
  }

  // Without forwarding, a load never runs while a store to its address is unfinished. No
  // instruction finishes one.
  spec stores = (old queues).memory.address_queue
  claim if result is :working
      and side.instruction().op is :load | :load_index
      and queues.forward() is none {
    every n in stores.popped..stores.history.size { stores.history[n].word != side.x() }
  }

  claim queues.delays_new_writes(old queues, now)
  claim @program == old @program and queues.depths() == (old queues).depths()
  claim queues.forward() == (old queues).forward() and fits(queues.traffic(), queues.depths())
  claim (result is :bad_address) == side.uses_bad_address(was.image.size)
  claim (result is :zero_divisor) == side.divides_by_zero()
  claim result.queue == (old self).awaited(old queues, now)
  claim (result is :halted) == (old self).has_halted()
  claim if result is not :working { self == old self and queues == old queues }
  claim if (old queues).is_settled(now) { queues.is_settled(now) }

  Instruction { op, d, a, b, n } = @instruction()
  left = @registers[a]
  right = @registers[b]
  x = @x()

  var activity = Activity.working
  match op {
    :halt => return :halted
    :set => @registers[d] = x
    :add => @registers[d] = left +% x
    :sub => @registers[d] = left -% x
    :mul => @registers[d] = left *% x
    :div => {
      if x == 0 { return :zero_divisor }
      @registers[d] = if x == -1 { 0 -% left } else { left / x }
    }
    :rem => {
      if x == 0 { return :zero_divisor }
      @registers[d] = if x == -1 { 0 } else { left % x }
    }
    :bit_and => @registers[d] = left & x
    :bit_or => @registers[d] = left | x
    :bit_xor => @registers[d] = left ^ x
    :shl => @registers[d] = left <<% (x & 63)
    :shr => @registers[d] = left >> (x & 63)
    :jump => return @go_to(n)
    :beq => if left == right { return @go_to(n) }
    :bne => if left != right { return @go_to(n) }
    :blt => if left < right { return @go_to(n) }
    :bge => if left >= right { return @go_to(n) }
    :load => activity = queues.load(x, now)
    :send => activity = queues.send(x, now)
    :store => activity = queues.store(x, now)
    :store_add => activity = queues.store(x, now, adds: true)
    :load_index => activity = queues.load_index(x, now)
    :take_index => activity = queues.take_index(edit @registers[d], now)
    :take_reply => activity = queues.take_reply(edit @registers[d])
    :take_operand => activity = queues.take_operand(edit @registers[d], now)
    :put => activity = queues.put(x, now)
    :reply => activity = queues.reply(x)
  }

  if activity is :working { @at += 1 }
  activity
}

inline fn Core.go_to(edit self, target: i32) -> Activity {
  proved require 0 <= target < @program.code.size

  @at = target
  :working
}

// Whether `step` would have to wait, found without running anything.
pub fn Core.is_blocked(self, queues: Queues, now: Cycle) -> Bool {
  claim result == (@awaited(queues, now) is not none)

  match @instruction().op {
    :load | :load_index | :store | :store_add if not (0 <= @x() < queues.memory.size()) => false
    :load => queues.operands.ring.is_full() or queues.holds_up_load(@x())
    :load_index => queues.indexes.ring.is_full() or queues.holds_up_load(@x())
    :send => queues.operands.ring.is_full()
    :store | :store_add => queues.memory.address_queue.is_full()
    :put => queues.memory.result_queue.is_full()
    :reply => queues.replies.is_full()
    :take_operand => not queues.operands.can_take(now)
    :take_index => not queues.indexes.can_take(now)
    :take_reply => queues.replies.is_empty()
    else => false
  }
}

// The queue that blocks the next instruction, if any does.
pub spec fn Core.awaited(self, queues: Queues, now: Cycle) -> Queue? {
  op = @instruction().op
  if op is :load | :load_index | :store | :store_add and not (0 <= @x() < queues.memory.size()) {
    return none
  }

  match op {
    :load | :send if queues.operands.ring.is_full() => :operand
    :load_index if queues.indexes.ring.is_full() => :index
    :load | :load_index if queues.forward() is none and queues.memory.load(@x()) is none => :address
    :store | :store_add if queues.memory.address_queue.is_full() => :address
    :put if queues.memory.result_queue.is_full() => :result
    :reply if queues.replies.is_full() => :reply
    :take_operand if not can_take(queues.operands, now) => :operand
    :take_index if not can_take(queues.indexes, now) => :index
    :take_reply if queues.replies.is_empty() => :reply
    else => none
  }
}

pub spec fn can_take(loads: Loads, now: Cycle) -> Bool {
  loads.ring.size > 0
    and loads.ring.history[loads.ring.popped].answer.arrives() is some(arrives)
    and arrives <= now
}
