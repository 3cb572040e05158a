// What two programs mean: a machine with no clock and no cache, whose queues' depths only decide
// which turns may be taken. It's only for claims, and shares no code with the emulator.

import ./instructions { Instruction, Op, Program, Stream, register_count }
import ./queues { Depths }
import ./traffic { Traffic }

pub spec data Side { code: List<Instruction>, registers: List<Int>, at: Int }

pub spec fn Side.new(program: Program) -> Side {
  Side { code: program.code, registers: List.filled(register_count, 0), at: 0 }
}

pub spec fn Side.instruction(self) -> Instruction { @code.get(@at) else Instruction { op: :halt } }

pub spec fn Side.register(self, number: Int) -> Int { @registers.get(number) else 0 }

pub spec fn Side.x(self) -> Int { Int.wrap(@register(@instruction().b) + @instruction().n) }

pub spec fn Side.has_halted(self) -> Bool { @instruction().op is :halt }

pub spec fn Side.uses_bad_address(self, words: Int) -> Bool {
  @instruction().op is :load | :load_index | :store | :store_add and not (0 <= @x() < words)
}

pub spec fn Side.divides_by_zero(self) -> Bool { @instruction().op is :div | :rem and @x() == 0 }

pub spec fn Side.faults(self, words: Int) -> Bool { @uses_bad_address(words) or @divides_by_zero() }

// The value that the next instruction works on: what it takes, or else its x. It's none if the
// instruction can't run, for now or for good. A load never waits, but the take of its value may.
pub spec fn Side.input(self, queued: Traffic) -> Int? {
  if @has_halted() or @faults(queued.image.size) { return none }
  match @instruction().op {
    :take_operand => queued.operands.oldest(queued.written)
    :take_index => queued.indexes.oldest(queued.written)
    :take_reply => queued.replies.oldest(queued.written)
    else => @x()
  }
}

// The stream, after its next instruction has run on this input.
pub spec fn Side.after(self, input: Int) -> Side {
  Instruction { op, d, a, b, n } = @instruction()
  (left, right) = (@register(a), @register(b))
  written: Int? = match op {
    :set | :take_operand | :take_index | :take_reply => input
    :add => Int.wrap(left + input)
    :sub => Int.wrap(left - input)
    :mul => Int.wrap(left * input)
    :div if input != 0 => Int.wrap(left / input)
    :rem if input != 0 => left % input
    :bit_and => left & input
    :bit_or => left | input
    :bit_xor => left ^ input
    :shl => Int.wrap(left << input.floor_mod(64))
    :shr => left >> input.floor_mod(64)
    else => none
  }

  jumps = match op {
    :jump => true
    :beq => left == right
    :bne => left != right
    :blt => left < right
    :bge => left >= right
    else => false
  }

  Side {
    code: @code,
    registers: if written is some(value) and d < @registers.size {
      @registers.with_item_at(d, value)
    } else {
      @registers
    },
    at: if jumps { n } else { @at + 1 },
  }
}

// The queues, after an instruction has run on this input.
pub spec fn traffic_after(was: Traffic, op: Op, input: Int) -> Traffic {
  match op {
    :load => Traffic { ..was, operands: was.operands.with_sent(was.source(input)) }
    :load_index => Traffic { ..was, indexes: was.indexes.with_sent(was.source(input)) }
    :send => Traffic { ..was, operands: was.operands.with_sent(:known(input)) }
    :reply => Traffic { ..was, replies: was.replies.with_sent(:known(input)) }
    :store => was.with_store(input, adds: false)
    :store_add => was.with_store(input, adds: true)
    :put => was.with_result(input)
    :take_operand => Traffic { ..was, operands: was.operands.without_oldest() }
    :take_index => Traffic { ..was, indexes: was.indexes.without_oldest() }
    :take_reply => Traffic { ..was, replies: was.replies.without_oldest() }
    else => was
  }
}

pub spec data State { fetch: Side, compute: Side, queued: Traffic }

pub spec fn State.new(fetch: Program, compute: Program, image: [Int]) -> State {
  State { fetch: Side.new(fetch), compute: Side.new(compute), queued: Traffic { image } }
}

pub spec fn State.side(self, stream: Stream) -> Side {
  match stream {
    :fetch => @fetch
    :compute => @compute
  }
}

// Runs a stream's next instruction, or changes nothing if it can't run.
pub spec fn State.after(self, stream: Stream) -> State {
  side = @side(stream)
  input = side.input(@queued) else return self
  queued = traffic_after(@queued, side.instruction().op, input)
  match stream {
    :fetch => State { ..self, fetch: side.after(input), queued }
    :compute => State { ..self, compute: side.after(input), queued }
  }
}

// The state once the streams have taken these turns, in this order.
pub spec fn State.after_all(self, turns: [Stream]) -> State {
  last = turns.last() else return self
  @after_all(turns[..turns.size - 1]).after(last)
}

// A store takes no time here, so only an address or a result that has no partner needs a place.
pub spec fn fits(queued: Traffic, depths: Depths) -> Bool {
  queued.operands.sent.size - queued.operands.taken <= depths.operand
    and queued.indexes.sent.size - queued.indexes.taken <= depths.index
    and queued.replies.sent.size - queued.replies.taken <= depths.reply
    and queued.stores.size - queued.results.size <= depths.address
    and queued.results.size - queued.stores.size <= depths.result
}

// The stream's next instruction can run, and has room for anything that it queues.
pub spec fn State.allows(self, stream: Stream, depths: Depths) -> Bool {
  @side(stream).input(@queued) is not none and fits(@after(stream).queued, depths)
}

pub spec fn State.allows_all(self, turns: [Stream], depths: Depths) -> Bool {
  opaque

  last = turns.last() else return true
  earlier = turns[..turns.size - 1]
  @allows_all(earlier, depths) and @after_all(earlier).allows(last, depths)
}

// The turn that a stream has just taken can be added to the turns that led up to it.
pub proof fn one_more_turn(
  start: State,
  turns: [Stream],
  stream: Stream,
  now: State,
  depths: Depths,
) {
  spec was = start.after_all(turns)

  require start.allows_all(turns, depths), fits(now.queued, depths)
  require was.side(stream).input(was.queued) is not none, now == was.after(stream)

  claim start.after_all(turns + [stream]) == now and start.allows_all(turns + [stream], depths)
}
