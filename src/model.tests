// A slow and obvious version of the machine, for tests to compare it with. It runs every cycle,
// keeps plain lists and searches them, and calls none of the machine's code.
import ./cache { Timing }
import ./instructions { Instruction }
import ./machine { Ending }
import ./queues { Activity, Depths }

pub data Side {
  code: List<Instruction>,
  at: Int = 0,
  registers: List<Int> = List.filled(16, 0),

  // What it did in each cycle, and in the last one that it tried.
  diary: List<Activity> = [],
  latest: Activity = :working,
}

pub data Entry { value: Int, requested: Int, arrives: Int }

pub data Model {
  sides: List<Side>,
  words: List<Int>,
  depths: Depths,
  timing: Timing,
  now: Int = 0,
  operands: List<Entry> = [],
  indexes: List<Entry> = [],
  addresses: List<Int> = [],
  results: List<Int> = [],
  replies: List<Int> = [],
  writes_due: List<Int> = [],

  // Every cache miss, as its block and the cycle in which that arrives.
  misses: List<(Int, Int)> = [],
  hits: Int = 0,

  // For each operand that was taken, how many were queued and how old it was.
  leads: List<(Int, Int)> = [],
}

pub fn Model.run(edit self, limit: Int) -> Ending {
  var has_faulted = false
  loop {
    while @writes_due.size > 0 and @writes_due[0] <= @now {
      _ = @writes_due.remove(0)
      address = @addresses.remove(0)
      @words[address] = @results.remove(0)
    }

    if has_faulted { return :fault }
    is_outstanding =
      @writes_due.size > 0 or (@operands + @indexes).any(entry => entry.arrives > @now)
    have_halted = @sides.all(side => side.at == side.code.size or side.code[side.at].op is :halt)
    if have_halted and not is_outstanding {
      return if @addresses.size + @results.size == 0 { :finished } else { :unpaired }
    }

    // Finding a deadlock takes no time, so the limit only takes back a cycle that would be counted.
    at_limit = if @now == limit { some(copy self) } else { none }
    for side in 0..2 { @sides[side].latest = @step(side) }
    has_faulted = @sides.any(side => side.latest is :bad_address | :zero_divisor)
    has_worked = @sides.any(side => side.latest is :working)
    if not (has_faulted or has_worked or is_outstanding) { return :deadlock }
    if at_limit is some(stopped) {
      self = stopped
      return :cycle_limit
    }

    for edit side in @sides { side.diary.push(side.latest) }
    @now += 1
  }
}

fn Model.step(edit self, side: Int) -> Activity {
  instruction = @sides[side].code.get(@sides[side].at) else return :halted
  Instruction { op, d, a, b, n } = copy instruction
  left = i128(@sides[side].registers[a])
  right = i128(@sides[side].registers[b])
  x = Int.wrap(right + i128(n))
  if op is :load | :load_index | :store and (x < 0 or x >= @words.size) { return :bad_address }
  if op is :div | :rem and x == 0 { return :zero_divisor }

  var written: i128? = none, jumps = false
  match op {
    :halt => return :halted
    :set => written = i128(x)
    :add => written = left + x
    :sub => written = left - x
    :mul => written = left * x
    :div => written = left / x
    :rem => written = left - left / x * x
    :bit_and => written = left & i128(x)
    :bit_or => written = left | i128(x)
    :bit_xor => written = left ^ i128(x)
    :shl => written = left * (i128(1) << x.floor_mod(64))
    :shr => written = left >> x.floor_mod(64)
    :jump => jumps = true
    :beq => jumps = left == right
    :bne => jumps = left != right
    :blt => jumps = left < right
    :bge => jumps = left >= right
    :load => {
      if @operands.size == @depths.operand { return :operand_full }
      if @addresses.has(x) { return :unfinished_store }
      arrives = @request(x)
      @operands.push(Entry { value: @words[x], requested: @now, arrives })
    }
    :load_index => {
      if @indexes.size == @depths.index { return :index_full }
      if @addresses.has(x) { return :unfinished_store }
      arrives = @request(x)
      @indexes.push(Entry { value: @words[x], requested: @now, arrives })
    }
    :send => {
      if @operands.size == @depths.operand { return :operand_full }
      @operands.push(Entry { value: x, requested: @now, arrives: @now })
    }
    :store => {
      if @addresses.size == @depths.address { return :address_full }
      @addresses.push(x)
    }
    :put => {
      if @results.size == @depths.result { return :result_full }
      @results.push(x)
    }
    :reply => {
      if @replies.size == @depths.reply { return :reply_full }
      @replies.push(x)
    }
    :take_operand => {
      if @operands.size == 0 { return :operand_empty }
      if @operands[0].arrives > @now { return :operand_in_flight }
      @leads.push((@operands.size, @now - @operands[0].requested))
      written = i128(@operands.remove(0).value)
    }
    :take_index => {
      if @indexes.size == 0 { return :index_empty }
      if @indexes[0].arrives > @now { return :index_in_flight }
      written = i128(@indexes.remove(0).value)
    }
    :take_reply => {
      if @replies.size == 0 { return :reply_empty }
      written = i128(@replies.remove(0))
    }
  }

  while @writes_due.size < @addresses.size and @writes_due.size < @results.size {
    due = @request(@addresses[@writes_due.size])
    @writes_due.push(due)
  }

  if written is some(value) { @sides[side].registers[d] = Int.wrap(value) }
  @sides[side].at = if jumps { Int(n) } else { @sides[side].at + 1 }
  :working
}

// A line of the cache holds the block that last missed in it.
fn Model.request(edit self, address: Int) -> Int {
  block = address / @timing.line_words
  in_line = @misses.last_where(miss => miss.0 % @timing.lines == block % @timing.lines)
  if in_line is some(miss) and miss.0 == block {
    due = max(@now + @timing.hit, miss.1)
    @hits += 1
    return due
  }

  @misses.push((block, @now + @timing.miss))
  @now + @timing.miss
}
