// A slow and obvious version of the machine, for tests to compare it with. It runs every cycle,
// keeps plain lists and searches them, and calls none of the machine's code.
import ./cache { Timing }
import ./instructions { Instruction }
import ./machine { Ending }
import ./queues { Activity, Depths }

pub data Side {
  code: List<Instruction>,
  at: Int = 0,
  registers: List<Int> = List.filled(16, 0),

  // What it did in each cycle, and in the last one that it tried.
  diary: List<Activity> = [],
  latest: Activity = :working,
}

// A forwarded load has no value of its own. It names a store, counting from 0.
pub type Value = own(value: Int, arrives: Int) | of_store(Int)

pub data Entry { requested: Int, value: Value }

pub data Store { address: Int, adds: Bool }

pub data Model {
  sides: List<Side>,
  first_words: List<Int>,
  words: List<Int>,
  depths: Depths,
  timing: Timing,
  now: Int = 0,
  operands: List<Entry> = [],
  indexes: List<Entry> = [],
  addresses: List<Store> = [],
  results: List<Int> = [],
  replies: List<Int> = [],
  writes_due: List<Int> = [],

  // Every address that was ever queued, and every result with the cycle in which it was.
  all_addresses: List<Store> = [],
  all_results: List<(Int, Int)> = [],

  // When each write that was ever started is due.
  all_writes_due: List<Int> = [],

  // For each forwarded load, whether it ran before its result was queued.
  forwards: List<Bool> = [],

  // Every cache miss, as its block and the cycle in which that arrives.
  misses: List<(Int, Int)> = [],
  hits: Int = 0,

  // For each operand that was taken, how many were queued and how old it was.
  leads: List<(Int, Int)> = [],
}

pub fn Model.run(edit self, limit: Int) -> Ending {
  var has_faulted = false
  loop {
    while @writes_due.size > 0 and @writes_due[0] <= @now {
      _ = @writes_due.remove(0)
      write(edit @words, @addresses.remove(0), @results.remove(0))
    }

    if has_faulted { return :fault }
    is_outstanding =
      @writes_due.size > 0 or (@operands + @indexes).any(entry => @is_on_its_way(entry))
    have_halted = @sides.all(side => side.at == side.code.size or side.code[side.at].op is :halt)
    if have_halted and not is_outstanding {
      return if @addresses.size + @results.size == 0 { :finished } else { :unpaired }
    }

    // Finding a deadlock takes no time, so the limit only takes back a cycle that would be counted.
    at_limit = if @now == limit { some(copy self) } else { none }
    for side in 0..2 { @sides[side].latest = @step(side) }
    has_faulted = @sides.any(side => side.latest is :bad_address | :zero_divisor)
    has_worked = @sides.any(side => side.latest is :working)
    if not (has_faulted or has_worked or is_outstanding) { return :deadlock }
    if at_limit is some(stopped) {
      self = stopped
      return :cycle_limit
    }

    for edit side in @sides { side.diary.push(side.latest) }
    @now += 1
  }
}

fn write(edit words: List<Int>, store: Store, given: Int) {
  held = if store.adds { words[store.address] } else { 0 }
  words[store.address] = Int.wrap(i128(held) + i128(given))
}

fn Model.step(edit self, side: Int) -> Activity {
  instruction = @sides[side].code.get(@sides[side].at) else return :halted
  Instruction { op, d, a, b, n } = copy instruction
  left = i128(@sides[side].registers[a])
  right = i128(@sides[side].registers[b])
  x = Int.wrap(right + i128(n))
  if op is :load | :load_index | :store | :store_add and (x < 0 or x >= @words.size) {
    return :bad_address
  }

  if op is :div | :rem and x == 0 { return :zero_divisor }

  var written: i128? = none, jumps = false
  match op {
    :halt => return :halted
    :set => written = i128(x)
    :add => written = left + x
    :sub => written = left - x
    :mul => written = left * x
    :div => written = left / x
    :rem => written = left - left / x * x
    :bit_and => written = left & i128(x)
    :bit_or => written = left | i128(x)
    :bit_xor => written = left ^ i128(x)
    :shl => written = left * (i128(1) << x.floor_mod(64))
    :shr => written = left >> x.floor_mod(64)
    :jump => jumps = true
    :beq => jumps = left == right
    :bne => jumps = left != right
    :blt => jumps = left < right
    :bge => jumps = left >= right
    :load => {
      if @operands.size == @depths.operand { return :operand_full }
      value = @load(x) else return :unfinished_store
      @operands.push(Entry { requested: @now, value })
    }
    :load_index => {
      if @indexes.size == @depths.index { return :index_full }
      value = @load(x) else return :unfinished_store
      @indexes.push(Entry { requested: @now, value })
    }
    :send => {
      if @operands.size == @depths.operand { return :operand_full }
      @operands.push(Entry { requested: @now, value: :own(x, @now) })
    }
    :store | :store_add => {
      if @addresses.size == @depths.address { return :address_full }
      store = Store { address: x, adds: op is :store_add }
      @addresses.push(store)
      @all_addresses.push(store)
    }
    :put => {
      if @results.size == @depths.result { return :result_full }
      @results.push(x)
      @all_results.push((x, @now))
    }
    :reply => {
      if @replies.size == @depths.reply { return :reply_full }
      @replies.push(x)
    }
    :take_operand => {
      if @operands.size == 0 { return :operand_empty }
      (value, arrives, cause) = @delivery(@operands[0]) else return :operand_no_result
      if arrives > @now {
        return if cause is :memory { :operand_in_flight } else { :operand_forwarding }
      }

      @leads.push((@operands.size, @now - @operands[0].requested))
      _ = @operands.remove(0)
      written = i128(value)
    }
    :take_index => {
      if @indexes.size == 0 { return :index_empty }
      (value, arrives, cause) = @delivery(@indexes[0]) else return :index_no_result
      if arrives > @now {
        return if cause is :memory { :index_in_flight } else { :index_forwarding }
      }

      _ = @indexes.remove(0)
      written = i128(value)
    }
    :take_reply => {
      if @replies.size == 0 { return :reply_empty }
      written = i128(@replies.remove(0))
    }
  }

  while @writes_due.size < @addresses.size and @writes_due.size < @results.size {
    due = @request(@addresses[@writes_due.size].address)
    @writes_due.push(due)
    @all_writes_due.push(due)
  }

  if written is some(value) { @sides[side].registers[d] = Int.wrap(value) }
  @sides[side].at = if jumps { Int(n) } else { @sides[side].at + 1 }
  :working
}

// It's none if the load has to wait.
fn Model.load(edit self, address: Int) -> Value? {
  if not @addresses.any(queued => queued.address == address) {
    arrives = @request(address)
    return Value.own(@words[address], arrives)
  }

  if @timing.forward is none { return none }
  store =
    @all_addresses.find_last_where(stored => stored.address == address) else panic("it has a store")
  @forwards.push(store >= @all_results.size)
  Value.of_store(store)
}

type Cause = memory | forwarding

// An entry's value, when that arrives and why it's no sooner, or none if its store has no result.
fn Model.delivery(self, entry: Entry) -> (Int, Int, Cause)? {
  match entry.value {
    :own(value, arrives) => (value, arrives, :memory)
    :of_store(store) => {
      (_, queued) = try @all_results.get(store)
      delay = @timing.forward else panic("the load was forwarded")
      forwarded = max(entry.requested, queued) + delay
      finishes = @all_writes_due[..store + 1].max() else panic("the store has started")
      if @all_addresses[store].adds and finishes > forwarded {
        (@left_by(store), finishes, :memory)
      } else {
        (@left_by(store), forwarded, :forwarding)
      }
    }
  }
}

// What a store's word holds just after it has finished.
fn Model.left_by(self, store: Int) -> Int {
  var words = copy @first_words
  for n in 0..=store { write(edit words, @all_addresses[n], @all_results[n].0) }
  words[@all_addresses[store].address]
}

fn Model.is_on_its_way(self, entry: Entry) -> Bool {
  @delivery(entry) is some((_, arrives, _)) and arrives > @now
}

// A line of the cache holds the block that last missed in it.
fn Model.request(edit self, address: Int) -> Int {
  block = address / @timing.line_words
  in_line = @misses.last_where(miss => miss.0 % @timing.lines == block % @timing.lines)
  if in_line is some(miss) and miss.0 == block {
    due = max(@now + @timing.hit, miss.1)
    @hits += 1
    return due
  }

  @misses.push((block, @now + @timing.miss))
  @now + @timing.miss
}
