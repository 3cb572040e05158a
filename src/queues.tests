// Word 0 is 10, word 1 is 11, and so on. Each word has a cache line to itself.
fn small_queues(forward: Latency? = none) -> Queues {
  Queues.new(
    [10, 11, 12, 13],
    Depths { operand: 2, index: 1, address: 2, result: 2, reply: 1 },
    Timing { hit: 1, miss: 10, lines: 4, line_words: 1, forward },
  )
}

test "operands leave in the order that they were queued, whenever they arrive" {
  var queues = small_queues(), register = 0
  expect queues.take_operand(edit register, 0) == :operand_empty
  expect queues.load(2, 0) == :working and queues.send(99, 1) == :working
  expect queues.load(2, 2) == :operand_full and queues.send(98, 2) == :operand_full
  expect queues.take_operand(edit register, 9) == :operand_in_flight
  expect queues.take_operand(edit register, 10) == :working and register == 12
  expect queues.take_operand(edit register, 11) == :working and register == 99
}

test "indexes and replies have queues of their own" {
  var queues = small_queues(), register = 0
  expect queues.take_index(edit register, 0) == :index_empty
  expect queues.take_reply(edit register) == :reply_empty
  expect queues.load_index(1, 0) == :working and queues.load_index(1, 1) == :index_full
  expect queues.reply(5) == :working and queues.reply(6) == :reply_full
  expect queues.take_index(edit register, 9) == :index_in_flight
  expect queues.take_index(edit register, 10) == :working and register == 11
  expect queues.take_reply(edit register) == :working and register == 5
}

test "a store is unfinished until its write is done, and waits for the one before it" {
  var queues = small_queues()
  expect queues.load_index(1, 0) == :working
  expect queues.store(0, 20) == :working and queues.store(1, 21) == :working
  expect queues.store(2, 22) == :address_full and queues.next_answer(22) is none
  expect queues.put(50, 30) == :working  // This misses.
  expect queues.put(51, 31) == :working  // This hits.
  expect queues.put(52, 32) == :result_full and queues.next_answer(32) == 40

  queues.finish_stores(39)
  expect queues.load(each(0, 1), 39) == :unfinished_store
  queues.finish_stores(40)
  expect queues.memory.values() == [50, 51, 12, 13] and queues.load(1, 40) == :working
}

test "without forwarding, a load waits for its store" {
  var queues = small_queues()
  expect queues.store(0, 0) == :working and queues.put(5, 0) == :working
  expect queues.load(0, 1) == :unfinished_store and queues.load(1, 2) == :working
  operands = queues.operands
  expect operands.ring.size == 1 and operands.ring.at(0).answer == :scheduled(11, 12, :memory)
  expect operands.forwarded == 0
}

test "a load behind a store that adds is forwarded the total, before or after its result" {
  var queues = small_queues(forward: 3), register = 0
  expect queues.store(1, 0, adds: true) == :working and queues.load(1, 1) == :working
  expect queues.store(1, 2, adds: true) == :working and queues.load_index(1, 3) == :working
  expect queues.put(100, 4) == :working and queues.put(1000, 5) == :working
  expect queues.load(1, 6) == :working

  // Both stores finish when their line comes.
  for now in 6..14 {
    expect queues.take_operand(edit register, now) == :operand_in_flight
    expect queues.take_index(edit register, now) == :index_in_flight
  }

  expect queues.take_operand(edit register, 14) == :working and register == 111
  expect queues.take_index(edit register, 14) == :working and register == 1111
  expect queues.take_operand(edit register, 15) == :working and register == 1111
  expect (queues.cache.hits, queues.cache.misses) == (1, 1)
}

test "a load behind the front of its queue is still outstanding" {
  var queues = small_queues()
  expect queues.send(1, 0) == :working and queues.load(0, 1) == :working
  expect queues.next_answer(2) == 11 and queues.next_answer(11) is none
}

test "an address outside memory is refused" {
  var queues = small_queues()
  address = each(-1, 4, Int.min_value(), Int.max_value())
  expect queues.load(address, 0) == :bad_address
  expect queues.load_index(address, 0) == :bad_address
  expect queues.store(address, 0) == :bad_address
}
