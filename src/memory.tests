test "a load waits for every unfinished store to its address, and for no other" {
  var memory = Memory.new([10, 20], 4, 4)
  _ = memory.queue_address(0)
  _ = memory.queue_address(0)
  expect memory.load(0) is none and memory.load(1) == 20

  for value in [11, 12] {
    expect memory.queue_result(value) == Write { word: 0, value, adds: false }
  }

  expect memory.load(0) is none
  memory.finish_store()
  expect memory.load(0) is none
  memory.finish_store()
  expect memory.load(0) == 12
}

test "results that come before their addresses are paired in order" {
  var memory = Memory.new([0, 0, 0], 2, 3)
  for value in [7, 8, 9] { expect memory.queue_result(value) is none }
  expect memory.paired() == 0
  expect memory.queue_address(2) == Write { word: 2, value: 7, adds: false }
  expect memory.queue_address(0) == Write { word: 0, value: 8, adds: false }
  expect memory.paired() == 2
  memory.finish_store()
  expect memory.values() == [0, 0, 7]
  memory.finish_store()
  expect memory.values() == [8, 0, 7] and memory.paired() == 0 and memory.result_queue.size == 1
}

test "a store adds to what its word holds when it finishes, whichever half came first" {
  var memory = Memory.new([100, 20], 5, 5)
  early = each(0..=5)
  results = [5, 1, 7, 30, 2]
  for value in results[..early] { _ = memory.queue_result(value) }
  for (address, adds) in [(0, true), (1, true), (0, true), (0, false), (0, true)] {
    _ = memory.queue_address(address, adds)
  }

  for value in results[early..] { _ = memory.queue_result(value) }
  expect memory.values() == [100, 20]
  for words in [[105, 20], [105, 21], [112, 21], [30, 21], [32, 21]] {
    expect memory.load(0) is none
    memory.finish_store()
    expect memory.values() == words[..]
  }
}

test "a store adds to one that finished while it had no result, and wraps" {
  var memory = Memory.new([0], 2, 2)
  _ = memory.queue_address(0)
  _ = memory.queue_address(0, adds: true)
  _ = memory.queue_result(Int.max_value())
  memory.finish_store()
  expect memory.queue_result(1) == Write { word: 0, value: Int.min_value(), adds: true }
  memory.finish_store()
  expect memory.load(0) == Int.min_value()
}
