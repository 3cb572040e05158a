test "a load waits for every unfinished store to its address, and for no other" {
  var memory = Memory.new([10, 20], 4, 4)
  memory.queue_address(0)
  memory.queue_address(0)
  expect memory.load(0) is none and memory.load(1) == 20

  memory.queue_result(11)
  memory.queue_result(12)
  expect memory.load(0) is none
  memory.finish_store()
  expect memory.load(0) is none
  memory.finish_store()
  expect memory.load(0) == 12
}

test "results that come before their addresses are paired in order" {
  var memory = Memory.new([0, 0, 0], 2, 3)
  for value in [7, 8, 9] { memory.queue_result(value) }
  expect memory.paired() == 0
  for address in [2, 0] { memory.queue_address(address) }
  expect memory.paired() == 2
  memory.finish_store()
  expect memory.values() == [0, 0, 7]
  memory.finish_store()
  expect memory.values() == [8, 0, 7] and memory.paired() == 0 and memory.results.size == 1
}
