import ./cache { Timing }

// One queue of loads, with the memory behind it. Forwarding takes 3 cycles, and memory takes 10.
data Bench {
  loads: Loads = Loads.new(8, 3, 3),
  memory: Memory = Memory.new([10, 11], 3, 3),
  finish_times: Ring<Due> = Ring.new(3, 0),
  cache: Cache = Cache.new(Timing { hit: 10, miss: 10, lines: 1, line_words: 1 }),
}

fn Bench.load(edit self, address: Size, now: Cycle) {
  found = forwarding.look_up(@memory, @finish_times, address)
  @loads.load(found, edit @cache, address, now, proof_only(@memory.source(address)))
}

fn Bench.put(edit self, value: Int, now: Cycle) {
  if @memory.queue_result(value) is some(write) {
    @finish_times.push(now + 10)
    @loads.deliver(Offer.new(write, now + 10), now)
  }
}

fn Bench.answers(self) -> List<Answer> {
  List.filled_by(@loads.ring.size, place => @loads.ring.at(place).answer)
}

test "a result that's already queued is forwarded at once, and not through the cache" {
  var bench = Bench {}
  for value in [5, 6] {
    _ = bench.memory.queue_address(0)
    bench.put(value, 0)
  }

  bench.load(0, 1)
  expect bench.answers() == [:scheduled(6, 4, :forwarding)]
  expect (bench.loads.forwarded, bench.loads.early) == (1, 0)
  expect (bench.cache.hits, bench.cache.misses) == (0, 0)
}

test "a result reaches just the loads that await it, wherever they are in the queue" {
  var bench = Bench {}
  bench.loads.send(99, 0)
  for address in [0, 1] { _ = bench.memory.queue_address(address) }
  for address in [1, 0, 1, 0] { bench.load(address, 1) }
  _ = bench.memory.queue_address(0)
  bench.load(0, 2)
  expect bench.loads.pop().answer == :scheduled(99, 0, :memory)

  bench.put(5, 20)
  expect bench.answers().map(answer => answer.arrives()) == [none, 23, none, 23, none]
  bench.put(6, 21)
  bench.put(7, 22)
  (first, second) = (Answer.scheduled(5, 23, :forwarding), Answer.scheduled(6, 24, :forwarding))
  expect bench.answers() == [second, first, second, first, :scheduled(7, 25, :forwarding)]
  expect (bench.loads.forwarded, bench.loads.early) == (5, 5)
}

test "a load keeps its value after its store's slots have been used again" {
  var bench = Bench {}
  _ = bench.memory.queue_address(0)
  bench.load(0, 0)
  for value in 1..10 {
    bench.put(value, value)
    bench.memory.finish_store()
    _ = bench.finish_times.pop()
    _ = bench.memory.queue_address(0)
  }

  expect bench.answers() == [:scheduled(1, 4, :forwarding)]
}

test "a total arrives when forwarding or adding is done, whichever is later" {
  var bench = Bench {}
  _ = bench.memory.queue_address(0, adds: true)
  bench.load(0, 0)
  bench.put(5, 0)
  for now in [6, 7, 8] { bench.load(0, now) }
  expect bench.answers() == [
    :scheduled(15, 10, :memory),
    :scheduled(15, 10, :memory),
    :scheduled(15, 10, :forwarding),
    :scheduled(15, 11, :forwarding),
  ]
}
