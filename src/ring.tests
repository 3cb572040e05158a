type Step = push(Int) | set(u8, Int) | pop
type SmallDepth = Int where 1 <= it <= 5

test "a ring agrees with a plain list" (depth: SmallDepth, steps: List<Step>) {
  var ring = Ring<Int>.new(depth, 0), model = List<Int>(), peak = 0
  for step in steps {
    match step {
      :push(item) => if not ring.is_full() {
        ring.push(item)
        model.push(item)
      }
      :set(place, item) => if not ring.is_empty() {
        ring.set(Int(place) % ring.size, item)
        model[Int(place) % model.size] = item
      }
      :pop => if not ring.is_empty() { expect ring.pop() == model.remove(0) }
    }

    peak = max(peak, model.size)
    expect List.filled_by(ring.size, place => ring.at(place)) == model
    expect ring.is_full() == (model.size == depth) and ring.peak == peak
  }
}

test "the deepest ring wraps around" {
  var ring = Ring<Int>.new(max_depth, 0)
  for item in 0..max_depth { ring.push(item) }
  expect ring.is_full() and ring.pop() == 0
  ring.push(max_depth)
  for item in 1..=max_depth { expect ring.pop() == item }
  expect ring.is_empty()
}
