// A bounded queue, in a ring of slots that's allocated once.
//
// An item's *place* is how many others are ahead of it in the queue. Its *number* is how many were
// ever pushed before it, so that counts from 0 and never changes.

must only panic explicitly

pub const max_depth = 1 << 16

pub type Depth = Int where 1 <= it <= max_depth
type Count = Int where 0 <= it <= max_depth

pub type Ring<T: Plain> {
  slots: List<T>,
  head: Count,
  pub readonly size: Count,
  pub readonly popped: Size,

  // The largest that `size` has been.
  pub readonly peak: Count,

  // Every item that was ever pushed, as it was last set. The first `popped` of them have left.
  pub readonly history: ProofOnly<List<T>>,
} where head < slots.size <= max_depth, size <= slots.size
  claim @size <= @peak <= @slots.size and @history.size == @popped + @size
  claim every n in @popped..@history.size {
    @history[n] == @slots[wrapped(@head + n - @popped, @slots.size)]
  }

spec fn wrapped(slot: Int, depth: Int) -> Int {
  if slot < depth { slot } else { slot - depth }
}

// `blank` fills the slots that are unused, and is never read.
pub fn Ring.new(depth: Depth, blank: T) -> Ring<T> {
  claim result.depth() == depth and result.history.size == 0

  Ring {
    slots: List.filled(depth, blank),
    head: 0,
    size: 0,
    popped: 0,
    peak: 0,
    history: proof_only([]),
  }
}

pub fn Ring.depth(self) -> Depth { @slots.size }

pub fn Ring.is_empty(self) -> Bool {
  claim result == (@popped == @history.size)

  @size == 0
}

pub fn Ring.is_full(self) -> Bool {
  claim result == (@history.size - @popped == @slots.size)

  @size == @depth()
}

// Returns the item that has `place` others before it.
pub fn Ring.at(self, place: Size) -> T {
  require place < @size
  claim result == @history[@popped + place]

  @slots[@slot(place)]
}

// This is `at(0)` without the arithmetic, since the run loop asks for it in nearly every cycle.
pub fn Ring.oldest(self) -> T {
  require @size > 0
  claim result == @history[@popped]

  @slots[@head]
}

// How many items were ever pushed, which is the number that the next will have.
pub fn Ring.pushed(self) -> Int {
  claim result == @history.size

  @popped + @size
}

// Returns the item that has this number.
pub fn Ring.nth(self, number: Int) -> T {
  proved require @popped <= number < @history.size
  claim result == @history[number]

  @at(number - @popped)
}

pub fn Ring.push(edit self, item: T) {
  require @size < @depth()
  claim @history == old @history + [item]
  claim @popped == old @popped and @depth() == (old self).depth()
  claim @peak == max(old @peak, @size)
  claim never allocates

  @slots[@slot(@size)] = item
  @peak = max(@peak, @size + 1)
  @size += 1
  @history = proof_only(@history + [item])
}

// Replaces the item that has `place` others before it.
pub fn Ring.set(edit self, place: Size, item: T) {
  require place < @size
  claim @history == (old @history).with_item_at(@popped + place, item)
  claim @popped == old @popped and @depth() == (old self).depth() and @peak == old @peak
  claim never allocates

  @slots[@slot(place)] = item
  @history = proof_only(@history.with_item_at(@popped + place, item))
}

pub fn Ring.pop(edit self) -> T {
  require @size > 0

  // The nth item out is the nth that went in.
  claim result == @history[old @popped] and @popped == old @popped + 1
  claim @history == old @history and @depth() == (old self).depth() and @peak == old @peak
  claim never allocates

  item = @slots[@head]
  @head = @slot(1)
  @size -= 1
  @popped += 1
  item
}

fn Ring.slot(self, place: Size) -> Size {
  require place <= @depth()

  slot = @head + place
  if slot < @depth() { slot } else { slot - @depth() }
}
