// A bounded queue, in a ring of slots that's allocated once.

must only panic explicitly

pub const max_depth = 1 << 16

pub type Depth = Int where 1 <= it <= max_depth

pub type Ring<T: Plain> {
  slots: List<T>,
  head: Size,
  pub readonly depth: Depth,
  pub readonly pushed: Size,
  pub readonly popped: Size,

  // The largest that `size()` has been.
  pub readonly peak: Size,

  // Every item that was ever pushed. The first `popped` of them have left.
  pub readonly history: ProofOnly<List<T>>,
}
  claim @slots.size == @depth and @head < @depth and 0 <= @pushed - @popped <= @peak <= @depth
  claim @history.size == @pushed
  claim every n in @popped..@pushed { @history[n] == @slots[wrapped(@head + n - @popped, @depth)] }

spec fn wrapped(slot: Int, depth: Int) -> Int {
  if slot < depth { slot } else { slot - depth }
}

// `blank` fills the slots that are unused, and is never read.
pub fn Ring.new(depth: Depth, blank: T) -> Ring<T> {
  claim result.depth == depth and result.history.size == 0

  Ring {
    slots: List.filled(depth, blank),
    head: 0,
    depth,
    pushed: 0,
    popped: 0,
    peak: 0,
    history: proof_only([]),
  }
}

pub fn Ring.size(self) -> Size { @pushed - @popped }

pub fn Ring.is_empty(self) -> Bool { @size() == 0 }

pub fn Ring.is_full(self) -> Bool { @size() == @depth }

// Returns the item that has `place` others before it.
pub fn Ring.at(self, place: Size) -> T {
  proved require place < @size()
  claim result == @history[@popped + place]

  @slots[@slot(place)]
}

pub fn Ring.push(edit self, item: T) {
  proved require @size() < @depth
  claim @history == old @history + [item]
  claim @popped == old @popped and @depth == old @depth
  claim @peak == max(old @peak, @size())
  claim never allocates

  @slots[@slot(@size())] = item
  @peak = max(@peak, @size() + 1)
  @pushed += 1
  @history = proof_only(@history + [item])
}

pub fn Ring.pop(edit self) -> T {
  proved require @size() > 0

  // The nth item out is the nth that went in.
  claim result == @history[old @popped] and @popped == old @popped + 1
  claim @history == old @history and @depth == old @depth and @peak == old @peak
  claim never allocates

  item = @slots[@head]
  @head = @slot(1)
  @popped += 1
  item
}

fn Ring.slot(self, place: Size) -> Size {
  slot = @head + place
  if slot < @depth { slot } else { slot - @depth }
}
