// What a slot of the operand queue or the index queue holds.

must only panic explicitly

import ./cache { Cycle, Due }

// What a take waits for until its value arrives. That isn't always where the value comes from,
// since a forwarded total may have to wait for memory.
pub type Wait = memory | forwarding

// The run loop's speed depends on this type's layout, and no test would notice. One more case, for
// a total that waits for memory, once made a loop of `load_index` and `take_index` four times
// slower with almost the same instruction count. So time any change to it.
pub type Answer =
  | scheduled(value: Int, arrives: Due, waits_for: Wait)
  | awaited(word: Size, earlier: Int)  // Its store has no result yet. See chains.stet.

pub data Loaded { requested: Cycle, answer: Answer }
  where answer.arrives() is none or answer.arrives() is some(due) and requested <= due

// It's none until the result is queued.
pub fn Answer.arrives(self) -> Due? {
  claim (result is none) == (@value() is none)

  if self is :scheduled(_, due, _) { due } else { none }
}

pub spec fn Answer.value(self) -> Int? {
  if self is :scheduled(value, _, _) { value } else { none }
}
