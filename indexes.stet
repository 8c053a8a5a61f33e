// Finds a counter's place from its index. This is a module of its own so that the `must` line can
// have all of its guards proved, which takes them out of every caller's loop.

must only panic explicitly

import ./divisions { Slot, group_size }

// 2^64 / 14, rounded up.
const reciprocal: u64 = 0x1249_2492_4924_924a

// Returns a counter's group, and its slot there. A Size is small enough for the multiplication
// alone to be exact, where `/` would also shift.
pub fn locate(index: Size) -> (Size, Slot) {
  claim group_size * result.0 + result.1 == index

  group = Int(u64(index).mul_high(reciprocal))
  (group, index - group_size * group)
}
