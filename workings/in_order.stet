// How `increment_all` takes a batch that it doesn't sort. It increments the counters in the batch's
// order, and takes those increments back if one overflows.

part of counters

// How many increments ahead to ask for a row. Its group's word is needed first, so that's asked for
// twice as far ahead.
const prefetch_distance = 16

simd fn Table.increment_in_order(edit self, indexes: [Int]) fails Overflow {
  claim if succeeds { @gains_hits(old self, indexes) }
  claim if succeeds {
    every index in indexes { 0 <= index < @size }
  }

  claim if fails overflow {
    @gains_hits(old self, []) and (old self).is_first_to_overflow(indexes, overflow.index)
  }

  for done, index in indexes {
    invariant @gains_hits(old self, indexes[..done])

    if done + 2 * prefetch_distance < indexes.size {
      @words.prefetch(indexes[done + 2 * prefetch_distance] / group_size)
      if @pool.size > 0 {
        @prefetch_row(indexes[done + prefetch_distance] / group_size)
      }
    }

    @increment(index) catch overflow {
      for undone, earlier in indexes[..done] {
        invariant @gains_hits(old self, indexes[undone..done])

        @set(earlier, @get(earlier) - 1)
      }

      fail overflow
    }
  }
}

// An index that's out of range is left for `increment` to refuse when its turn comes.
fn Table.prefetch_row(self, group: Int) {
  if @words.get(group) is some(word) and spill.row_of(word) is some(row) { @pool.prefetch(row) }
}
